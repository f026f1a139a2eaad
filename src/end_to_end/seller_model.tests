// `load --seller` and `replace`, against a plain model that shares no code with them.
import random
import server/scenarios { CommandResult, run_command, write_file }
import /src/main { with_store }
import ./helpers/running { feed_header, result_header }
import ./helpers/samples { long_name }

// The plain model of a seller's feed, from README.md's words. A row with no price is a delete.
data ModelRow { id: Text, seller: Text, price: Int? }
data Offer { seller: Text, price: Int }
data Outcome { offers: Map<Text, Offer>, report: Text, is_refused: Bool = false }

fn model_load(offers: Map<Text, Offer>, seller: Str, rows: [ModelRow]) -> Outcome {
  var after = copy offers, changed = 0
  for at, row in rows {
    problem = if row.price is not none and row.seller != "" and row.seller != seller {
      "the row names another seller"
    } else if after.get(row.id) is some(offer) and offer.seller != seller {
      "the listing belongs to another seller"
    } else {
      ""
    }

    if problem != "" {
      return Outcome { offers, report: "line {at + 2}: {problem}", is_refused: true }
    }

    wanted = row.price.map(price => Offer { seller, price })
    if after.get(row.id) != wanted { changed += 1 }
    if wanted is some(offer) { after[row.id] = offer } else { _ = after.swap_remove(row.id) }
  }

  Outcome { offers: after, report: "loaded {rows.size.with_noun("row")}, {changed} changed" }
}

fn model_replace(
  offers: Map<Text, Offer>,
  seller: Str,
  rows: [ModelRow],
  max_removed: Int?,
) -> Outcome {
  loaded = model_load(offers, seller, rows)
  if loaded.is_refused { return loaded }

  had = offers.count((_, offer) => offer.seller == seller)
  kept =
    loaded.offers.filter((id, offer) => offer.seller != seller or rows.any(row => row.id == id))
  (removed, limit) = (loaded.offers.size - kept.size, max_removed else (had - had / 2))
  if removed > limit {
    report = "it would remove {removed} of the seller's {had} listings, and the limit is {limit}"
    return Outcome { offers, report, is_refused: true }
  }

  Outcome { offers: kept, report: "{loaded.report}, {removed} removed" }
}

fn model_answer(offers: Map<Text, Offer>, order: fn(Str, Offer) -> Int?) -> Text {
  lines = offers.filter_map(
    (id, offer) => (try order(id, offer), "{id},{offer.seller},{offer.price}.00\n")
  )
  result_header + lines.sorted().map(line => line.1).join("")
}

// Most rows are for the seller and their own ids, so that most feeds pass.
fn draw_rows(edit rng: random.Rng, sellers: [Text], seller_at: Int) -> List<ModelRow> {
  List.filled_by(rng.below(14), _ => {
    owner_at = if rng.below(25) == 0 { rng.below(sellers.size) } else { seller_at }
    named_at = if rng.below(25) == 0 { rng.below(sellers.size) } else { seller_at }
    ModelRow {
      id: long_name("{rng.below(12)}.{owner_at}"),
      seller: if rng.below(2) == 0 { "" } else { sellers[named_at] },
      price: if rng.below(5) == 0 { none } else { rng.below(4) },
    }
  })
}

fn feed_of(rows: [ModelRow]) -> Text {
  feed_header
    + rows
      .map(row => match row.price {
        some(price) => "set,{row.id},{row.seller},{price}\n"
        none => "delete,{row.id},{row.seller},\n"
      })
      .join("")
}

fn expect_offers(offers: Map<Text, Offer>, sellers: [Text]) {
  var input: Text = "price 0 9\n", expected = model_answer(offers, (_, offer) => offer.price)
  for at, seller in sellers {
    input.add("seller {seller}\n")
    expected.add(model_answer(offers, (_, offer) => if offer.seller == seller { 0 } else { none }))
    for number in 0..12 {
      wanted = long_name("{number}.{at}")
      input.add("listing {wanted}\n")
      expected.add(model_answer(offers, (id, _) => if id == wanted { 0 } else { none }))
    }
  }

  expect run_command("s shell", input: input).stdout == expected
}

test "sellers' feeds agree with a plain model, in every search" (seed: u32) with scenarios {
  set_time_limit(120s)
  sellers: List<Text> = [long_name("Ana"), long_name("Ana") + "a", long_name("Ana") + "ab"]
  var rng = random.new(seed), offers = Map<Text, Offer>()
  with_store(() => {
    for _ in 0..16 {
      seller_at = rng.below(sellers.size)
      (seller, rows) = (sellers[seller_at], draw_rows(edit rng, sellers, seller_at))
      write_file("feed", feed_of(rows))
      limit = rng.below(6)
      (command, expected) = match rng.below(3) {
        0 => ("load --seller", model_load(offers, seller, rows))
        1 => ("replace", model_replace(offers, seller, rows, none))
        else => ("replace --max-removed {limit}", model_replace(offers, seller, rows, limit))
      }

      options = "--cache-pages {1 + rng.below(8)} --max-waiting {rng.below(80)}"
      result = run_command("s {options} {command} {seller} feed")
      if expected.is_refused {
        expect result
          == CommandResult { exit_code: 1, stderr: "vitrine: feed: {expected.report}\n" }
      } else {
        expect result.exit_code == 0
          and result.stdout.trim().cut(';').0 == "feed: {expected.report}"
      }

      // Searches merge what's waiting, so they don't follow every feed.
      offers = expected.offers
      if rng.below(5) == 0 { expect_offers(offers, sellers) }
    }

    expect_offers(offers, sellers)
  })
}
