import codec

type Letter = u8 where 1 <= it <= 5
type Step = split_at(Letter) | rewrite(Letter) | drop(Letter) | defer(Letter) | commit

fn Directory.add_written_page(edit self, fence: [u8]) {
  id = @add_page(:by_price, fence)
  @set_written(id, Place { slot: u32(id), checksum: 0 }, free_units: 1)
}

test "a key belongs to the last page whose fence isn't above it" {
  var directory = Directory.replay([])
  first = directory.add_page(:by_price, "")
  second = directory.add_page(:by_price, "m")
  expect directory.locate(:by_price, "lz") == first and directory.locate(:by_price, "m") == second
  expect directory.next_fence(:by_price, "") == copy "m".bytes
  expect directory.next_fence(:by_price, "m") is none

  directory.drop_page(second)
  expect directory.locate(:by_price, "m") == first
}

test "replaying the journal gives the directory as it was committed" (steps: List<Step>) {
  var directory = Directory.replay([]), journal = List<u8>()
  directory.add_written_page([])
  for number, step in steps + [:commit] {
    match step {
      :split_at(key) => if directory.leaf(directory.locate(:by_price, [key])).fence != [key] {
        directory.add_written_page([key])
      }
      :rewrite(key) => {
        id = directory.locate(:by_price, [key])
        _ = directory.take_backlog(id)
        directory.set_written(id, Place { slot: u32(id), checksum: u32(number) }, free_units: key)
      }
      :drop(key) => {
        id = directory.locate(:by_price, [key])
        if not directory.leaf(id).fence.is_empty() {
          _ = directory.take_backlog(id)
          directory.drop_page(id)
        }
      }
      :defer(key) =>
        _ = directory.try_defer(directory.locate(:by_price, [key]), :insert([key, 0, 0]))
      :commit => {
        commit = directory.take_commit()
        if commit.is_checkpoint { journal.clear() }
        journal.extend(commit.record)

        replayed = Directory.replay(journal)
        expect replayed.leaves == directory.leaves
        expect replayed.fences.map(map => map.values()) == directory.fences.map(map => map.values())
        expect replayed.buffer.all().sorted_by(deferred => deferred.id)
          == directory.buffer.all().sorted_by(deferred => deferred.id)
        expect replayed.buffer.change_count == directory.buffer.change_count
        expect replayed.journal_items == directory.journal_items
        expect replayed.journal_items <= 2 * (directory.leaves.size + directory.buffer.change_count)
      }
    }
  }
}

// What the first release wrote for `init` and a feed of one row.
const first_journal: List<Text> = [
  "83831052c97ae263c2ff090084df36a1a02afa97fa18ffc05dae82e43787ab001b8941f99840c2ff090184df36",
  "a1a02afa97fa18ffc0475182e43787ab011b8941f99840c2ff090284df36a1a02afa97fa18ffc05ff182e43787",
  "ab021b8941f9984060834c3649a352c900000083831052c97ae261c2ff090084df36a1a02afa97fa18fec05dae",
  "82e43787ab031bacc3aebf40a202d85d63ec0161c18b504d00000000000000646100416e610261c18b504e416e",
  "610061000000000000000064834c3649a352c9020002",
]

test "a journal from the first release still replays" {
  directory = Directory.replay(codec.from_hex(first_journal.join("")) else panic("it's hex"))
  expect directory.counts == Counts { deferred: 2, reads_avoided: 2 }
  expect directory.used_slots().sorted() == [1, 2, 3] and directory.buffer.change_count == 2
}
