type Letter = u8 where 1 <= it <= 5
type Step = split_at(Letter) | rewrite(Letter) | drop(Letter) | defer(Letter) | commit

fn Directory.add_written_page(edit self, fence: [u8]) {
  id = @add_page(:by_price, fence)
  @set_written(id, Place { slot: u32(id), checksum: 0 }, free_units: 1)
}

test "a key belongs to the last page whose fence isn't above it" {
  var directory = Directory.replay([])
  first = directory.add_page(:by_price, "")
  second = directory.add_page(:by_price, "m")
  expect directory.locate(:by_price, "lz") == first and directory.locate(:by_price, "m") == second
  expect directory.next_fence(:by_price, "") == copy "m".bytes
  expect directory.next_fence(:by_price, "m") is none

  directory.drop_page(second)
  expect directory.locate(:by_price, "m") == first
}

test "replaying the journal gives the directory as it was committed" (steps: List<Step>) {
  var directory = Directory.replay([]), journal = List<u8>()
  directory.add_written_page([])
  for number, step in steps + [:commit] {
    match step {
      :split_at(key) => if directory.leaf(directory.locate(:by_price, [key])).fence != [key] {
        directory.add_written_page([key])
      }
      :rewrite(key) => {
        id = directory.locate(:by_price, [key])
        _ = directory.take_backlog(id)
        directory.set_written(id, Place { slot: u32(id), checksum: u32(number) }, free_units: key)
      }
      :drop(key) => {
        id = directory.locate(:by_price, [key])
        if not directory.leaf(id).fence.is_empty() {
          _ = directory.take_backlog(id)
          directory.drop_page(id)
        }
      }
      :defer(key) =>
        _ = directory.try_defer(directory.locate(:by_price, [key]), :insert([key, 0, 0]))
      :commit => {
        commit = directory.take_commit()
        if commit.is_checkpoint { journal.clear() }
        journal.extend(commit.record)

        replayed = Directory.replay(journal)
        expect replayed.leaves == directory.leaves
        expect replayed.fences.map(map => map.values()) == directory.fences.map(map => map.values())
        expect replayed.buffer.all().sorted_by(deferred => deferred.id)
          == directory.buffer.all().sorted_by(deferred => deferred.id)
        expect replayed.buffer.change_count == directory.buffer.change_count
        expect replayed.journal_items == directory.journal_items
        expect replayed.journal_items <= 2 * (directory.leaves.size + directory.buffer.change_count)
      }
    }
  }
}
