type SmallId = Int where 0 <= it < 4
type Step = add(SmallId) | take_backlog(SmallId) | take_largest

test "the largest backlog is the one that a plain count finds" (steps: List<Step>) {
  var buffer = Buffer.new(), sizes = [0; 4]
  for step in steps {
    match step {
      :add(id) => {
        // Page n has room for 2n of these changes, so the first page never takes one.
        has_room = sizes[id] < 2 * id
        expect buffer.try_add(id, u8(id), :insert(copy "123456".bytes)) == has_room
        if has_room { sizes[id] += 1 }
      }
      :take_backlog(id) => {
        expect (buffer.take_backlog(id)?.changes.size else 0) == sizes[id]
        sizes[id] = 0
      }
      :take_largest => if buffer.largest() is some(id) {
        _ = buffer.take_backlog(id)
        sizes[id] = 0
      }
    }

    expect (buffer.largest().map(id => sizes[id]) else 0) == sizes.max()
    expect buffer.change_count == sizes.sum()
    expect buffer.page_count() == sizes.count(size => size > 0)
  }
}
