fn insertion(letter: u8, size: Size) -> Change { :insert(List.filled(size, letter)) }

test "changes wait until the mapped space is used up, and then all fit" {
  var page = Page.empty()
  for letter in 0..7 { expect page.apply(insertion(u8(letter), 520)) == :applied }
  expect page.free_bytes() == 440 and free_units_of(page) == 27

  var backlog = Backlog.new(27)
  backlog.add(insertion('a', 400))
  expect not backlog.has_room_for(insertion('b', 29))
  backlog.add(insertion('b', 28))
  backlog.add(:remove(List.filled(520, u8(0))))
  expect not backlog.has_room_for(insertion('c', 1))

  expect backlog.merge_into(edit page) == :applied
  expect page.count() == 8
}

test "a row that's inserted and then removed stays removed" {
  var page = Page.empty(), backlog = Backlog.new(255)
  backlog.add(insertion('a', 1))
  backlog.add(:remove(['a']))
  expect backlog.merge_into(edit page) == :applied
  expect page == Page.empty()
}

test "a backlog that's merged twice is noticed" {
  var page = Page.empty(), backlog = Backlog.new(255)
  backlog.add(insertion('a', 1))
  expect backlog.merge_into(edit page) == :applied
  expect backlog.merge_into(edit page) == :conflict
}
