fn Pool.slots_of(self, page: PageId) -> [Slot<K, V>] { @slots.chunk(page, @page_size()) }

// Returns a page that has one entry, in its second group.
fn Pool.page_with(edit self, take key: K, take value: V) -> PageId {
  page = @unshare(blank)
  _ = @replace_slot(page, 9, 0x85, Slot.of(key, value))
  page
}

test "writing to the blank page writes to a copy" {
  var pool = Pool<Int, Text>.new(16)
  page = pool.page_with(1, "one")
  expect pool.slots_of(page)[9].value() == "one"
    and pool.tags_at(pool.position_of(page, 9)) == 0x8500
  expect pool.slots_of(blank).all(slot => slot is :vacant)
    and pool.tags_at(pool.position_of(blank, 9)) == 0
}

test "a page is copied only while it's shared" {
  var pool = Pool<Int, Text>.new(16)
  first = pool.page_with(1, "one")
  expect pool.unshare(first) == first

  pool.share([first])
  second = pool.unshare(first)
  expect pool.page_count() == 2 and pool.tags_at(pool.position_of(second, 9)) == 0x8500
  expect pool.replace_slot(second, 9, 0, :vacant).value() == "one"
  expect pool.slots_of(first)[9].value() == "one"
    and pool.tags_at(pool.position_of(first, 9)) == 0x8500
  expect pool.unshare(first) == first
}

test "the last release frees a page, and its id is reused with nothing left over" {
  var pool = Pool<Int, Text>.new(16)
  page = pool.page_with(1, "one")
  pool.share([page])
  pool.release([page])
  expect pool.page_count() == 1
  pool.release([page])
  expect pool.page_count() == 0 and pool.slots_of(page).all(slot => slot is :vacant)

  expect pool.unshare(blank) == page and pool.tags_at(pool.position_of(page, 9)) == 0
}

test "a new page gets the id that it wants if that's free, and otherwise the lowest" {
  var pool = Pool<Int, Int>.new(8)
  expect pool.unshare(blank, home_id(0)) == 1 and pool.unshare(blank, home_id(20)) == 21
  expect pool.unshare(blank, home_id(7)) == 8 and pool.start_of(8) == pool.home_position(7 * 8)
  expect pool.unshare(blank, home_id(7)) == 2 and pool.unshare(blank) == 3
  expect pool.page_count() == 5 and pool.slots.size == 22 * 8
}
