// Returns a page that has one entry, in its second group.
fn Pool.page_with(edit self, take key: K, take value: V) -> PageId {
  page = @unshare(blank)
  _ = @replace_slot(page, 9, 0x85, Entry { key, value })
  page
}

test "writing to the blank page writes to a copy" {
  var pool = Pool<Int, Text>.new(16)
  page = pool.page_with(1, "one")
  expect pool.slots_of(page)[9]?.value == "one" and pool.tags_at(page, 9) == 0x8500
  expect pool.slots_of(blank).all(slot => slot is none) and pool.tags_at(blank, 9) == 0
}

test "a page is copied only while it's shared" {
  var pool = Pool<Int, Text>.new(16)
  first = pool.page_with(1, "one")
  expect pool.unshare(first) == first

  pool.share([first])
  second = pool.unshare(first)
  expect pool.page_count() == 2 and pool.tags_at(second, 9) == 0x8500
  expect pool.replace_slot(second, 9, 0, none)?.value == "one"
  expect pool.slots_of(first)[9]?.value == "one" and pool.tags_at(first, 9) == 0x8500
  expect pool.unshare(first) == first
}

test "the last release frees a page, and its id is reused with nothing left over" {
  var pool = Pool<Int, Text>.new(16)
  page = pool.page_with(1, "one")
  pool.share([page])
  pool.release([page])
  expect pool.page_count() == 1
  pool.release([page])
  expect pool.page_count() == 0 and pool.slots[page].is_empty()

  expect pool.unshare(blank) == page and pool.tags_at(page, 9) == 0
}
