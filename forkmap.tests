test "a branch gives back what was put in it" {
  var map = ForkMap<Text, Text>.new()
  rooms = map.new_branch()
  expect map.put(rooms, "robot", "hall") is none
  expect map.put(rooms, "robot", "dock") == "hall"
  expect map.get(rooms, "robot") == "dock" and map.size(rooms) == 1
  expect map.get(rooms, "crate") is none and not map.has(rooms, "crate")
}

test "a branch keeps its entries as it grows, and lets go of its old pages" {
  page_size = each(8, 16, 256)
  var map = ForkMap<Int, Int>.new(page_size)
  squares = map.new_branch()
  for n in 0..3000 { map.put(squares, n, n * n) }
  for n in 0..3000 {
    expect map.get(squares, n) == n * n and not map.has(squares, -1 - n)
  }

  expect map.size(squares) == 3000 and map.page_count() <= 4096 / page_size
}
