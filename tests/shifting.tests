// In these tests a page is one group, so every shift crosses a boundary between pages.

import forkmap { ForkMap }
import ./placed_keys { Placed, crowd }

// 20 keys fill two of the four pages and half of a third. From group 3, they wrap around the end.
test "a removal copies each page that it shifts an entry from, and the parent keeps its own" {
  group = each(u8(0), 3)
  var map = ForkMap<Placed, Int>.new(8)
  base = crowd(edit map, group, 20)
  var copied = Set<Int>()
  for removed in u8(0)..20 {
    pages_before = map.page_count()
    trial = map.fork(base)
    expect map.remove(trial, Placed { group, id: removed }) == Int(removed)
    copied.add(map.page_count() - pages_before)
    for id in u8(0)..20 {
      expect map.get(base, Placed { group, id }) == Int(id)
      expect map.has(trial, Placed { group, id }) == (id != removed)
    }

    map.release(trial)
  }

  expect copied.keys().sorted() == [1, 2, 3]
}

test "a removal doesn't copy a page that it only reads" {
  var map = ForkMap<Placed, Int>.new(8)
  base = crowd(edit map, 1, 13)  // This fills page 1, and spills into page 2.
  for id in u8(0)..9 { map.put(base, Placed { group: 0, id }, 0) }  // So does the last of these.
  pages_before = map.page_count()
  trial = map.fork(base)

  map.remove(trial, Placed { group: 0, id: 200 })
  expect map.page_count() == pages_before

  map.remove(trial, Placed { group: 0, id: 0 })
  expect map.page_count() == pages_before + 2 and map.has(trial, Placed { group: 0, id: 8 })
}
