test "free pages agree with a Set" (toggled: List<u16>) {
  var free = FreePages.new(), plain = Set<Int>()
  for id in toggled + toggled.reversed() {
    expect free.has(id) == plain.has(id)
    if plain.add(id) {
      free.add(id)
    } else {
      free.remove(id)
      plain.swap_remove(id)
    }

    expect free.lowest() == plain.keys().min() and free.size == plain.size
  }
}
