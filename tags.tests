test "a set of lanes gives each of its lanes once, lowest first" (word: u64) {
  bytes = word.le_bytes()
  lanes: List<Int> = [0, 1, 2, 3, 4, 5, 6, 7]
  expect occupied(word).map(lane => Int(lane)) == lanes.filter(lane => bytes[lane] % mark != 0)
  expect vacant(word).map(lane => Int(lane)) == lanes.filter(lane => bytes[lane] % mark == 0)
}

test "a tag isn't confused with a neighbor that differs in one bit" {
  word = with_tag(with_tag(with_tag(0, 2, 2), 3, 3), 7, 2 | mark)
  expect matching(word, 2).map(lane => "{lane}").join(" ") == "2 7"
  expect matching(word, 6).is_empty()
}

test "the first lane from a start wraps around" (word: u64, start: Lane) {
  lanes = vacant(word).list()
  expect vacant(word).first_from(start)
    == (lanes.first_where(lane => lane >= start) else lanes.first())
}

test "a diff reads the lanes that are marked, or whose tags differ" {
  (a, b) = (each(u8(0), 1, 0x7f, 1 | mark), each(u8(0), 1, 0x7f, 1 | mark))
  lanes = marked_or_unlike(with_tag(low_bits, 3, a), with_tag(low_bits, 3, b))
  expect lanes.map(lane => Int(lane)) == if a == b and a < mark { [] } else { [3] }
}
