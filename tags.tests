test "a set of lanes gives each of its lanes once, lowest first" (word: u64) {
  bytes = word.le_bytes()
  lanes: List<Int> = [0, 1, 2, 3, 4, 5, 6, 7]
  expect occupied(word).map(lane => Int(lane)) == lanes.filter(lane => bytes[lane] >= 0x80)
  expect vacant(word).map(lane => Int(lane)) == lanes.filter(lane => bytes[lane] < 0x80)
}

test "a tag isn't confused with a neighbor that differs in one bit" {
  word = with_tag(with_tag(with_tag(0, 2, 0x80), 3, 0x81), 7, 0x80)
  expect matching(word, 0x80).map(lane => "{lane}").join(" ") == "2 7"
  expect matching(word, 0x82).is_empty()
}

test "the first lane from a start wraps around" (word: u64, start: Lane) {
  lanes = vacant(word).list()
  expect vacant(word).first_from(start)
    == (lanes.first_where(lane => lane >= start) else lanes.first())
}
