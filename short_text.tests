test "a text is given back as it was, unless it's too long" (text: Text, padding: u8) {
  padded = text + "\u{0}".repeat(padding % 45)
  short = ShortText.of(padded)
  expect (short is none) == (padded.size > 40)
  if short is some(words) { expect words.to_text() == padded }
}

test "texts of every size are told apart by any one byte, and by their size" {
  var hashes = Set<u64>(), count = 0
  for size in 0..=40 {
    for changed in 0..=size {
      text = "a".repeat(changed)
        + "\u{0}".repeat(min(1, size - changed))
        + "a".repeat(max(0, size - changed - 1))
      short = ShortText.of(text) else panic("expected it to fit")
      expect short.to_text() == text
      hashes.add(short.hash())
      count += 1
    }
  }

  expect hashes.size == count
}

// A map picks a key's place by the low bits of its hash, and its tag by the high ones.
test "numbered texts are spread evenly at both ends of the hash" {
  prefix = "x".repeat(each(0, 6, 14, 22, 30, 36))
  shift = each(0, 58)
  var counts = [0; 64]
  for n in 0..6400 {
    short = ShortText.of("{prefix}{n}") else panic("expected it to fit")
    counts[(short.hash() >> shift) & 63] += 1
  }

  expect counts.all(count => 60 <= count <= 140)
}
