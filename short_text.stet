// A short text as a few words, which a slot can hold in place of a pointer to it. A search then has
// one less wait for memory, and a page is copied without allocating for its keys.

import splitmix

// With a Text for its value, a slot is then 64 bytes, which is one cache line.
const word_count = 5
const max_size = 8 * word_count

// The text's bytes with their bits flipped, and then zeros. UTF-8 has no byte 0xff, so the zeros
// say where it ends.
pub data ShortText { words: [u64; word_count] }

spec fn byte_of(word: u64, at: Int) -> u8 {
  if 0 <= at < 8 { u8.wrap(word >> (8 * at)) } else { 0 }
}

// The word has a text's bytes from `start` on.
spec fn is_word_of(word: u64, bytes: [u8], start: Int) -> Bool {
  every at in 0..8 { byte_of(word, at) == ~(bytes.get(start + at) else 0xff) }
}

pub spec fn ShortText.holds(self, bytes: [u8]) -> Bool {
  opaque

  bytes.size <= max_size and every at in 0..word_count { is_word_of(@words[at], bytes, 8 * at) }
}

// So no two texts are packed alike.
pub proof fn holds_one_text(short: ShortText, a: Str, b: Str) {
  require short.holds(a), short.holds(b)

  about short.holds(a), short.holds(b)
  claim a == b

  has_no_ff(a)
  has_no_ff(b)
  prove every at in 0..max_size { (a.bytes.get(at) else 0xff) == (b.bytes.get(at) else 0xff) }

  prove (a.bytes.get(min(a.size, b.size)) else 0xff) == 0xff
}

proof fn has_no_ff(bytes: [u8]) {
  require is_utf8(bytes)
  claim every at in 0..bytes.size { bytes[at] != 0xff }
}

// Returns none if the text is too long.
pub inline fn ShortText.of(text: Str) -> ShortText? {
  claim (result is none) == (text.size > max_size)
  claim if result is some(short) { short.holds(text) }

  bytes = text.bytes
  if bytes.size > max_size { return none }
  var words = [u64(0); word_count]
  if bytes.size < 8 {
    words[0] = only_word(bytes)
    return ShortText { words }
  }

  // Sizes are hard to predict, so this chooses between values and doesn't branch.
  rest = last_word(bytes)
  last = bytes.size >> 3
  for at in 0..word_count {
    invariant every done in 0..at { is_word_of(words[done], bytes, 8 * done) }

    whole = whole_word(bytes, min(8 * at, bytes.size - 8))
    words[at] = (whole & all_ones_if(at < last)) | (rest & all_ones_if(at == last))
  }

  ShortText { words }
}

inline fn only_word(bytes: [u8]) -> u64 {
  require bytes.size < 8
  claim is_word_of(result, bytes, 0)

  ~bytes.load_le64_padded() & ((u64(1) << (8 * bytes.size)) - 1)
}

inline fn whole_word(bytes: [u8], start: Int) -> u64 {
  require 0 <= start <= bytes.size - 8
  claim is_word_of(result, bytes, start)

  ~bytes.load_le64(start)
}

// The bytes that follow the last whole word.
inline fn last_word(bytes: [u8]) -> u64 {
  require bytes.size >= 8
  claim is_word_of(result, bytes, bytes.size / 8 * 8)

  top_bytes(whole_word(bytes, bytes.size - 8), bytes.size & 7)
}

inline fn top_bytes(word: u64, count: Int) -> u64 {
  require 0 <= count < 8
  claim every at in 0..8 { byte_of(result, at) == byte_of(word, at + 8 - count) } by bits

  (word >> 1) >> (63 - 8 * count)
}

fn all_ones_if(holds: Bool) -> u64 { u64.wrap(-Int(holds)) }

pub fn ShortText.to_text(self) -> Text {
  claim every text: Text {
    if @holds(text) { result == text }
  }

  var bytes = [u8(0); max_size], size = 0
  for at, word in @words {
    invariant every done in 0..8 * at { bytes[done] == ~byte_of(@words[done / 8], done % 8) }
    invariant every text: Text {
      if @holds(text) { size == min(text.size, 8 * at) }
    }

    bytes.store_le64(8 * at, ~word)
    count = byte_count(word)
    prove every text: Text {
      if @holds(text) { count == (text.size - 8 * at).clamp(0, 8) }
    } by {
      has_no_ff(text)
      prove byte_of(word, (text.size - 8 * at).clamp(0, 8) - 1) != 0 or text.size <= 8 * at
    }

    size += count
  }

  bytes[..size].utf8() else panic("a short text isn't UTF-8")
}

// The number of bytes up to the last that isn't 0.
inline fn byte_count(word: u64) -> Int {
  claim 0 <= result <= 8 and (result == 0 or byte_of(word, result - 1) != 0) by bits
  claim every at in 0..8 { at < result or byte_of(word, at) == 0 } by bits

  (word.bit_width() + 7) >> 3
}

// Each constant has a zero byte below one that isn't, as no word does, so no factor is ever 0.
pub inline fn ShortText.hash(self) -> u64 {
  first = folded_product(@words[0] ^ 0x2d35_8dcc_aa00_78a5, @words[1] ^ 0x8bb8_4b93_0096_acc9)
  second = folded_product(@words[2] ^ 0x4b33_a62e_d400_a3a3, @words[3] ^ 0x4d5a_2da5_00e1_aa47)
  splitmix.mix(first +% second +% @words[4])
}

fn folded_product(a: u64, b: u64) -> u64 { (a *% b) ^ a.mul_high(b) }
