// A short text as a few words, which a slot can hold in place of a pointer to it. A search then has
// one less wait for memory, and a page is copied without allocating for its keys.

import splitmix

// With a Text for its value, a slot is then 64 bytes, which is one cache line.
const word_count = 5
const max_size = 8 * word_count

// The text's bytes with their bits flipped, and then zeros. UTF-8 has no byte 0xff, so the zeros
// say where it ends.
pub data ShortText { words: [u64; word_count] }

// Returns none if the text is too long.
pub inline fn ShortText.of(text: Str) -> ShortText? {
  bytes = text.bytes
  if bytes.size > max_size { return none }
  var words = [u64(0); word_count]
  if bytes.size < 8 {
    words[0] = ~bytes.load_le64_padded() & ((u64(1) << (8 * bytes.size)) - 1)
    return ShortText { words }
  }

  // Sizes are hard to predict, so this chooses between values and doesn't branch.
  rest = (~bytes.load_le64(bytes.size - 8) >> 1) >> (63 - 8 * (bytes.size & 7))
  last = bytes.size >> 3
  for at in 0..word_count {
    whole = ~bytes.load_le64(min(8 * at, bytes.size - 8))
    words[at] = (whole & all_ones_if(at < last)) | (rest & all_ones_if(at == last))
  }

  ShortText { words }
}

fn all_ones_if(holds: Bool) -> u64 { u64.wrap(-Int(holds)) }

pub fn ShortText.to_text(self) -> Text {
  var bytes = [u8(0); max_size], size = 0
  for at, word in @words {
    bytes.store_le64(8 * at, ~word)
    size += (word.bit_width() + 7) >> 3
  }

  bytes[..size].utf8() else panic("a short text isn't UTF-8")
}

// Each constant has a zero byte below one that isn't, as no word does, so no factor is ever 0.
pub inline fn ShortText.hash(self) -> u64 {
  first = folded_product(@words[0] ^ 0x2d35_8dcc_aa00_78a5, @words[1] ^ 0x8bb8_4b93_0096_acc9)
  second = folded_product(@words[2] ^ 0x4b33_a62e_d400_a3a3, @words[3] ^ 0x4d5a_2da5_00e1_aa47)
  splitmix.mix(first +% second +% @words[4])
}

fn folded_product(a: u64, b: u64) -> u64 { (a *% b) ^ a.mul_high(b) }
