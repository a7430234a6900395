// Copies a reading, which is a message of 8 to 64 bytes, into or out of its one block.
//
// An ordinary copy branches on the size, and with mixed sizes the processor keeps guessing wrong.
// These always move eight words, which overlap if the reading is short. The block holds those words
// side by side, so only `unpack` can read what `pack` wrote.

pub type ReadingSize = Int where 8 <= it <= 64

pub fn is_reading(size: Size) -> Bool { 8 <= size <= 64 }

pub inline fn pack(edit block: [u8], reading: [u8]) {
  require block.size == 64, is_reading(reading.size)

  for word, at in word_offsets(reading.size) { block.store_le64(8 * word, reading.load_le64(at)) }
}

// The first word is written last, so that a caller who reads a header at once needn't wait.
pub inline fn unpack(block: [u8], edit reading: [u8]) {
  require block.size == 64, is_reading(reading.size)

  for word, at in reverse word_offsets(reading.size) {
    reading.store_le64(at, block.load_le64(8 * word))
  }
}

// Four words from the front and four from the back.
inline fn word_offsets(size: ReadingSize) -> [Int; 8] {
  last = size - 8
  (a, b, c) = (min(8, last), min(16, last), min(24, last))
  [0, a, b, c, last - c, last - b, last - a, last]
}
