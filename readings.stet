// Copies a reading, which is a message of 8 to 64 bytes, into or out of its one block.
//
// An ordinary copy branches on the size, and with mixed sizes the processor keeps guessing wrong.
// These always move eight words, which overlap if the reading is short. The block holds those words
// side by side, so only `unpack` can read what `pack` wrote.

pub fn is_reading(size: Size) -> Bool { 8 <= size <= 64 }

// Whether the block at this offset has what `pack` writes for this reading.
pub spec fn is_packed(bytes: [u8], at: Int, reading: [u8]) -> Bool {
  0 <= at
    and at + 64 <= bytes.size
    and 8 <= reading.size <= 64
    and every i in 0..64 { bytes[at + i] == reading[source_of(i, reading.size)] }
}

// Which byte of a reading goes to this place in its block.
spec fn source_of(place: Int, size: Int) -> Int {
  half_size = min(32, size)
  if place < 32 {
    half_source_of(place, half_size)
  } else {
    size - half_size + half_source_of(place - 32, half_size)
  }
}

spec fn half_source_of(place: Int, size: Int) -> Int {
  reach = min(16, size)
  place
    + if place < 8 {
      0
    } else if place < 16 {
      reach - 16
    } else if place < 24 {
      size - reach - 16
    } else {
      size - 32
    }
}

// The two halves are the reading's first and last 32 bytes, or both all of it if it's shorter.
pub inline fn pack(edit block: [u8], reading: [u8]) {
  require block.size == 64, is_reading(reading.size)
  claim is_packed(block, 0, reading)

  half_size = min(32, reading.size)
  pack_half(edit block[..32], reading[..half_size])
  pack_half(edit block[32..], reading[reading.size - half_size..])
}

// The first word is written last, so that a caller who reads a header at once needn't wait.
pub inline fn unpack(block: [u8], edit reading: [u8], packed: ProofOnly<List<u8>>) {
  require block.size == 64, is_reading(reading.size)
  proved require packed.size == reading.size and is_packed(block, 0, packed)
  claim reading == packed

  half_size = min(32, reading.size)
  back = reading.size - half_size
  unpack_half(block[32..], edit reading[back..])
  unpack_half(block[..32], edit reading[..half_size])
}

inline fn pack_half(edit words: [u8], half: [u8]) {
  require words.size == 32, 8 <= half.size <= 32
  claim every i in 0..32 { words[i] == half[half_source_of(i, half.size)] }

  for word, at in word_offsets(half.size) { words.store_le64(8 * word, half.load_le64(at)) }
}

inline fn unpack_half(words: [u8], edit half: [u8]) {
  require words.size == 32, 8 <= half.size <= 32
  claim every packed: List<u8> {
    if packed.size == half.size
        and every i in 0..32 { words[i] == packed[half_source_of(i, half.size)] } {
      half == packed
    }
  }

  for word, at in reverse word_offsets(half.size) { half.store_le64(at, words.load_le64(8 * word)) }
}

// Two words from the front of a half, and two from its back.
inline fn word_offsets(size: Size) -> [Int; 4] {
  reach = min(16, size)
  [0, reach - 8, size - reach, size - 8]
}
