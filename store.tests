import ./helpers { owns_each_block_once, sample }

fn Store.read_back(edit self, message: Block) -> List<u8> {
  var out = List.filled(@size_of(message), u8(0))
  @move_out(message, edit out)
  out
}

test "a message of any size comes back intact" {
  size = each(1..=192)
  var blocks = Store.new(3)
  message = blocks.save(sample(1, size))
  expect blocks.free_count == if size <= 64 { 2 } else if size <= 128 { 1 } else { 0 }
  expect blocks.read_back(message) == sample(1, size)
  expect blocks.free_count == 3
}

test "scattered free blocks can hold one large message" {
  var blocks = Store.new(5)
  messages = List.filled_by(5, serial => blocks.save(sample(serial, 1)))
  expect not blocks.has_room_for(1)
  for serial in [2, 0, 4] { blocks.discard(messages[serial]) }

  expect blocks.has_room_for(192) and not blocks.has_room_for(193)
  large = blocks.save(sample(9, 192))
  expect blocks.read_back(large) == sample(9, 192)
  for serial in [1, 3] {
    expect blocks.read_back(messages[serial]) == sample(serial, 1)
  }
}

// The number of a step that frees a message picks one of those that are held.
type Step = save(u8) | move_out(u8) | discard(u8)

test "no block is ever lost or shared" (steps: List<Step>) {
  var blocks = Store.new(12), held = List<(Block, List<u8>)>()
  for serial, step in steps {
    match step {
      :save(size) => if blocks.has_room_for(Int(size) + 1) {
        bytes = sample(serial, Int(size) + 1)
        held.push((blocks.save(bytes), bytes))
      }
      :move_out(pick) => if not held.is_empty() {
        (message, bytes) = held.remove(Int(pick) % held.size)
        expect blocks.read_back(message) == bytes
      }
      :discard(pick) => if not held.is_empty() {
        blocks.discard(held.remove(Int(pick) % held.size).0)
      }
    }

    expect owns_each_block_once(blocks, held.map(entry => entry.0))
  }
}
