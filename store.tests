import ./test/helpers { sample }

// Only the proofs read a call's owner, so it makes no difference to a test.
fn any_owner() -> Borrower { proof_only(0) }

fn paged(block_count: BlockCount, chain_count: Size, shift: PageShift) -> Store {
  Store.with_pages(block_count, chain_count, shift, has_limits: false)
}

fn Store.put(edit self, edit chain: Chain, message: [u8], time: Int = 0) {
  @save(edit chain, message, time, any_owner())
}

fn Store.read_back(edit self, edit chain: Chain) -> List<u8> {
  var out = List.filled(@oldest_size(chain, any_owner()), u8(0))
  @move_out(edit chain, edit out, any_owner())
  out
}

test "a message of any size comes back intact" {
  (size, shift) = (each(1..=192), each(0..=2))
  var blocks = paged(3, 1, shift), chain = Chain.new()
  blocks.put(edit chain, sample(1, size))
  expect blocks.unchained_count == if size <= 64 { 2 } else if size <= 128 { 1 } else { 0 }
  expect blocks.read_back(edit chain) == sample(1, size)
  expect blocks.unchained_count == 3
}

test "a lone message of any size comes back intact, whether or not it has joined a chain" {
  (size, shift, joins) = (each(1..=192), each(0..=2), each(false, true))
  var blocks = paged(3, 1, shift), chain = Chain.new()

  // This leaves the spare pages out of order.
  blocks.put(edit chain, sample(0, 192))
  _ = blocks.read_back(edit chain)

  blocks.save_lone(sample(1, size))
  if joins { chain = blocks.chain_lone(u32(size), 0, any_owner()) }
  expect blocks.unchained_count == if joins { 3 - size.ceil_div(64) } else { 3 }
  expect owns_each_block_once(blocks, [chain], lone_size: if joins { 0 } else { size })

  var out = List.filled(size, u8(0))
  if joins {
    blocks.move_out(edit chain, edit out, any_owner())
  } else {
    blocks.move_out_lone(edit out)
  }

  expect out == sample(1, size) and blocks.unchained_count == 3
}

test "a size on either side of 64 KiB is found from both ends, wherever the pages break" {
  (size, shift) = (each(65_535, 65_536, 65_537, 65_600, 131_072 + 5), each(0, 1, 6))
  lead_size = each(1, 62 * 64, 63 * 64, 64 * 64)
  huge = List.filled(size, u8(7))
  var blocks = paged(4200, 1, shift), chain = Chain.new()

  // This reverses the spare pages, so that a page's neighbors in memory aren't those in its chain.
  page_size = 64 << shift
  while blocks.has_room_for(page_size) { blocks.put(edit chain, huge[..page_size]) }
  while not chain.is_empty() { _ = blocks.read_back(edit chain) }

  blocks.put(edit chain, huge[..lead_size])
  blocks.put(edit chain, huge)
  blocks.put(edit chain, huge)
  expect blocks.discard_newest(edit chain, any_owner()) == size
  expect blocks.read_back(edit chain).size == lead_size
  expect blocks.read_back(edit chain) == huge

  blocks.save_lone(huge)
  chain = blocks.chain_lone(u32(size), 0, any_owner())
  expect blocks.oldest_size(chain, any_owner()) == size
    and blocks.discard_newest(edit chain, any_owner()) == size
  expect owns_each_block_once(blocks, [chain])
}

test "discarding the oldest message leaves the next intact, wherever the pages break" {
  (size, shift) = (each(1, 64, 65, 128, 4096, 4097, 65_536), each(0, 1, 6))
  lead_size = each(1, 63 * 64, 64 * 64)
  var blocks = paged(1200, 1, shift), chain = Chain.new()
  for bytes in [sample(0, lead_size), sample(1, size), sample(2, 100)] {
    blocks.put(edit chain, bytes)
  }

  expect blocks.discard_oldest(edit chain, any_owner()) == lead_size
  expect blocks.discard_oldest(edit chain, any_owner()) == size
  expect blocks.unchained_count == 1198 and owns_each_block_once(blocks, [chain])
  expect blocks.read_back(edit chain) == sample(2, 100)
}

test "discarding the lone message empties the store" {
  var blocks = Store.new(3, 1, has_limits: false)
  blocks.save_lone(sample(0, 130))
  blocks.discard_lone()
  expect blocks.unchained_count == 3 and owns_each_block_once(blocks, [Chain.new()])
}

test "scattered free blocks can hold one large message" {
  var blocks = paged(5, 5, each(0..=2)), chains = List.filled(5, Chain.new())
  for serial in 0..5 { blocks.put(edit chains[serial], sample(serial, 1)) }
  expect not blocks.has_room_for(1)
  for serial in [2, 0, 4] {
    expect blocks.discard_newest(edit chains[serial], any_owner()) == 1
  }

  expect blocks.has_room_for(192) and not blocks.has_room_for(193)
  blocks.put(edit chains[0], sample(9, 192))
  expect blocks.read_back(edit chains[0]) == sample(9, 192)
  for serial in [1, 3] {
    expect blocks.read_back(edit chains[serial]) == sample(serial, 1)
  }
}

test "the store can fill while every chain leaves the most of its pages empty" {
  (shift, chain_count) = (each(1..=6), each(1..=3))
  page_blocks = 1 << shift
  block_count = chain_count * (page_blocks + 2)
  var blocks = paged(block_count, chain_count, shift)
  var chains = List.filled(chain_count, Chain.new())
  for edit chain in chains {
    blocks.put(edit chain, sample(0, (page_blocks - 1) * 64))
    blocks.put(edit chain, "x")
    _ = blocks.read_back(edit chain)
    blocks.put(edit chain, sample(1, (page_blocks + 1) * 64))
  }

  expect blocks.unchained_count == 0 and owns_each_block_once(blocks, chains)
}

test "a store with no chains still has its blocks" {
  expect Store.new(1, 0, has_limits: false).bytes.size == 64
}

test "the extra blocks are at most an eighth of the store" (count: u16, chain_count: u8) {
  block_count = Int(count) + 1
  blocks = Store.new(block_count, chain_count, has_limits: false)
  expect block_count <= blocks.bytes.size / 64 <= block_count + block_count / 8
}

type Owner = Int where 0 <= it < 3
type Step = save(Owner, u8) | move_out(Owner) | discard(Owner) | discard_oldest(Owner)

data Saved { bytes: List<u8>, time: Int }

test "no block is ever lost or shared, and each chain's oldest message has its time" (
  shift: PageShift,
  steps: List<Step>,
) {
  var blocks = paged(12, 3, shift), chains = List.filled(3, Chain.new())
  var held = List.filled(3, List<Saved>())
  starts_with_lone = each(false, true)
  if starts_with_lone {
    blocks.save_lone("4C")
    chains[0] = blocks.chain_lone(2, Int.max_value(), any_owner())
    held[0].push(Saved { bytes: "4C".bytes, time: Int.max_value() })
  }

  for time, step in steps {
    match step {
      :save(owner, size) => if blocks.has_room_for(Int(size) + 1) {
        bytes = sample(time, Int(size) + 1)
        blocks.put(edit chains[owner], bytes, time)
        held[owner].push(Saved { bytes, time })
      }
      :move_out(owner) => if not held[owner].is_empty() {
        expect blocks.read_back(edit chains[owner]) == held[owner].remove(0).bytes
      }
      :discard(owner) => if held[owner].pop() is some(newest) {
        expect blocks.discard_newest(edit chains[owner], any_owner()) == newest.bytes.size
      }
      :discard_oldest(owner) => if not held[owner].is_empty() {
        oldest = held[owner].remove(0)
        expect blocks.discard_oldest(edit chains[owner], any_owner()) == oldest.bytes.size
      }
    }

    expect owns_each_block_once(blocks, chains)
    for owner, chain in chains {
      expect chain.messages == held[owner].size
      if held[owner].first() is some(oldest) {
        expect blocks.oldest_time(chain, any_owner()) == oldest.time
      }
    }
  }
}
