import ./test/helpers { sample }

test "a reading of any size comes back intact, whatever its block held before" {
  size = each(8..=64)
  var block = sample(2, 64), out = sample(3, size)
  pack(edit block, sample(1, size))
  unpack(block, edit out, proof_only(sample(1, size)))
  expect out == sample(1, size)
}
