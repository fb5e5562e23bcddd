test "old bookkeeping is handed out before free blocks, and nothing twice" {
  var space = Space(1, 8, BitSet.of([2, 5]), BitSet.of([2, 4, 5, 6]))
  expect space.take_block(7) == 7
  expect List.filled_by(5, _ => space.take_block(5)) == [4, 6, 1, 3, none]
}

test "a run goes in the first gap that's long enough" {
  var space = Space(1, 14, BitSet.of([3, 7]), BitSet.new())
  expect List.filled_by(4, _ => space.take_run(3, BitSet.new())) == [4, 8, 11, none]
}

test "blocks that a run avoids are left for something else" {
  var space = Space(1, 10, BitSet.of([4]), BitSet.new())
  expect space.take_run(3, BitSet.of([1, 5])) == 6 and space.take_block(none) == 1
}
