// The second device starts at block 20.
fn safe_patch(block_size: BlockSize, patched: Block, data: Size) -> SafePatch? {
  blocks = Map.of_pairs([(patched, List<u8>())])
  planned = Patch { block_size, superblock: List.filled(1024, u8(0)), blocks }
  SafePatch(planned, 20 * block_size, BitSet.of([data]))
}

test "a patch is safe unless it's over data, or either of them is over a superblock" {
  (block_size, superblocks) = each((1024, [1, 21]), (2048, [0, 20]), (4096, [0, 20]))
  for patched in 0..24 {
    for data in 0..24 {
      is_safe = patched != data and not superblocks.has(patched) and not superblocks.has(data)
      expect (safe_patch(block_size, patched, data) is not none) == is_safe
    }
  }
}

test "a journal can't be over the patch, data or a superblock" {
  safe = safe_patch(4096, 5, 9) else panic("the patch is safe")
  block = each(0..24)
  placed = merge_journal.place(safe.patch, BitSet.new(), block, block + 1)
  expect (Transaction(safe, placed) is none) == [0, 5, 9, 20].has(block)
}
