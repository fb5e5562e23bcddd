import io
import system { FakeDisk }

with Fs, Disk, FileInfo, FileControl = FakeDisk.new()

fn sample() -> Patch {
  blocks = Map.of_pairs([(Block(2), List.filled(1024, u8(7))), (Block(9), List<u8>())])
  Patch { block_size: 1024, superblock: List.filled(1024, u8(5)), blocks }
}

fn written(journal: MergeJournal) -> Devices {
  var image = List.filled(10 * 1024, u8(0))
  for index, block in journal.blocks {
    journal.fill(index, edit image[block * 1024..(block + 1) * 1024])
  }

  io.save("a", image)
  devices.open(["a"], :change)
}

test "a journal goes around busy blocks, and can be loaded again" {
  journal = place(sample(), BitSet.of([1, 2, 4, 5]), 1, 10)
  expect journal.blocks == [3, 6, 7]
  expect load(written(journal), journal.location()) == sample()
}

test "a damaged journal isn't believed" {
  journal = place(sample(), BitSet.new(), 1, 10)
  opened = written(journal)
  opened.write(each(1024, 1027, 1028, 2500, 4095), [0xee])
  expect load(opened, journal.location()) is none
}

test "a journal that doesn't fit says how many blocks it needs, and how many there are" {
  expect place(sample(), BitSet.of([2]), 1, 4) fails TooFewFreeBlocks { needed: 3, found: 2 }
}

test "blocks that end with a checksum take little room in a journal" {
  var planned = sample()
  for block in 3..9 {
    planned.blocks[block] = [1, 2, 3]
    planned.tails[block] = [u8(block); patch.tail_size]
  }

  journal = place(planned, BitSet.new(), 1, 10)
  expect journal.blocks.size == 3 and load(written(journal), journal.location()) == planned
}
