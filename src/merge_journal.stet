// The merge's own journal, which has nothing to do with an ext3 or ext4 volume's. It's a copy of
// the patch, kept in free blocks so that a merge can be finished after a crash without a third
// disk. Each block has the address of the next in 4 bytes, and then a piece of the copy.
import bitset { BitSet }
import bytes
import crc
import ./devices { Devices }
import ./ext/superblock { Block, BlockSize }
import ./patch { Patch }

const link_size = 4

// All that's needed to find a journal, and to know that it's whole.
pub data Location { block_size: BlockSize, head: Block, block_count: Block, checksum: u32 }

// `encoded` has the size of the copy in 8 bytes, the copy, and zeros to fill the last block.
pub type MergeJournal { pub readonly blocks: List<Block>, block_size: BlockSize, encoded: List<u8> }

pub data TooFewFreeBlocks { needed: Size, found: Size }

TooFewFreeBlocks is Shown {
  fn text(self) -> Text {
    "the merge's journal needs {@needed} blocks that are free before and after, and there are {@found}"
  }
}

fn encode(planned: Patch) -> List<u8> {
  payload = bytes.encode(planned)
  var encoded = List<u8>()
  encoded.put_le64(u64(payload.size))
  encoded.append(payload)
  encoded.grow_to(encoded.size.round_up(planned.block_size - link_size), 0)
  encoded
}

// Fails if `place` would, given this many free blocks.
pub fn check_room(planned: Patch, found: Size) {
  // No block of the patch takes two in the journal, so a large one seldom has to be encoded here.
  if found >= 2 * (planned.blocks.size + 1) { return }
  needed = encode(planned).size / (planned.block_size - link_size)
  if found < needed { fail TooFewFreeBlocks { needed, found } }
}

// Chooses the journal's blocks from those in `first..end` that aren't `busy`.
pub fn place(planned: Patch, busy: BitSet, first: Block, end: Block) -> MergeJournal {
  claim if succeeds {
    every block in result.blocks { first <= block < end and not busy.has(block) }
  }

  encoded = encode(planned)
  needed = encoded.size / (planned.block_size - link_size)
  var blocks = List<Block>()
  for block in first..end {
    if blocks.size == needed { break }
    if not busy.has(block) { blocks.push(block) }
  }

  if blocks.size < needed { fail TooFewFreeBlocks { needed, found: blocks.size } }
  MergeJournal { blocks, block_size: planned.block_size, encoded }
}

pub fn MergeJournal.location(self) -> Location {
  Location {
    block_size: @block_size,
    head: @blocks[0],
    block_count: @blocks.size,
    checksum: crc.crc32c(0, @encoded),
  }
}

// Fills in the journal's block with this index.
pub fn MergeJournal.fill(self, index: Size, edit block: [u8]) {
  piece = @block_size - link_size
  block.store_le32(0, u32(@blocks.get(index + 1) else 0))
  block[link_size..].copy_from(@encoded[index * piece..(index + 1) * piece])
}

// Returns none if the journal is damaged.
pub fn load(from: Devices, location: Location) -> Patch? {
  Location { block_size, head, block_count, checksum } = location
  device_blocks = from.size() / block_size
  if block_count > device_blocks { return none }

  var encoded = List<u8>(), next = head
  for _ in 0..block_count {
    if next >= device_blocks { return none }
    block = from.read(next * block_size, block_size)
    next = block.load_le32(0)
    encoded.extend(block[link_size..])
  }

  if crc.crc32c(0, encoded) != checksum { return none }
  size = try Size.of(try encoded.le_i64(0))
  found = try bytes.try_decode<Patch>(try encoded.slice(8, 8 + size))
  fits =
    found.blocks.all((block, contents) => block < device_blocks and contents.size <= block_size)
  if fits and found.block_size == block_size { found } else { none }
}
