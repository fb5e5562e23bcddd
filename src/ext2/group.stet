// What each group of blocks keeps about itself: a descriptor, and two bitmaps of what's in use.
import bitset { BitSet }
import ./superblock { Block, BlockSize, descriptor_size }

// Where a group's bookkeeping is.
pub data Group { block_bitmap: Block, inode_bitmap: Block, inode_table: Block }

pub fn parse(descriptor: [u8]) -> Group {
  require descriptor.size == descriptor_size

  Group {
    block_bitmap: descriptor.load_le32(0),
    inode_bitmap: descriptor.load_le32(4),
    inode_table: descriptor.load_le32(8),
  }
}

pub data Usage { free_blocks: Size, free_inodes: Size, folders: Size }

pub fn Group.add_descriptor(self, usage: Usage, edit descriptors: List<u8>) {
  end = descriptors.size + descriptor_size
  for block in [@block_bitmap, @inode_bitmap, @inode_table] { descriptors.put_le32(u32(block)) }
  for count in [usage.free_blocks, usage.free_inodes, usage.folders] {
    descriptors.put_le16(u16(count))
  }

  descriptors.grow_to(end, 0)
}

// Returns a block with a bit for each of `count` numbers. The bits after them are set, so that
// nothing that doesn't exist looks free.
pub fn bitmap(used: BitSet, first: Size, count: Size, block_size: BlockSize) -> List<u8> {
  require count <= 8 * block_size

  var bytes = List.filled(block_size, u8(0xff))
  bytes[..count / 8].fill(0)
  if count % 8 != 0 { bytes[count / 8] = 0xff <<% (count % 8) }
  used.each_in(first, first + count, number => {
    bit = number - first
    bytes[bit / 8] |= u8(1) << (bit % 8)
  })

  bytes
}

// Whether a stored bitmap marks exactly the numbers that are in use.
pub fn bitmap_matches(stored: [u8], used: BitSet, first: Size, count: Size) -> Bool {
  expected = bitmap(used, first, count, stored.size)
  whole = count / 8
  stored[..whole] == expected[..whole]
    and (count % 8 == 0 or ((stored[whole] ^ expected[whole]) & ~(0xff <<% (count % 8))) == 0)
}

test "a bitmap has a bit for each number, and is padded with ones" {
  used = BitSet.of([4, 5, 14, 16])
  var stored = bitmap(used, 5, 11, 1024)
  expect stored[..3] == [0b0000_0001, 0b1111_1010, 0xff]

  bit = each(0..24)
  stored[bit / 8] ^= u8(1) << (bit % 8)
  expect bitmap_matches(stored, used, 5, 11) == (bit >= 11)
}
