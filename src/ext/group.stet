// What each group of blocks keeps about itself: a descriptor, and two bitmaps of what's in use.
import bitset { BitSet }
import crc
import ./checksum { Sum }
import ./fault { Fault }
import ./superblock { Block, BlockSize, Geometry, Superblock, short_descriptor_size }

const flags_at = 18
const block_bitmap_sum_at = 24
const inode_bitmap_sum_at = 26
const unused_inodes_at = 28
const checksum_at = 30

// In a long descriptor, these have the high halves.
const high_addresses_at = 32
const unused_inodes_high_at = 50
const block_bitmap_sum_high_at = 56
const inode_bitmap_sum_high_at = 58

const no_inodes_flag: u16 = 1
const no_block_bitmap_flag: u16 = 2
const cleared_table_flag: u16 = 4

const crc16 = crc.Crc.of(0xa001)

// Where a group's bookkeeping is.
pub data Group { block_bitmap: Block, inode_bitmap: Block, inode_table: Block }

// A short descriptor only has room for the low half of a bitmap's checksum.
pub data BitmapSum { low: u16, high: u16? }

pub fn BitmapSum.matches(self, bitmap_bytes: [u8], count: Size, seed: Sum) -> Bool {
  sum = bitmap_checksum(bitmap_bytes, count, seed)
  @low == u16.wrap(sum) and (@high is none or @high == u16(sum >> 16))
}

// `count` is how many blocks or inodes a whole group has.
fn bitmap_checksum(bitmap_bytes: [u8], count: Size, seed: Sum) -> u32 {
  seed.add(bitmap_bytes[..count / 8]).value
}

// What was never initialised may hold anything, and mustn't be read. Such a bitmap is none here.
pub data Descriptor {
  place: Group,
  block_bitmap: BitmapSum?,
  inode_bitmap: BitmapSum?,
  initialised_inodes: Size,  // These are at the start of the table.
}

pub fn place_in(descriptor: [u8]) -> Group {
  Group {
    block_bitmap: descriptor.load_le32(0),
    inode_bitmap: descriptor.load_le32(4),
    inode_table: descriptor.load_le32(8),
  }
}

pub fn parse(raw: [u8], index: Size, volume: Superblock) -> Descriptor {
  require raw.size >= short_descriptor_size

  expected = expected_checksum(raw, index, volume)
  if expected is some(sum) and raw.load_le16(checksum_at) != sum {
    fail Fault.wrong_checksum("the descriptor of group {index}")
  }

  is_long = raw.size > short_descriptor_size
  if is_long and raw[high_addresses_at..high_addresses_at + 12].any(byte => byte != 0) {
    fail Fault.damaged("the bookkeeping of group {index} is out of range")
  }

  inodes = volume.geometry.inodes_per_group
  var found = Descriptor {
    place: place_in(raw),
    block_bitmap: BitmapSum {
      low: raw.load_le16(block_bitmap_sum_at),
      high: raw.le16(block_bitmap_sum_high_at),
    },
    inode_bitmap: BitmapSum {
      low: raw.load_le16(inode_bitmap_sum_at),
      high: raw.le16(inode_bitmap_sum_high_at),
    },
    initialised_inodes: inodes,
  }

  // The other fields only count if a checksum vouches for them.
  if expected is none { return found }
  unused = raw.load_le16(unused_inodes_at)
  if unused > inodes or (is_long and raw.load_le16(unused_inodes_high_at) != 0) {
    fail Fault.damaged("group {index} has more unused inodes than inodes")
  }

  found.initialised_inodes = inodes - unused
  if (raw.load_le16(flags_at) & no_block_bitmap_flag) != 0 { found.block_bitmap = none }
  if (raw.load_le16(flags_at) & no_inodes_flag) != 0 {
    found.inode_bitmap = none
    found.initialised_inodes = 0
  }

  found
}

fn expected_checksum(raw: [u8], index: Size, volume: Superblock) -> u16? {
  if volume.seed() is some(seed) { return descriptor_checksum(raw, index, seed) }
  if not volume.has(:uninit_bg) { return none }
  covered = concat([volume.id(), u32(index).le_bytes(), raw[..checksum_at], raw[checksum_at + 2..]])
  u16(crc16.update_raw(0xffff, covered))
}

fn descriptor_checksum(raw: [u8], index: Size, seed: Sum) -> u16 {
  u16.wrap(seed.add_le32(index).add_around(raw, checksum_at, 2).value)
}

pub data Usage { free_blocks: Size, free_inodes: Size, folders: Size }

pub fn Group.add_descriptor(self, usage: Usage, edit descriptors: List<u8>) {
  end = descriptors.size + short_descriptor_size
  for block in [@block_bitmap, @inode_bitmap, @inode_table] { descriptors.put_le32(u32(block)) }
  for count in [usage.free_blocks, usage.free_inodes, usage.folders] {
    descriptors.put_le16(u16(count))
  }

  descriptors.grow_to(end, 0)
}

// Gives a short descriptor its own checksum and those of its bitmaps, and says that its table is
// clear.
pub fn seal(
  edit descriptor: [u8],
  index: Size,
  blocks: [u8],
  inodes: [u8],
  geometry: Geometry,
  seed: Sum,
) {
  require descriptor.size == short_descriptor_size

  descriptor.store_le16(flags_at, cleared_table_flag)
  descriptor.store_le16(
    block_bitmap_sum_at,
    u16.wrap(bitmap_checksum(blocks, geometry.blocks_per_group, seed)),
  )
  descriptor.store_le16(
    inode_bitmap_sum_at,
    u16.wrap(bitmap_checksum(inodes, geometry.inodes_per_group, seed)),
  )
  descriptor.store_le16(checksum_at, descriptor_checksum(descriptor, index, seed))
}

// Returns a block with a bit for each of `count` numbers. The bits after them are set, so that
// nothing that doesn't exist looks free.
pub fn bitmap(used: BitSet, first: Size, count: Size, block_size: BlockSize) -> List<u8> {
  require count <= 8 * block_size

  var bytes = List.filled(block_size, u8(0xff))
  bytes[..count / 8].fill(0)
  if count % 8 != 0 { bytes[count / 8] = 0xff <<% (count % 8) }
  used.each_in(first, first + count, number => {
    bit = number - first
    bytes[bit / 8] |= u8(1) << (bit % 8)
  })

  bytes
}

// Whether a stored bitmap marks exactly the numbers that are in use.
pub fn bitmap_matches(stored: [u8], used: BitSet, first: Size, count: Size) -> Bool {
  expected = bitmap(used, first, count, stored.size)
  whole = count / 8
  stored[..whole] == expected[..whole]
    and (count % 8 == 0 or ((stored[whole] ^ expected[whole]) & ~(0xff <<% (count % 8))) == 0)
}

test "a bitmap has a bit for each number, and is padded with ones" {
  used = BitSet.of([4, 5, 14, 16])
  var stored = bitmap(used, 5, 11, 1024)
  expect stored[..3] == [0b0000_0001, 0b1111_1010, 0xff]

  bit = each(0..24)
  stored[bit / 8] ^= u8(1) << (bit % 8)
  expect bitmap_matches(stored, used, 5, 11) == (bit >= 11)
}
