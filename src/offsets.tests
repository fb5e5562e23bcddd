// Where things are in a sample's bytes, for the tests that change them or look at them. These are
// written out from the format, so that they don't share a slip with the code.
//
// They're for a sample with one group and inodes of 128 bytes. Two samples of the usual size that
// have been joined keep their bitmaps and inode tables in the same places.

pub fn block(number: Int) -> Int { number * 1024 }

pub const superblock_start = block(1)
pub const superblock_end = block(2)
pub const descriptors = block(2)
pub const block_bitmap = block(3)
pub const inode_bitmap = block(4)
pub const inode_table = block(5)
pub const volume_journal_header = block(9)
pub const device_size = block(64)  // A sample has this size, unless its shape gives another.

pub fn superblock_of(image: [u8]) -> List<u8> { copy image[superblock_start..superblock_end] }

pub table SuperblockField | at: Int {
  block_count             | 4
  magic                   | 56
  state                   | 58
  revision                | 76
  first_inode             | 84
  inode_size              | 88
  compatible_features     | 92
  incompatible_features   | 96
  read_only_features      | 100
  marker                  | 136
  marker_merge_id         | 180
  ext2_only_seam          | 268
  seam                    | 996
  checksum                | 1020
}

pub const seam_size = 24

pub fn superblock(field: SuperblockField) -> Int { superblock_start + field.at }

pub table InodeField  | at: Int {
  mode                | 0
  kind                | 1  // The high byte of the mode
  user                | 2
  size                | 4
  size_second_byte    | 5
  accessed            | 8
  changed             | 12
  modified            | 16
  group               | 24
  links               | 26
  sectors             | 28
  flags               | 32
  huge_flag           | 34  // The byte of the flags that has it
  first_address       | 40
  first_unwritten_bit | 57  // The byte of the first extent's length that has it
  generation          | 100
  sectors_high        | 116
  user_high           | 120
  group_high          | 122
}

pub fn inode_start(number: Int) -> Int { inode_table + (number - 1) * 128 }
pub fn inode(number: Int, field: InodeField) -> Int { inode_start(number) + field.at }

// A patch has whole blocks, so these give an inode's block, and a field's place in that.
pub fn inode_block(number: Int) -> Int { inode_start(number) / 1024 }
pub fn in_inode_block(number: Int, field: InodeField) -> Int { inode(number, field) % 1024 }

// These are big-endian, and each is given by its lowest byte.
pub table JournalField | at: Int {
  block_count          | 19
  first_change         | 31
  error                | 35
  features             | 43
}

pub fn volume_journal(field: JournalField) -> Int { volume_journal_header + field.at }
