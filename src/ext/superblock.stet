// The superblock, which gives a volume's shape. The offsets are those of Linux's ext2_super_block.
import ./checksum { Sum }
import ./fault { Fault }

pub const superblock_at = 1024  // In bytes from the start of the volume, whatever the block size.
pub const superblock_size = 1024
pub const short_descriptor_size = 32
pub const max_count = 0xffff_ffff  // Blocks and inodes are counted in 32 bits.
pub const root = 2
pub const boot_loader_inode = 5
pub const journal_inode = 8
pub const first_ordinary_inode = 11

pub type Block = Int where 0 <= it <= max_count
pub type InodeNumber = Int where 0 <= it <= max_count
pub type BlockSize = Int where 1024 <= it <= 4096
pub type InodeSize = Int where 128 <= it <= 4096
pub type DescriptorSize = Int where 32 <= it <= 1024
pub type GroupSize = Int where 8 <= it <= 32768  // A group's bitmap has to fit in one block.

const magic = 0xef53
const cleanly_unmounted = 1
const crc32c_kind = 1

pub const inode_count_at = 0
pub const block_count_at = 4
pub const reserved_blocks_at = 8
pub const free_blocks_at = 12
pub const free_inodes_at = 16
const first_block_at = 20
const log_block_size_at = 24
const blocks_per_group_at = 32
pub const inodes_per_group_at = 40
const magic_at = 56
const state_at = 58
const system_at = 72
const revision_at = 76
const first_inode_at = 84
pub const inode_size_at = 88
const own_group_at = 90
pub const id_at = 104
pub const id_size = 16
pub const last_mounted_at = 136
pub const spare_descriptor_blocks_at = 206
const journal_id_at = 208
const journal_inode_at = 224
const journal_device_at = 228
const last_orphan_at = 232
const journal_copy_kind_at = 253
pub const descriptor_size_at = 254
const block_count_high_at = 336
pub const log_flex_size_at = 372
const checksum_kind_at = 373
pub const overhead_at = 584
pub const backup_groups_at = 588
const seed_at = 624
pub const orphan_inode_at = 640
pub const checksum_at = 1020

pub const journal_copy_at = 268
const journal_copy_size = 68

const compatible_at = 92
pub const incompatible_at = 96
const read_only_at = 100

// The cases have the names that mke2fs uses, but for `wide_addresses`, which it calls 64bit.
pub table Feature    | word_at: Size   | bit: u32 {
  has_journal        | compatible_at   | 0x4
  ext_attr           | compatible_at   | 0x8
  resize_inode       | compatible_at   | 0x10
  dir_index          | compatible_at   | 0x20
  sparse_super2      | compatible_at   | 0x200
  orphan_file        | compatible_at   | 0x1000
  filetype           | incompatible_at | 0x2
  needs_recovery     | incompatible_at | 0x4
  extent             | incompatible_at | 0x40
  wide_addresses     | incompatible_at | 0x80
  flex_bg            | incompatible_at | 0x200
  metadata_csum_seed | incompatible_at | 0x2000
  sparse_super       | read_only_at    | 0x1
  large_file         | read_only_at    | 0x2
  huge_file          | read_only_at    | 0x8
  uninit_bg          | read_only_at    | 0x10
  dir_nlink          | read_only_at    | 0x20
  extra_isize        | read_only_at    | 0x40
  metadata_csum      | read_only_at    | 0x400
}

// Every other bit is refused. These are the names that mke2fs has for them.
const other_features: List<(Size, u32, Text)> = [
  (compatible_at, 0x1, "dir_prealloc"),
  (compatible_at, 0x2, "imagic_inodes"),
  (compatible_at, 0x40, "lazy_bg"),
  (compatible_at, 0x100, "snapshot_bitmap"),
  (compatible_at, 0x400, "fast_commit"),
  (compatible_at, 0x800, "stable_inodes"),
  (incompatible_at, 0x1, "compression"),
  (incompatible_at, 0x8, "journal_dev"),
  (incompatible_at, 0x10, "meta_bg"),
  (incompatible_at, 0x100, "mmp"),
  (incompatible_at, 0x400, "ea_inode"),
  (incompatible_at, 0x1000, "dirdata"),
  (incompatible_at, 0x4000, "large_dir"),
  (incompatible_at, 0x8000, "inline_data"),
  (incompatible_at, 0x1_0000, "encrypt"),
  (incompatible_at, 0x2_0000, "casefold"),
  (read_only_at, 0x100, "quota"),
  (read_only_at, 0x200, "bigalloc"),
  (read_only_at, 0x800, "replica"),
  (read_only_at, 0x1000, "read-only"),
  (read_only_at, 0x2000, "project"),
  (read_only_at, 0x4000, "shared_blocks"),
  (read_only_at, 0x8000, "verity"),
  (read_only_at, 0x1_0000, "orphan_present"),
]

// How a volume is divided into groups of blocks and inodes.
pub data Geometry {
  block_size: BlockSize,
  block_count: Block,
  blocks_per_group: GroupSize,
  inodes_per_group: GroupSize,
  inode_size: InodeSize,
  descriptor_size: DescriptorSize = short_descriptor_size,
}

pub fn Geometry.size(self) -> Size { @block_count * @block_size }

// Group 0 starts at the block that has the superblock.
pub fn Geometry.first_block(self) -> Block { superblock_at / @block_size }

pub fn Geometry.group_count(self) -> Int {
  (@block_count - @first_block()).ceil_div(@blocks_per_group)
}

pub fn Geometry.group_start(self, group: Int) -> Block {
  @first_block() + group * @blocks_per_group
}

pub fn Geometry.blocks_in_group(self, group: Int) -> Size {
  min(@blocks_per_group, @block_count - @group_start(group))
}

pub fn Geometry.inode_count(self) -> Int { @group_count() * @inodes_per_group }

// Returns the number of blocks in one group's inode table.
pub fn Geometry.table_blocks(self) -> Size {
  (@inodes_per_group * @inode_size).ceil_div(@block_size)
}

// Returns the number of blocks in the table of group descriptors, which follows each superblock.
pub fn Geometry.descriptor_blocks(self) -> Size {
  (@group_count() * @descriptor_size).ceil_div(@block_size)
}

pub type Superblock { pub readonly geometry: Geometry, pub readonly raw: List<u8> }
  where raw.size == superblock_size
  // It doesn't ask for its journal to be replayed, and any checksum on it is right.
  claim (@raw.load_le32(96) & 0x4) == 0
  claim (@raw.load_le32(100) & 0x400) == 0 or @raw.load_le32(1020) == checksum(@raw)

pub fn parse(raw: [u8]) -> Superblock {
  check_legible(raw)
  if raw.load_le32(revision_at) != 1 { fail Fault.unsupported("a revision other than 1") }
  if raw.load_le32(system_at) != 0 { fail Fault.unsupported("another system's inodes") }
  if not has_feature(raw, :filetype) { fail Fault.unsupported("folders without file types") }
  if has_feature(raw, :has_journal) and names_journal_device(raw) {
    fail Fault.unsupported("an external journal")
  }

  if has_feature(raw, :needs_recovery) { fail Fault.not_replayed }
  if raw.load_le16(state_at) != cleanly_unmounted or raw.load_le32(last_orphan_at) != 0 {
    fail Fault.not_clean
  }

  if has_feature(raw, :has_journal) and raw.load_le32(journal_inode_at) != journal_inode {
    fail Fault.unsupported("an external journal, or one that e2fsck has yet to hide")
  }

  if raw.load_le32(first_inode_at) != first_ordinary_inode {
    fail Fault.unsupported("extra reserved inodes")
  }

  if has_feature(raw, :wide_addresses) and raw.load_le32(block_count_high_at) != 0 {
    fail Fault.unsupported("2^32 blocks or more")
  }

  block_size = parse_block_size(raw) else fail Fault.unsupported("blocks of more than 4096 bytes")
  geometry = parse_geometry(raw, block_size)
    else fail Fault.damaged("the sizes in its superblock don't agree")

  Superblock { geometry, raw }
}

pub fn has_feature(raw: [u8], feature: Feature) -> Bool {
  (raw.load_le32(feature.word_at) & feature.bit) != 0
}

pub fn set_feature(edit raw: [u8], feature: Feature, is_on: Bool) {
  others = raw.load_le32(feature.word_at) & ~feature.bit
  raw.store_le32(feature.word_at, if is_on { others | feature.bit } else { others })
}

fn names_journal_device(raw: [u8]) -> Bool {
  raw.load_le32(journal_device_at) != 0
    or raw[journal_id_at..journal_id_at + id_size].any(byte => byte != 0)
}

// Fails if none of the superblock's other fields can be trusted.
pub fn check_legible(raw: [u8]) {
  if raw.size != superblock_size or raw.load_le16(magic_at) != magic { fail Fault.no_volume }
  match unsupported_features(raw) {
    [] => {}
    ["orphan_present"] => fail Fault.has_orphans
    [name] => fail Fault.unsupported("the feature {name}")
    names => fail Fault.unsupported("the set of features {names.join(", ")}")
  }

  if has_feature(raw, :metadata_csum)
      and (raw[checksum_kind_at] != crc32c_kind or raw.load_le32(checksum_at) != checksum(raw)) {
    fail Fault.wrong_checksum("its superblock")
  }
}

pub fn checksum(raw: [u8]) -> u32 { Sum {}.add(raw[..checksum_at]).value }

// Gives it the right checksum, if it has metadata_csum.
pub fn seal(edit raw: [u8]) {
  if not has_feature(raw, :metadata_csum) { return }
  raw[checksum_kind_at] = crc32c_kind
  raw.store_le32(checksum_at, checksum(raw))
}

fn unsupported_features(raw: [u8]) -> List<Text> {
  var names = List<Text>()
  for (word_at, letter) in [(compatible_at, 'C'), (incompatible_at, 'I'), (read_only_at, 'R')] {
    for index in 0..32 {
      bit = u32(1) << index
      if (raw.load_le32(word_at) & bit) == 0 { continue }
      if Feature.all.any(feature => feature.word_at == word_at and feature.bit == bit) { continue }
      named = other_features.first_where(other => other.0 == word_at and other.1 == bit)
      names.push(named?.2 else "FEATURE_{letter}{index} (0x{bit.hex(1)})")
    }
  }

  names
}

fn parse_block_size(raw: [u8]) -> BlockSize? {
  log_block_size = raw.load_le32(log_block_size_at)
  if log_block_size > 2 { none } else { 1024 << Int(log_block_size) }
}

fn parse_geometry(raw: [u8], block_size: BlockSize) -> Geometry? {
  is_wide = has_feature(raw, :wide_addresses)
  geometry = Geometry {
    block_size,
    block_count: raw.load_le32(block_count_at),
    blocks_per_group: try GroupSize.of(raw.load_le32(blocks_per_group_at)),
    inodes_per_group: try GroupSize.of(raw.load_le32(inodes_per_group_at)),
    inode_size: try InodeSize.of(raw.load_le16(inode_size_at)),
    descriptor_size: if is_wide {
      try DescriptorSize.of(raw.load_le16(descriptor_size_at))
    } else {
      short_descriptor_size
    },
  }

  is_consistent = geometry.first_block() == raw.load_le32(first_block_at)
    and geometry.inode_count() == raw.load_le32(inode_count_at)
    and geometry.inode_count() >= first_ordinary_inode
    and raw.load_le32(reserved_blocks_at) <= geometry.block_count
    and geometry.inode_size.is_power_of_two()
    and geometry.inode_size <= block_size
    and geometry.descriptor_size.is_power_of_two()
    and is_wide == (geometry.descriptor_size > short_descriptor_size)
    and geometry.blocks_per_group % 8 == 0
    and max(geometry.blocks_per_group, geometry.inodes_per_group) <= 8 * block_size

  if is_consistent { geometry } else { none }
}

pub fn Superblock.has(self, feature: Feature) -> Bool { has_feature(@raw, feature) }

pub fn Superblock.id(self) -> [u8] { @raw[id_at..id_at + id_size] }

// Returns what the other checksums go on from, or none if the volume has none.
pub fn Superblock.seed(self) -> Sum? {
  if not @has(:metadata_csum) { return none }
  if @has(:metadata_csum_seed) { Sum { value: @raw.load_le32(seed_at) } } else { Sum {}.add(@id()) }
}

pub fn Superblock.orphan_inode(self) -> InodeNumber? {
  number = @raw.load_le32(orphan_inode_at)
  if @has(:orphan_file) and number != 0 { Int(number) } else { none }
}

// Whether the group starts with the superblock or a backup of it.
pub fn Superblock.is_in_group(self, group: Int) -> Bool {
  if group == 0 { return true }
  if @has(:sparse_super2) { return listed_backups(@raw).has(group) }
  not @has(:sparse_super) or [3, 5, 7].any(base => is_power_of(base, group))
}

// Returns the groups that sparse_super2 puts a backup in.
fn listed_backups(raw: [u8]) -> List<Int> {
  [0, 4].map(offset => Int(raw.load_le32(backup_groups_at + offset))).filter(group => group != 0)
}

fn is_power_of(base: Int, number: Int) -> Bool {
  var power = 1
  while power < number { power *= base }
  power == number
}

// Returns the number of blocks that the superblock takes in such a group, with the descriptors and
// the room that's kept for more of them.
pub fn Superblock.header_blocks(self) -> Size {
  1 + @geometry.descriptor_blocks() + @raw.load_le16(spare_descriptor_blocks_at)
}

// What can still be learned from a superblock that `parse` refuses, such as a mounted one. It's
// only for telling which devices belong together. For anything else, use `parse` and its geometry.
pub data Outline {
  size: Size,           // In bytes
  geometry: Geometry?,  // This is none if the superblock's sizes don't agree.
  backup_groups: List<Int>,
}

// Returns none if it isn't a superblock, or its blocks are too large.
pub fn outline(raw: [u8]) -> Outline? {
  if raw.load_le16(magic_at) != magic { return none }
  block_size = try parse_block_size(raw)
  Outline {
    size: Int(raw.load_le32(block_count_at)) * block_size,
    geometry: parse_geometry(raw, block_size),
    backup_groups: listed_backups(raw),
  }
}

// Whether it's a superblock, and not a backup.
pub fn is_primary(raw: [u8]) -> Bool {
  raw.load_le16(magic_at) == magic and raw.load_le16(own_group_at) == 0
}

// `spare_copy` is what the superblock keeps of the journal's inode, or none if there's no journal.
pub fn set_journal(edit raw: [u8], spare_copy: List<u8>?) {
  raw[journal_id_at..last_orphan_at].fill(0)
  raw[journal_copy_at..journal_copy_at + journal_copy_size].fill(0)
  raw[journal_copy_kind_at] = 0
  if spare_copy is some(bytes) {
    raw.store_le32(journal_inode_at, journal_inode)
    raw[journal_copy_at..journal_copy_at + journal_copy_size].copy_from(bytes)
    raw[journal_copy_kind_at] = 1
  }
}

// A backup says which group it's in, as far as 16 bits allow.
pub fn backup(raw: [u8], group: Size) -> List<u8> {
  var bytes = copy raw
  bytes.store_le16(own_group_at, u16(min(group, 0xffff)))
  seal(edit bytes)
  bytes
}
