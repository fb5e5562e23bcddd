// An inode, which has all that's known of a file but its names. It's kept as its bytes, so that the
// fields that a merge has no reason to touch are carried over exactly.
import ./block_map { Slots, slot_count }
import ./checksum { Sum }
import ./superblock { Block, BlockSize, InodeNumber }

pub const base_size = 128  // A larger inode has more times after these bytes, and attributes.
const sector_size = 512

// With dir_nlink, a folder that has more links than this says that it has one.
pub const max_links = 65_000
pub const uncounted_links = 1

const mode_at = 0
const user_at = 2
const size_at = 4
const times_at = 8
const modified_at = 16
const group_at = 24
const links_at = 26
const sectors_at = 28
const flags_at = 32
const slots_at = 40
const generation_at = 100
const attribute_block_at = 104
const size_high_at = 108
const sectors_high_at = 116
const attribute_block_high_at = 118
const user_high_at = 120
const group_high_at = 122
const checksum_at = 124
const extra_size_at = 128
const checksum_high_at = 130
const modified_extra_at = 136

const immutable_flag: u32 = 0x10
const append_only_flag: u32 = 0x20
const indexed_flag: u32 = 0x1000
const huge_flag: u32 = 0x4_0000  // The file is charged in blocks, and not in sectors.
const extents_flag: u32 = 0x8_0000
const verity_flag: u32 = 0x10_0000  // The file's hashes follow its end.
const inline_data_flag: u32 = 0x1000_0000

// `mode` is the top four bits of an inode's mode, and `code` is what a folder's entry has.
pub table Kind     | mode: u16 | code: u8 {
  file             | 0x8       | 1
  folder           | 0x4       | 2
  character_device | 0x2       | 3
  block_device     | 0x6       | 4
  pipe             | 0x1       | 5
  socket           | 0xc       | 6
  symlink          | 0xa       | 7
}

pub data Owner { user: u32, group: u32 }

pub type Inode { pub readonly raw: List<u8> } where raw.size >= base_size

pub fn Inode.new(raw: [u8]) -> Inode {
  require raw.size >= base_size

  Inode { raw }
}

// Returns a file with no permissions, whose only job is to keep this block in use.
pub fn placeholder(block: Block, block_size: BlockSize) -> Inode {
  var file = Inode { raw: List.filled(base_size, u8(0)) }
  file.raw.store_le16(mode_at, Kind.file.mode << 12)
  file.raw.store_le32(slots_at, u32(block))
  file.set_links(1)
  file.set_size(u64(block_size))
  file.charge_for(1, block_size)
  file
}

pub fn Inode.is_placeholder(self, block: Block, block_size: BlockSize) -> Bool {
  @raw.starts_with(placeholder(block, block_size).raw[..checksum_at])
}

// Returns what the checksums of the inode and of its blocks go on from.
pub fn Inode.seed(self, number: InodeNumber, volume_seed: Sum) -> Sum {
  volume_seed.add_le32(number).add(@raw[generation_at..generation_at + 4])
}

// An inode with no extra fields only has room for the low half of its checksum.
fn Inode.has_long_checksum(self) -> Bool { @fields_end() >= checksum_high_at + 2 }

fn Inode.checksum(self, number: InodeNumber, volume_seed: Sum) -> u32 {
  sum = @seed(number, volume_seed).add_around(@raw[..base_size], checksum_at, 2)
  if not @has_long_checksum() { return sum.add(@raw[base_size..]).value & 0xffff }
  sum.add_around(@raw[base_size..], checksum_high_at - base_size, 2).value
}

// Whether it has the right checksum.
pub fn Inode.is_sealed(self, number: InodeNumber, volume_seed: Sum) -> Bool {
  high = if @has_long_checksum() { @raw.load_le16(checksum_high_at) } else { 0 }
  (u32(@raw.load_le16(checksum_at)) | (u32(high) << 16)) == @checksum(number, volume_seed)
}

// `raw` is the inode's whole place in its table.
pub fn seal(edit raw: [u8], number: InodeNumber, volume_seed: Sum) {
  stored = Inode(raw)
  sum = stored.checksum(number, volume_seed)
  raw.store_le16(checksum_at, u16.wrap(sum))
  if stored.has_long_checksum() { raw.store_le16(checksum_high_at, u16(sum >> 16)) }
}

// Whether these bytes of an inode table are a file's.
pub fn is_in_use(raw: [u8]) -> Bool {
  require raw.size >= base_size

  raw.load_le16(links_at) != 0
}

pub fn Inode.kind(self) -> Kind? {
  mode = @raw.load_le16(mode_at) >> 12
  for kind in Kind.all {
    if kind.mode == mode { return kind }
  }

  none
}

pub fn Inode.permissions(self) -> u16 { @raw.load_le16(mode_at) & 0xfff }
pub fn Inode.links(self) -> u16 { @raw.load_le16(links_at) }
pub fn Inode.set_links(edit self, links: u16) { @raw.store_le16(links_at, links) }

// Returns the flags that limit what anyone, even root, may do to the file.
pub fn Inode.lock_flags(self) -> u32 {
  @raw.load_le32(flags_at) & (immutable_flag | append_only_flag)
}

pub fn Inode.owner(self) -> Owner {
  Owner { user: @halves(user_at, user_high_at), group: @halves(group_at, group_high_at) }
}

pub fn Inode.set_owner(edit self, owner: Owner) {
  claim @owner() == owner

  @raw.store_le16(user_at, u16.wrap(owner.user))
  @raw.store_le16(user_high_at, u16(owner.user >> 16))
  @raw.store_le16(group_at, u16.wrap(owner.group))
  @raw.store_le16(group_high_at, u16(owner.group >> 16))
}

fn Inode.halves(self, low_at: Size, high_at: Size) -> u32 {
  u32(@raw.load_le16(low_at)) | (u32(@raw.load_le16(high_at)) << 16)
}

pub fn Inode.size(self) -> u64 {
  u64(@raw.load_le32(size_at)) | (u64(@raw.load_le32(size_high_at)) << 32)
}

pub fn Inode.set_size(edit self, size: u64) {
  @raw.store_le32(size_at, u32.wrap(size))
  @raw.store_le32(size_high_at, u32(size >> 32))
}

// Returns where the fields end, which is past the inode's own end only if it's damaged.
pub fn Inode.fields_end(self) -> Size { base_size + Int(@raw.le16(extra_size_at) else 0) }

// Returns when the contents last changed, in seconds from 1970 and nanoseconds.
pub fn Inode.modified(self) -> (Int, Int) {
  seconds = Int(i32.wrap(@raw.load_le32(modified_at)))
  if min(@fields_end(), @raw.size) < modified_extra_at + 4 { return (seconds, 0) }

  // The two low bits take the seconds past 2038.
  extra = Int(@raw.load_le32(modified_extra_at))
  (seconds + ((extra & 3) << 32), extra >> 2)
}

// The slots of a device hold its number, and those of a short symbolic link hold its target.
pub fn Inode.has_block_map(self) -> Bool {
  kind = @kind()
  kind == :file or kind == :folder or (kind == :symlink and @size() >= slot_count * 4)
}

fn Inode.has_flag(self, flag: u32) -> Bool { (@raw.load_le32(flags_at) & flag) != 0 }
pub fn Inode.has_extents(self) -> Bool { @has_flag(extents_flag) }
pub fn Inode.has_index(self) -> Bool { @has_flag(indexed_flag) }
pub fn Inode.has_verity(self) -> Bool { @has_flag(verity_flag) }
pub fn Inode.has_inline_data(self) -> Bool { @has_flag(inline_data_flag) }

pub fn Inode.slot_bytes(self) -> [u8] { @raw[slots_at..slots_at + slot_count * 4] }

pub fn Inode.slots(self) -> Slots {
  var slots = [u32(0); slot_count]
  for slot in 0..slot_count { slots[slot] = @raw.load_le32(slots_at + slot * 4) }
  slots
}

pub fn Inode.set_slots(edit self, slots: Slots) {
  for slot, address in slots { @raw.store_le32(slots_at + slot * 4, address) }
}

// Returns the block that has the extended attributes that don't fit in the inode.
pub fn Inode.attribute_block(self) -> Block? {
  block = @raw.load_le32(attribute_block_at)
  if block == 0 { none } else { Int(block) }
}

// With 64bit, this would put it past the end of any volume that's accepted.
pub fn Inode.has_high_attribute_block(self) -> Bool { @raw.load_le16(attribute_block_high_at) != 0 }

pub fn Inode.set_attribute_block(edit self, block: Block) {
  @raw.store_le32(attribute_block_at, u32(block))
}

// The space that a file is charged for covers the blocks of its map, and its attribute block.
fn Inode.charge(self, mapped_blocks: Size, block_size: BlockSize) -> Int {
  blocks = mapped_blocks + Int(@attribute_block() is not none)
  if @has_flag(huge_flag) { blocks } else { blocks * (block_size / sector_size) }
}

pub fn Inode.is_charged_for(self, mapped_blocks: Size, block_size: BlockSize) -> Bool {
  charged = Int(@raw.load_le32(sectors_at)) + (Int(@raw.load_le16(sectors_high_at)) << 32)
  charged == @charge(mapped_blocks, block_size)
}

pub fn Inode.charge_for(edit self, mapped_blocks: Size, block_size: BlockSize) {
  charge = @charge(mapped_blocks, block_size)
  @raw.store_le32(sectors_at, u32.wrap(charge))
  @raw.store_le16(sectors_high_at, u16(charge >> 32))
}

// These mean nothing without huge_file, and mustn't start to if the joined volume has it.
pub fn Inode.clear_huge_fields(edit self) {
  @raw.store_le16(sectors_high_at, 0)
  @raw.store_le32(flags_at, @raw.load_le32(flags_at) & ~huge_flag)
}

// Says that a folder's blocks have no hash index.
pub fn Inode.drop_index(edit self) {
  @raw.store_le32(flags_at, @raw.load_le32(flags_at) & ~indexed_flag)
}

// Compares the fields that no merge changes, such as the mode, the flags and all of the times.
pub fn Inode.has_same_fixed_fields(self, other: Inode) -> Bool {
  fixed = [
    (mode_at, user_at),
    (times_at, group_at),
    (flags_at + 4, slots_at),
    (generation_at, attribute_block_at),
    (size_high_at + 4, sectors_high_at),
    (attribute_block_high_at, user_high_at),
    (checksum_at + 2, min(checksum_high_at, @fields_end())),
    (min(checksum_high_at + 2, @fields_end()), @fields_end()),
  ]

  fixed.all(((from, to)) => @raw.slice(from, to) == other.raw.slice(from, to))
    and ((@raw.load_le32(flags_at) ^ other.raw.load_le32(flags_at)) & ~indexed_flag) == 0
}
