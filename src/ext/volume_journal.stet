// The journal of an ext3 or ext4 volume, which has nothing to do with a merge's own. It's a file
// with no name. Its first block has its superblock, whose numbers are big-endian.
import ./block_map { BlockMap }
import ./checksum { Sum }
import ./fault { Fault }
import ./inode { Inode }
import ./superblock { BlockSize }

pub const header_size = 1024
const magic = 0xc03b_3998
const first_version = 3
const second_version = 4
const checksum_features: u32 = 0x18
const known_features: u32 = 0x3f

const version_at = 4
const block_size_at = 12
const block_count_at = 16
const first_change_at = 28
const error_at = 32
const incompatible_at = 40
const read_only_at = 44
const checksum_at = 252

pub type Header = List<u8> where it.size == header_size

// A journal with nothing to replay, so that only its header means anything.
pub type VolumeJournal {
  pub readonly inode: Inode,
  pub readonly map: BlockMap,
  pub readonly header: Header,
}
  claim @header.load_be32(28) == 0

pub fn VolumeJournal.new(
  take inode: Inode,
  take map: BlockMap,
  take header: Header,
  block_size: BlockSize,
) -> VolumeJournal {
  version = header.load_be32(version_at)
  if header.load_be32(0) != magic
      or (version != first_version and version != second_version)
      or header.load_be32(block_size_at) != block_size
      or header.load_be32(block_count_at) > map.content_count() {
    fail Fault.damaged("its journal can't be read")
  }

  if header.load_be32(first_change_at) != 0 { fail Fault.not_replayed }
  if version == second_version { check_features(header) }
  if header.load_be32(error_at) != 0 { fail Fault.damaged("its journal has recorded an error") }
  VolumeJournal { inode, map, header }
}

fn check_features(header: Header) {
  features = header.load_be32(incompatible_at)
  if (features & checksum_features) != 0
      and header.load_be32(checksum_at) != Sum {}.add_around(header, checksum_at, 4).value {
    fail Fault.wrong_checksum("its journal")
  }

  if (features & ~known_features) != 0 or header.load_be32(read_only_at) != 0 {
    fail Fault.unsupported("a journal with an unknown feature")
  }
}

// Returns what the volume's superblock keeps of the journal's inode, in case that's damaged.
pub fn spare_copy(journal: Inode) -> List<u8> {
  size = journal.size()
  concat([journal.slot_bytes(), u32(size >> 32).le_bytes(), u32.wrap(size).le_bytes()])
}
