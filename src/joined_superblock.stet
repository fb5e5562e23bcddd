// Makes the joined volume's superblock from the two old ones.
import ./ext/checksum { Sum }
import ./ext/superblock {
  Feature, Geometry, Superblock, backup_groups_at, block_count_at, descriptor_size_at,
  free_blocks_at, free_inodes_at, inode_count_at, inode_size_at, inodes_per_group_at,
  log_flex_size_at, orphan_inode_at, overhead_at, reserved_blocks_at, spare_descriptor_blocks_at,
}
import ./seams { Seam }

const usual_log_flex_size = 4

pub data Free { blocks: Size, inodes: Size }

pub fn has(first: Superblock, second: Superblock, feature: Feature) -> Bool {
  match feature {
    :flex_bg | :sparse_super2 => true
    :resize_inode => false    // Its spare blocks are where the descriptors grow.
    :wide_addresses => false  // Short descriptors can address every block, and grow half as far.
    :metadata_csum_seed => first.has(feature) and first.has(:metadata_csum)
    :orphan_file => false  // It's empty, and Linux can do without one.
    :uninit_bg => false    // Every group is written out.
    else => first.has(feature) or second.has(feature)
  }
}

// If the first has checksums, its seed is kept, so those of its blocks that stay are still right.
pub fn seed(first: Superblock, second: Superblock) -> Sum? {
  if not has(first, second, :metadata_csum) { return none }
  first.seed() else Sum {}.add(first.id())
}

// Its label, its id and its settings are the first's.
pub fn build(
  first: Superblock,
  second: Superblock,
  geometry: Geometry,
  backup_group: Size?,
  free: Free,
  seam: Seam,
  journal_copy: List<u8>?,
) -> List<u8> {
  var raw = copy first.raw
  reserved = Int(raw.load_le32(reserved_blocks_at)) + second.raw.load_le32(reserved_blocks_at)
  for (at, value) in [
    (inode_count_at, geometry.inode_count()),
    (block_count_at, geometry.block_count),
    (reserved_blocks_at, reserved),
    (free_blocks_at, free.blocks),
    (free_inodes_at, free.inodes),
    (inodes_per_group_at, geometry.inodes_per_group),
    (orphan_inode_at, 0),
    (overhead_at, 0),  // Linux works it out again.
    (backup_groups_at, backup_group else 0),
    (backup_groups_at + 4, 0),
  ] {
    raw.store_le32(at, u32(value))
  }

  raw.store_le16(inode_size_at, u16(geometry.inode_size))
  raw.store_le16(spare_descriptor_blocks_at, 0)
  raw.store_le16(descriptor_size_at, 0)
  raw[log_flex_size_at] = usual_log_flex_size
  superblock.set_journal(edit raw, journal_copy)
  seams.write(edit raw, seam)
  for feature in Feature.all {
    superblock.set_feature(edit raw, feature, has(first, second, feature))
  }

  superblock.seal(edit raw)
  raw
}
