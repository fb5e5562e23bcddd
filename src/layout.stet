// Decides where the joined volume's groups keep their bookkeeping.
//
// The second volume's groups seldom line up with the joined one's, so plain ext2 would want inode
// tables and backup superblocks where files are. Two features avoid that: flex_bg lets a group's
// table and bitmaps be anywhere, and sparse_super2 lets the superblock say where its backups are.
import bitset { BitSet }
import ./ext/group { Group }
import ./ext/superblock { Block, Geometry, GroupSize, max_count, short_descriptor_size }
import ./space { Space }

// There's room for the descriptors of a volume that's grown to this many times its size.
const foreseen_growth = 32

pub type Misfit =
  | block_sizes_differ(Size, Size)
  | partial_block
  | too_many_blocks
  | too_many_subfolders
  | no_room_for_descriptors
  | no_room

Misfit is Shown {
  fn text(self) -> Text {
    match self {
      :block_sizes_differ(first, second) =>
        "one volume's blocks have {first} bytes, and the other's have {second}"
      :partial_block => "the first device doesn't end at the end of a block"
      :too_many_blocks => "together the volumes have more blocks than 32 bits can count"
      :too_many_subfolders =>
        "a merged folder would hold more folders than can be counted without dir_nlink"
      :no_room_for_descriptors =>
        "the group descriptors would grow into a file (try putting the larger volume first)"
      :no_room => "there's no room for the joined volume's bookkeeping"
    }
  }
}

// Returns the first volume's shape, grown to take in the second, which starts at block `offset`.
pub fn extended(first: Geometry, second: Geometry, offset: Block) -> Geometry {
  block_count = Block.of(offset + second.block_count) else fail Misfit.too_many_blocks
  inode_size = max(first.inode_size, second.inode_size)
  Geometry { ..first, block_count, inode_size, descriptor_size: short_descriptor_size }
}

// Returns the shapes to try for the joined volume, best first. They differ in how many inodes they
// have, and all have at least `inodes_needed`.
pub fn shapes(
  first: Geometry,
  second: Geometry,
  offset: Block,
  inodes_needed: Int,
) -> List<Geometry> {
  base = extended(first, second, offset)
  groups = base.group_count()
  step = max(8, base.block_size / base.inode_size)  // Whole bytes of bitmap, and blocks of table
  most = min(8 * base.block_size, max_count / groups) / step * step
  fewest = inodes_needed.ceil_div(groups).round_up(step)
  if fewest > most { fail Misfit.no_room }

  // The larger volume's number lets its tables stay where they are, which is worth a few inodes.
  as_before = (first.inode_count() + second.inode_count()).ceil_div(groups)
  larger = if first.block_count >= second.block_count { first } else { second }
  best = if larger.inodes_per_group * 10 >= as_before * 9 {
    larger.inodes_per_group
  } else {
    as_before
  }

  // This many fit in any old table, even if that had smaller inodes.
  room = min(first.table_blocks(), second.table_blocks()) * base.block_size
  in_place = room / base.inode_size / step * step

  var counts = [best, min(first.inodes_per_group, second.inodes_per_group), in_place, fewest].map(
    count => count.round_up(step).clamp(fewest, most)
  )
  counts.dedup()
  counts.map(count => Geometry { ..base, inodes_per_group: GroupSize(count) })
}

pub data Layout { geometry: Geometry, groups: List<Group>, backup_group: Size? }

// Returns the groups that start with a superblock and the descriptors.
pub fn Layout.header_groups(self) -> List<Size> {
  if @backup_group is some(index) { [0, index] } else { [0] }
}

// Returns how many blocks a superblock and the descriptors may come to need if the volume is grown.
// `first_header` is how many the first volume had set aside for them.
pub fn room_to_grow(geometry: Geometry, first_header: Size) -> Size {
  groups = foreseen_growth * geometry.group_count()
  max(first_header, 1 + (groups * geometry.descriptor_size).ceil_div(geometry.block_size))
}

pub type Fit =
  // No inode table is put in this many blocks from the start of either superblock. If the
  // descriptors grow into one, resize2fs 1.47.0 moves it without clearing its new place.
  | roomy(header_room: Size)
  // Blocks are scarce, so the tables may go anywhere, and they choose before the backup does.
  | tight

// `old_groups` are those of both volumes, at their new addresses. Their places are tried first.
pub fn lay_out(geometry: Geometry, old_groups: [Group], fit: Fit, edit space: Space) -> Layout {
  if not take_header(geometry, 0, edit space) { fail Misfit.no_room_for_descriptors }

  (tables, backup_group) = match fit {
    :roomy(header_room) => {
      backup = take_backup(geometry, edit space)
      var avoided = BitSet.new()
      for index in [0, backup else 0] {
        start = geometry.group_start(index)
        _ = avoided.add_range(start, start + header_room)
      }

      (take_tables(geometry, old_groups, avoided, edit space), backup)
    }
    :tight => {
      placed = take_tables(geometry, old_groups, BitSet.new(), edit space)
      (placed, take_backup(geometry, edit space))
    }
  }

  var groups = List<Group>()
  for index, inode_table in tables {
    old_group = old_groups.get(index)
    block_bitmap = space.take_block(old_group?.block_bitmap) else fail Misfit.no_room
    inode_bitmap = space.take_block(old_group?.inode_bitmap) else fail Misfit.no_room
    groups.push(Group { block_bitmap, inode_bitmap, inode_table })
  }

  Layout { geometry, groups, backup_group }
}

// Returns where each group's inode table starts.
fn take_tables(
  geometry: Geometry,
  old_groups: [Group],
  avoided: BitSet,
  edit space: Space,
) -> List<Block> {
  // Every table that can stay is settled first, so that no other takes its place.
  var staying = List<Block?>()
  for index in 0..geometry.group_count() {
    start = old_groups.get(index)?.inode_table
    stays = start is some(block)
      and avoided.count_in(block, block + geometry.table_blocks()) == 0
      and space.take_exactly(block, geometry.table_blocks())
    staying.push(if stays { start } else { none })
  }

  staying.map(
    start => start else space.take_run(geometry.table_blocks(), avoided) else fail Misfit.no_room
  )
}

// Takes the start of a group for a superblock and the descriptors.
fn take_header(geometry: Geometry, index: Size, edit space: Space) -> Bool {
  size = 1 + geometry.descriptor_blocks()
  size <= geometry.blocks_in_group(index) and space.take_exactly(geometry.group_start(index), size)
}

// The backup goes in the first group with room at its start. There could be a second, but when
// resize2fs 1.47.0 grows a volume it moves that one, and frees the wrong blocks.
fn take_backup(geometry: Geometry, edit space: Space) -> Size? {
  for index in 1..geometry.group_count() {
    if take_header(geometry, index, edit space) { return index }
  }

  none
}
