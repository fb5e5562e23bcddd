import bitset { BitSet }

fn geometry(block_count: Block, inodes_per_group: GroupSize) -> Geometry {
  Geometry {
    block_size: 1024,
    block_count,
    blocks_per_group: 64,
    inodes_per_group,
    inode_size: 128,
  }
}

fn inode_choices(first: Geometry, second: Geometry, needed: Int) -> List<Int> {
  shapes(first, second, first.block_count, needed).map(shape => shape.inodes_per_group)
}

test "the joined volume has about as many inodes as the two had, if there's room" {
  expect inode_choices(geometry(640, 32), geometry(64, 16), 20) == [32, 16, 8]
  expect inode_choices(geometry(32, 32), geometry(32, 32), 40) == [64, 40]
  expect inode_choices(geometry(32, 8192), geometry(32, 8192), 8193) fails Misfit.no_room
  expect inode_choices(geometry(1 << 31, 8), geometry(1 << 31, 8), 20) fails Misfit.too_many_blocks
}

fn lay_out_around(data: [Size], old_groups: [Group] = [], fit: Fit = :tight) -> Layout {
  var space = Space(1, 256, BitSet.of(data), BitSet.new())
  lay_out(geometry(256, 32), old_groups, fit, edit space)
}

test "a table stays where it was if it can, and the backup goes where there's no data" {
  stays = Group { block_bitmap: 3, inode_bitmap: 4, inode_table: 5 }
  moves = Group { block_bitmap: 40, inode_bitmap: 41, inode_table: 42 }
  layout = lay_out_around([45, 66], [moves, stays])
  expect layout.groups[..2] == [Group { ..moves, inode_table: 9 }, stays]
  expect layout.backup_group == 2
}

test "given room to grow, no table is close behind either superblock" (data: List<u8>) {
  old_groups =
    [3, 67, 131].map(at => Group { block_bitmap: at, inode_bitmap: at + 1, inode_table: at + 2 })

  taken = data.first_items(20).map(block => Size(block)).filter(block => block > 2)
  room = each(2, 5, 20)
  layout = lay_out_around(taken, old_groups, :roomy(room))
  for index in layout.header_groups() {
    start = 1 + 64 * index
    expect layout.groups.all(place => not start - 4 < place.inode_table < start + room)
  }

  if lay_out_around(taken, old_groups).backup_group is not none {
    expect layout.backup_group is not none
  }
}

test "the room to grow is for 32 times as many groups, or else what the first volume had" {
  expect room_to_grow(geometry(256, 32), 2) == 5 and room_to_grow(geometry(256, 32), 257) == 257
}

test "a layout is refused rather than put over a data block" {
  expect lay_out_around([2]) fails Misfit.no_room_for_descriptors
  expect lay_out_around(List.filled_by(63, i => 4 + 4 * i)) fails Misfit.no_room
}
