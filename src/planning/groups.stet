// Writes out each group's inode table, bitmaps and descriptor, and the superblocks.
part of planning

// Returns the groups of both volumes, at their new addresses.
fn Planner.old_groups(self) -> List<Group> {
  @job.first.groups + @job.second.groups.map(old_group => Group {
    block_bitmap: old_group.block_bitmap + @offset,
    inode_bitmap: old_group.inode_bitmap + @offset,
    inode_table: old_group.inode_table + @offset,
  })
}

fn Planner.used_inodes(self) -> BitSet {
  var used = BitSet.new()
  _ = used.add_range(1, first_ordinary_inode)
  for number, _ in @job.first.files { used.add(number) }
  for number, _ in @inodes { used.add(number) }
  used
}

// Clears what would let an old volume be used again, unless new bookkeeping has taken its place.
fn Planner.erase_old_volumes(edit self, used: BitSet) {
  // Without its descriptors, no later merge can take the second for a volume that's still whole.
  descriptors = @second_superblock() + 1
  if not used.has(descriptors) { @write(descriptors, []) }

  // A repair tool that found a backup superblock would try to bring its volume back.
  for (old_volume, offset) in [(@job.volume(:first), 0), (@job.volume(:second), @offset)] {
    geometry = old_volume.geometry()
    for index in 1..geometry.group_count() {
      block = offset + geometry.group_start(index)
      if old_volume.superblock.is_in_group(index) and not used.has(block) { @write(block, []) }
    }
  }
}

// Most of a table is usually on the device already, so only the blocks that differ are written.
fn Planner.write_tables(edit self, found: Layout, devices: Devices) {
  Geometry { inodes_per_group, inode_size, .. } = found.geometry
  per_block = @block_size / inode_size
  used = @used_inodes()
  var stored = List.filled(found.geometry.table_blocks() * @block_size, u8(0))
  var wanted = List.filled(@block_size, u8(0))
  for index, place in found.groups {
    devices.read_into(place.inode_table * @block_size, edit stored)
    for i in 0..found.geometry.table_blocks() {
      first_inode = index * inodes_per_group + i * per_block + 1
      wanted.fill(0)
      used.each_in(first_inode, first_inode + per_block, number => {
        raw = @inode(number)?.raw else return  // The other reserved inodes are left empty.
        at = (number - first_inode) * inode_size
        wanted[at..at + raw.size].copy_from(raw)
        if @seed is some(seed) { inode.seal(edit wanted[at..at + inode_size], number, seed) }
      })

      if wanted != stored[i * @block_size..(i + 1) * @block_size] {
        @write(place.inode_table + i, wanted)
      }
    }
  }
}

// Writes the bitmaps, the descriptors and the backups, and returns the superblock.
fn Planner.write_groups(edit self, found: Layout, used: BitSet) -> List<u8> {
  geometry = found.geometry
  per_group = geometry.inodes_per_group
  used_inodes = @used_inodes()
  folders = BitSet.of(@joined.tree.keys().map(number => Size(number)))
  var descriptors = List<u8>(), free = Free { blocks: 0, inodes: 0 }
  for index, place in found.groups {
    start = geometry.group_start(index)
    size = geometry.blocks_in_group(index)
    first_inode = index * per_group + 1
    block_bitmap = group.bitmap(used, start, size, @block_size)
    inode_bitmap = group.bitmap(used_inodes, first_inode, per_group, @block_size)
    @write(place.block_bitmap, block_bitmap)
    @write(place.inode_bitmap, inode_bitmap)

    usage = Usage {
      free_blocks: size - used.count_in(start, start + size),
      free_inodes: per_group - used_inodes.count_in(first_inode, first_inode + per_group),
      folders: folders.count_in(first_inode, first_inode + per_group),
    }

    place.add_descriptor(usage, edit descriptors)
    if @seed is some(seed) {
      at = index * geometry.descriptor_size
      group.seal(edit descriptors[at..], index, block_bitmap, inode_bitmap, geometry, seed)
    }

    free.blocks += usage.free_blocks
    free.inodes += usage.free_inodes
  }

  seam = Seam {
    second_start: @offset * @block_size,
    merge_id: seams.merge_id(@job.first, @job.second, @blocks),
  }

  primary = joined_superblock.build(
    @job.first.superblock,
    @job.second.superblock,
    geometry,
    found.backup_group,
    free,
    seam,
    @inodes.get(journal_inode).map(volume_journal.spare_copy),
  )
  for index in found.header_groups() {
    start = geometry.group_start(index)
    if index > 0 { @write(start, superblock.backup(primary, index)) }
    for i, bytes in descriptors.chunks(@block_size) { @write(start + 1 + i, bytes) }
  }

  primary
}
