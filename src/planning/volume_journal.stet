// Gives the joined volume an ext3 or ext4 journal, if either of the two had one.
part of planning

// Keeps the first volume's journal, or else the second's.
fn Planner.keep_volume_journal(edit self) {
  if @job.first.journal is some(ours) {
    for block in content_blocks(ours.map, 0) {
      if block >= @descriptors_end { @off_limits.add(block) }
    }

    @inodes[journal_inode] = ours.inode
    if not ours.map.has_block_below(@descriptors_end) {
      @keep_map(journal_inode, ours.inode, ours.map)
    }
  } else if @job.second.journal is some(theirs) {
    for block in content_blocks(theirs.map, @offset) { @off_limits.add(block) }
    @inodes[journal_inode] = @with_shifted_map(journal_inode, theirs.inode, theirs.map, @offset)
  }
}

// Replaces those blocks of the first volume's journal that are where the descriptors grow.
fn Planner.move_volume_journal(edit self, edit space: Space) {
  ours = @job.first.journal else return
  if not ours.map.has_block_below(@descriptors_end) { return }

  var map = BlockMap {}
  for position, old_block in content_blocks(ours.map, 0) {
    if old_block >= @descriptors_end {
      map.add(position, old_block)
      continue
    }

    block = space.take_block(none) else fail Misfit.no_room
    map.add(position, block)
    @write(block, if position == 0 { ours.header[..] } else { [] })
  }

  @inodes[journal_inode] = @with_new_map(journal_inode, ours.inode, map, edit space)
}
