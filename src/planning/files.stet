// Carries both volumes' files and folders into the joined one.
//
// The first volume's files are left exactly as they are. The second's keep their data blocks, and
// get new inodes and pointer blocks. A folder is written out afresh if any of its entries changed,
// or if it's where the group descriptors grow. If only the second has checksums, the first's
// bookkeeping is written again too, to gain them.
part of planning

fn Planner.keep_first(edit self) {
  first = @job.first
  gains_checksums = @first_gains_checksums()
  for block, bytes in first.attribute_blocks {
    @off_limits.add(block)
    if gains_checksums { @write_attributes(block, bytes) }
  }

  for number, file in first.files {
    if file.kind == :folder
        and (gains_checksums
          or @joined.tree[number] != first.tree[number]
          or file.map.has_block_below(@descriptors_end)) {
      @inodes[number] = file.inode
      @folders[number] = content_blocks(file.map, 0)
      continue
    }

    @keep_map(number, file.inode, file.map)
    if file.kind == :folder {
      for block in content_blocks(file.map, 0) { @off_limits.add(block) }
    }
  }
}

// Gives each of the second volume's files its new number, its new owner and its new addresses.
fn Planner.carry_second(edit self) {
  Job { first, second, owners, duplicates, .. } = @job
  var sharers = Map<Block, Int>()
  for old_number, file in second.files {
    number = @joined.numbers.get(old_number) else {
      for run in block_map.shifted(file.map.runs, @offset) {
        _ = @freed_afterward.add_range(run.start, run.start + run.count)
      }

      continue
    }

    if first.files.has(number) { continue }  // It's a merged folder.

    var carried = copy file.inode
    if duplicates.lost_names.get(old_number) is some(lost) {
      carried.set_links(carried.links() - u16(lost))
    }

    carried.set_owner(owners.translate_owner(carried.owner()))
    attributes.translate_inode(edit carried, id => owners.translate(id))
    if carried.attribute_block() is some(block) {
      sharers.increment(block)
      carried.set_attribute_block(block + @offset)
    }

    if file.kind == :folder {
      @folders[number] = content_blocks(file.map, @offset)
    } else if carried.has_block_map() {
      carried = @with_shifted_map(number, carried, file.map, @offset)
    }

    @inodes[number] = carried
  }

  for block, count in sharers {
    var bytes = copy second.attribute_blocks[block]
    attributes.translate_block(edit bytes, id => owners.translate(id))
    attributes.set_references(edit bytes, u32(count))
    @write_attributes(block + @offset, bytes)
    @off_limits.add(block + @offset)
  }
}

// The second's superblock stays in use, since its marker shows that the device belongs.
fn Planner.keep_marker(edit self) {
  @inodes[marker.owner_inode] = inode.placeholder(@second_superblock(), @block_size)
  @off_limits.add(@second_superblock())
}

fn Planner.kind_of(self, number: InodeNumber) -> Kind {
  @inode(number)?.kind() else panic("every entry leads to an inode that has been read")
}

fn Planner.write_folders(edit self, edit space: Space) {
  for number, old_blocks in replace(edit @folders, Map()) {
    listing = @joined.tree[number]
    var map = BlockMap {}
    seed = @seed.map(volume_seed => @inodes[number].seed(number, volume_seed))
    for position, bytes in folder.encode(
      number,
      listing,
      @block_size,
      inner => @kind_of(inner),
      seed,
    ) {
      block = space.take_block(old_blocks.get(position)) else fail Misfit.no_room
      map.add(position, block)
      if seed is none { @write(block, bytes) } else { @write_with_tail(block, bytes) }
    }

    links = 2 + listing.entries.count((_, inner) => @joined.tree.has(inner))
    if links > max_links and not @has(:dir_nlink) { fail Misfit.too_many_subfolders }

    var changed = copy @inodes[number]
    changed.set_links(u16(if links > max_links { uncounted_links } else { links }))
    changed.set_size(u64(map.end() * @block_size))
    changed.drop_index()
    @inodes[number] = @with_new_map(number, changed, map, edit space)
  }
}
