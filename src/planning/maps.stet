// Keeps, shifts or replaces the map of an inode's blocks.
part of planning

fn content_blocks(map: BlockMap, offset: Block) -> List<Block> {
  map.runs.flat_map(run => List.filled_by(run.count, i => Block(offset + run.start + i)))
}

// Keeps the pointer blocks of one of the first's inodes. Only extents have checksums to gain.
fn Planner.keep_map(edit self, number: InodeNumber, owner: Inode, map: BlockMap) {
  if owner.has_extents() and @first_gains_checksums() {
    @inodes[number] = @with_shifted_map(number, owner, map, 0)
  } else {
    for block in map.pointer_blocks { @off_limits.add(block) }
  }
}

fn Planner.with_new_map(
  edit self,
  number: InodeNumber,
  take owner: Inode,
  map: BlockMap,
  edit space: Space,
) -> Inode {
  encoded = @encode_map(owner, map.runs, () => space.take_block(none) else fail Misfit.no_room)
  @attach(number, edit owner, encoded, map.content_count())
  owner
}

// The pointer blocks are rewritten where they are. Any that aren't needed are freed.
fn Planner.with_shifted_map(
  edit self,
  number: InodeNumber,
  take owner: Inode,
  map: BlockMap,
  offset: Block,
) -> Inode {
  var reused = 0
  encoded = @encode_map(owner, block_map.shifted(map.runs, offset), () => {
    reused += 1
    map.pointer_blocks[reused - 1] + offset
  })

  for (block, _) in encoded.pointer_blocks { @off_limits.add(block) }
  @attach(number, edit owner, encoded, map.content_count())
  owner
}

// A file keeps the kind of map that it had.
fn Planner.encode_map<E>(
  self,
  owner: Inode,
  runs: [Run],
  allocate: fn() -> Block fails E,
) -> block_map.Encoded {
  if owner.has_extents() {
    extents.encode(runs, @block_size, allocate)
  } else {
    block_map.encode(runs, @block_size, allocate)
  }
}

fn Planner.attach(
  edit self,
  number: InodeNumber,
  edit owner: Inode,
  take map: block_map.Encoded,
  content_count: Size,
) {
  owner.set_slots(map.slots)
  owner.charge_for(content_count + map.pointer_blocks.size, @block_size)
  for (block, bytes) in take map.pointer_blocks {
    if owner.has_extents() and @seed is some(seed) {
      @write_with_tail(block, extents.sealed(bytes, @block_size, owner.seed(number, seed)))
    } else {
      @blocks[block] = bytes
    }
  }
}
