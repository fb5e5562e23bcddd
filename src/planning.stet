// Works out every block that a merge has to write. It reads the devices, and changes nothing.
//
// The first volume's files are left exactly as they are. The second's keep their data blocks, and
// get new inodes and pointer blocks. A folder is written out afresh if any of its entries changed,
// or if it's where the group descriptors grow. If only the second has checksums, the first's
// bookkeeping is written again too, to gain them.
import bitset { BitSet }
import ./devices { Devices }
import ./ext/attributes
import ./ext/block_map { BlockMap, Run }
import ./ext/checksum { Sum }
import ./ext/extents
import ./ext/folder
import ./ext/group { Group, Usage }
import ./ext/inode { Inode, Kind, max_links, uncounted_links }
import ./ext/superblock {
  Block, BlockSize, Feature, Geometry, InodeNumber, first_ordinary_inode, journal_inode,
}
import ./ext/volume { File, Volume }
import ./ext/volume_journal
import ./joined_superblock { Free }
import ./joining { Job, Joined }
import ./merge_journal { TooFewFreeBlocks }
import ./layout { Fit, Layout, Misfit }
import ./marker
import ./patch { Patch, Tail, tail_size, without_trailing_zeros }
import ./seams { Seam }
import ./space { Space, joined_blocks }

type Planner {
  job: read Job,
  joined: read Joined,
  offset: Block,
  block_size: BlockSize,
  descriptors_end: Size,
  seed: Sum?,
  blocks: Map<Block, List<u8>> = Map(),
  tails: Map<Block, Tail> = Map(),

  // No new bookkeeping may go in these. They're all of the old data blocks, and the old bookkeeping
  // that stays where it is.
  off_limits: BitSet,

  // The data blocks of dropped duplicates. They're off limits too, and only free once the merge is
  // done.
  freed_afterward: BitSet = BitSet.new(),

  // The inodes that differ from the first volume's, by their new numbers.
  inodes: Map<InodeNumber, Inode> = Map(),

  // The folders to write out, and the blocks that each had.
  folders: Map<InodeNumber, List<Block>> = Map(),
}

// Returns the address that the second volume's block 0 gets.
pub fn offset_of_second(job: Job, devices: Devices) -> Block {
  claim if succeeds {
    job.second.geometry().block_size == job.first.geometry().block_size
      and result * job.first.geometry().block_size == devices.first_size()
  }

  block_size = job.first.geometry().block_size
  if job.second.geometry().block_size != block_size {
    fail Misfit.block_sizes_differ(block_size, job.second.geometry().block_size)
  }

  if devices.start_of(1) % block_size != 0 { fail Misfit.partial_block }
  offset = devices.start_of(1) / block_size
  _ = Block.of(offset + job.second.geometry().block_count) else fail Misfit.too_many_blocks
  offset
}

// If the best layout would leave no room for the folders or the merge's journal, it gives up the
// room for the descriptors to grow, and then leaves fewer inodes.
pub fn plan(job: Job, joined: Joined, devices: Devices) -> Patch {
  claim if succeeds { result.block_size == job.first.geometry().block_size }

  offset = offset_of_second(job, devices)
  var shortages = List<TooFewFreeBlocks>()
  for geometry in layout.shapes(
    job.first.geometry(),
    job.second.geometry(),
    offset,
    last_inode(job, joined),
  ) {
    header_room = layout.room_to_grow(geometry, job.first.superblock.header_blocks())
    for fit in [Fit.roomy(header_room), :tight] {
      return plan_shape(job, joined, devices, offset, geometry, fit) catch failure {
        match failure {
          TooFewFreeBlocks(shortage) => shortages.push(shortage)
          Misfit(:no_room) => {}
          else => fail failure
        }

        continue
      }
    }
  }

  least = shortages.min_by(shortage => shortage.needed - shortage.found) else fail Misfit.no_room
  fail least
}

fn last_inode(job: Job, joined: Joined) -> InodeNumber {
  var last: InodeNumber = first_ordinary_inode - 1
  for number, _ in job.first.files { last = max(last, number) }
  for _, number in joined.numbers { last = max(last, number) }
  last
}

fn plan_shape(
  job: Job,
  joined: Joined,
  devices: Devices,
  offset: Block,
  geometry: Geometry,
  fit: Fit,
) -> Patch {
  claim if succeeds { result.block_size == job.first.geometry().block_size }

  var planner = Planner {
    job,
    joined,
    offset,
    block_size: job.first.geometry().block_size,
    descriptors_end: geometry.first_block() + 1 + geometry.descriptor_blocks(),
    seed: joined_superblock.seed(job.first.superblock, job.second.superblock),
    off_limits: joined_blocks(job.first.data_blocks, job.second.data_blocks, offset),
  }

  planner.keep_first()
  planner.carry_second()
  planner.keep_marker()
  planner.keep_volume_journal()
  used_before = joined_blocks(job.first.used_blocks, job.second.used_blocks, offset)
  var space = Space(geometry.first_block(), geometry.block_count, planner.off_limits, used_before)
  found = layout.lay_out(geometry, planner.old_groups(), fit, edit space)
  planner.write_folders(edit space)
  planner.move_volume_journal(edit space)
  planner.erase_old_volumes(space.taken)
  planner.write_tables(found, devices)
  var used_after = copy space.taken
  used_after.remove_all(planner.freed_afterward)
  primary = planner.write_groups(found, used_after)
  planned = Patch {
    block_size: planner.block_size,
    superblock: primary,
    blocks: take planner.blocks,
    tails: take planner.tails,
  }

  merge_journal.check_room(planned, space.spare_count())
  planned
}

fn Planner.has(self, feature: Feature) -> Bool {
  joined_superblock.has(@job.first.superblock, @job.second.superblock, feature)
}

fn Planner.second_superblock(self) -> Block { @offset + @job.second.geometry().first_block() }

fn Planner.write(edit self, block: Block, bytes: [u8]) {
  @blocks[block] = without_trailing_zeros(bytes)
}

// Writes a whole block that ends with a checksum.
fn Planner.write_with_tail(edit self, block: Block, bytes: [u8]) {
  var tail: Tail = [0; tail_size]
  tail.copy_from(bytes[@block_size - tail_size..])
  @tails[block] = tail
  @write(block, bytes[..@block_size - tail_size])
}

fn Planner.write_attributes(edit self, block: Block, take bytes: List<u8>) {
  if @seed is some(seed) { attributes.seal(edit bytes, block, seed) }
  @write(block, bytes)
}

fn Planner.first_gains_checksums(self) -> Bool {
  @seed is not none and not @job.first.superblock.has(:metadata_csum)
}

fn content_blocks(map: BlockMap, offset: Block) -> List<Block> {
  map.runs.flat_map(run => List.filled_by(run.count, i => Block(offset + run.start + i)))
}

fn Planner.keep_first(edit self) {
  first = @job.first
  gains_checksums = @first_gains_checksums()
  for block, bytes in first.attribute_blocks {
    @off_limits.add(block)
    if gains_checksums { @write_attributes(block, bytes) }
  }

  for number, file in first.files {
    if file.kind == :folder
        and (gains_checksums
          or @joined.tree[number] != first.tree[number]
          or file.map.has_block_below(@descriptors_end)) {
      @inodes[number] = file.inode
      @folders[number] = content_blocks(file.map, 0)
      continue
    }

    @keep_map(number, file.inode, file.map)
    if file.kind == :folder {
      for block in content_blocks(file.map, 0) { @off_limits.add(block) }
    }
  }
}

// Keeps the pointer blocks of one of the first's inodes. Only extents have checksums to gain.
fn Planner.keep_map(edit self, number: InodeNumber, owner: Inode, map: BlockMap) {
  if owner.has_extents() and @first_gains_checksums() {
    @inodes[number] = @with_shifted_map(number, owner, map, 0)
  } else {
    for block in map.pointer_blocks { @off_limits.add(block) }
  }
}

// Gives each of the second volume's files its new number, its new owner and its new addresses.
fn Planner.carry_second(edit self) {
  Job { first, second, owners, duplicates, .. } = @job
  var sharers = Map<Block, Int>()
  for old_number, file in second.files {
    number = @joined.numbers.get(old_number) else {
      for run in block_map.shifted(file.map.runs, @offset) {
        _ = @freed_afterward.add_range(run.start, run.start + run.count)
      }

      continue
    }

    if first.files.has(number) { continue }  // It's a merged folder.

    var carried = copy file.inode
    if duplicates.lost_names.get(old_number) is some(lost) {
      carried.set_links(carried.links() - u16(lost))
    }

    carried.set_owner(owners.translate_owner(carried.owner()))
    attributes.translate_inode(edit carried, id => owners.translate(id))
    if carried.attribute_block() is some(block) {
      sharers.increment(block)
      carried.set_attribute_block(block + @offset)
    }

    if file.kind == :folder {
      @folders[number] = content_blocks(file.map, @offset)
    } else if carried.has_block_map() {
      carried = @with_shifted_map(number, carried, file.map, @offset)
    }

    @inodes[number] = carried
  }

  for block, count in sharers {
    var bytes = copy second.attribute_blocks[block]
    attributes.translate_block(edit bytes, id => owners.translate(id))
    attributes.set_references(edit bytes, u32(count))
    @write_attributes(block + @offset, bytes)
    @off_limits.add(block + @offset)
  }
}

// The second's superblock stays in use, since its marker shows that the device belongs.
fn Planner.keep_marker(edit self) {
  @inodes[marker.owner_inode] = inode.placeholder(@second_superblock(), @block_size)
  @off_limits.add(@second_superblock())
}

// Keeps the first volume's journal, or else the second's.
fn Planner.keep_volume_journal(edit self) {
  if @job.first.journal is some(ours) {
    for block in content_blocks(ours.map, 0) {
      if block >= @descriptors_end { @off_limits.add(block) }
    }

    @inodes[journal_inode] = ours.inode
    if not ours.map.has_block_below(@descriptors_end) {
      @keep_map(journal_inode, ours.inode, ours.map)
    }
  } else if @job.second.journal is some(theirs) {
    for block in content_blocks(theirs.map, @offset) { @off_limits.add(block) }
    @inodes[journal_inode] = @with_shifted_map(journal_inode, theirs.inode, theirs.map, @offset)
  }
}

// Replaces those blocks of the first volume's journal that are where the descriptors grow.
fn Planner.move_volume_journal(edit self, edit space: Space) {
  ours = @job.first.journal else return
  if not ours.map.has_block_below(@descriptors_end) { return }

  var map = BlockMap {}
  for position, old_block in content_blocks(ours.map, 0) {
    if old_block >= @descriptors_end {
      map.add(position, old_block)
      continue
    }

    block = space.take_block(none) else fail Misfit.no_room
    map.add(position, block)
    @write(block, if position == 0 { ours.header[..] } else { [] })
  }

  @inodes[journal_inode] = @with_new_map(journal_inode, ours.inode, map, edit space)
}

fn Planner.with_new_map(
  edit self,
  number: InodeNumber,
  take owner: Inode,
  map: BlockMap,
  edit space: Space,
) -> Inode {
  encoded = @encode_map(owner, map.runs, () => space.take_block(none) else fail Misfit.no_room)
  @attach(number, edit owner, encoded, map.content_count())
  owner
}

// The pointer blocks are rewritten where they are. Any that aren't needed are freed.
fn Planner.with_shifted_map(
  edit self,
  number: InodeNumber,
  take owner: Inode,
  map: BlockMap,
  offset: Block,
) -> Inode {
  var reused = 0
  encoded = @encode_map(owner, block_map.shifted(map.runs, offset), () => {
    reused += 1
    map.pointer_blocks[reused - 1] + offset
  })

  for (block, _) in encoded.pointer_blocks { @off_limits.add(block) }
  @attach(number, edit owner, encoded, map.content_count())
  owner
}

// A file keeps the kind of map that it had.
fn Planner.encode_map<E>(
  self,
  owner: Inode,
  runs: [Run],
  allocate: fn() -> Block fails E,
) -> block_map.Encoded {
  if owner.has_extents() {
    extents.encode(runs, @block_size, allocate)
  } else {
    block_map.encode(runs, @block_size, allocate)
  }
}

fn Planner.attach(
  edit self,
  number: InodeNumber,
  edit owner: Inode,
  take map: block_map.Encoded,
  content_count: Size,
) {
  owner.set_slots(map.slots)
  owner.charge_for(content_count + map.pointer_blocks.size, @block_size)
  for (block, bytes) in take map.pointer_blocks {
    if owner.has_extents() and @seed is some(seed) {
      @write_with_tail(block, extents.sealed(bytes, @block_size, owner.seed(number, seed)))
    } else {
      @blocks[block] = bytes
    }
  }
}

// Returns the groups of both volumes, at their new addresses.
fn Planner.old_groups(self) -> List<Group> {
  @job.first.groups + @job.second.groups.map(old_group => Group {
    block_bitmap: old_group.block_bitmap + @offset,
    inode_bitmap: old_group.inode_bitmap + @offset,
    inode_table: old_group.inode_table + @offset,
  })
}

fn Planner.used_inodes(self) -> BitSet {
  var used = BitSet.new()
  _ = used.add_range(1, first_ordinary_inode)
  for number, _ in @job.first.files { used.add(number) }
  for number, _ in @inodes { used.add(number) }
  used
}

fn Planner.inode(self, number: InodeNumber) -> read Inode? {
  @inodes.get(number) else @job.first.files.get(number)?.inode
}

fn Planner.kind_of(self, number: InodeNumber) -> Kind {
  @inode(number)?.kind() else panic("every entry leads to an inode that has been read")
}

fn Planner.write_folders(edit self, edit space: Space) {
  for number, old_blocks in replace(edit @folders, Map()) {
    listing = @joined.tree[number]
    var map = BlockMap {}
    seed = @seed.map(volume_seed => @inodes[number].seed(number, volume_seed))
    for position, bytes in folder.encode(
      number,
      listing,
      @block_size,
      inner => @kind_of(inner),
      seed,
    ) {
      block = space.take_block(old_blocks.get(position)) else fail Misfit.no_room
      map.add(position, block)
      if seed is none { @write(block, bytes) } else { @write_with_tail(block, bytes) }
    }

    links = 2 + listing.entries.count((_, inner) => @joined.tree.has(inner))
    if links > max_links and not @has(:dir_nlink) { fail Misfit.too_many_subfolders }

    var changed = copy @inodes[number]
    changed.set_links(u16(if links > max_links { uncounted_links } else { links }))
    changed.set_size(u64(map.end() * @block_size))
    changed.drop_index()
    @inodes[number] = @with_new_map(number, changed, map, edit space)
  }
}

// Clears what would let an old volume be used again, unless new bookkeeping has taken its place.
fn Planner.erase_old_volumes(edit self, used: BitSet) {
  // Without its descriptors, no later merge can take the second for a volume that's still whole.
  descriptors = @second_superblock() + 1
  if not used.has(descriptors) { @write(descriptors, []) }

  // A repair tool that found a backup superblock would try to bring its volume back.
  for (old_volume, offset) in [(@job.volume(:first), 0), (@job.volume(:second), @offset)] {
    geometry = old_volume.geometry()
    for index in 1..geometry.group_count() {
      block = offset + geometry.group_start(index)
      if old_volume.superblock.is_in_group(index) and not used.has(block) { @write(block, []) }
    }
  }
}

// Most of a table is usually on the device already, so only the blocks that differ are written.
fn Planner.write_tables(edit self, found: Layout, devices: Devices) {
  Geometry { inodes_per_group, inode_size, .. } = found.geometry
  per_block = @block_size / inode_size
  used = @used_inodes()
  var stored = List.filled(found.geometry.table_blocks() * @block_size, u8(0))
  var wanted = List.filled(@block_size, u8(0))
  for index, place in found.groups {
    devices.read_into(place.inode_table * @block_size, edit stored)
    for i in 0..found.geometry.table_blocks() {
      first_inode = index * inodes_per_group + i * per_block + 1
      wanted.fill(0)
      used.each_in(first_inode, first_inode + per_block, number => {
        raw = @inode(number)?.raw else return  // The other reserved inodes are left empty.
        at = (number - first_inode) * inode_size
        wanted[at..at + raw.size].copy_from(raw)
        if @seed is some(seed) { inode.seal(edit wanted[at..at + inode_size], number, seed) }
      })

      if wanted != stored[i * @block_size..(i + 1) * @block_size] {
        @write(place.inode_table + i, wanted)
      }
    }
  }
}

// Writes the bitmaps, the descriptors and the backups, and returns the superblock.
fn Planner.write_groups(edit self, found: Layout, used: BitSet) -> List<u8> {
  geometry = found.geometry
  per_group = geometry.inodes_per_group
  used_inodes = @used_inodes()
  folders = BitSet.of(@joined.tree.keys().map(number => Size(number)))
  var descriptors = List<u8>(), free = Free { blocks: 0, inodes: 0 }
  for index, place in found.groups {
    start = geometry.group_start(index)
    size = geometry.blocks_in_group(index)
    first_inode = index * per_group + 1
    block_bitmap = group.bitmap(used, start, size, @block_size)
    inode_bitmap = group.bitmap(used_inodes, first_inode, per_group, @block_size)
    @write(place.block_bitmap, block_bitmap)
    @write(place.inode_bitmap, inode_bitmap)

    usage = Usage {
      free_blocks: size - used.count_in(start, start + size),
      free_inodes: per_group - used_inodes.count_in(first_inode, first_inode + per_group),
      folders: folders.count_in(first_inode, first_inode + per_group),
    }

    place.add_descriptor(usage, edit descriptors)
    if @seed is some(seed) {
      at = index * geometry.descriptor_size
      group.seal(edit descriptors[at..], index, block_bitmap, inode_bitmap, geometry, seed)
    }

    free.blocks += usage.free_blocks
    free.inodes += usage.free_inodes
  }

  seam = Seam {
    second_start: @offset * @block_size,
    merge_id: seams.merge_id(@job.first, @job.second, @blocks),
  }

  primary = joined_superblock.build(
    @job.first.superblock,
    @job.second.superblock,
    geometry,
    found.backup_group,
    free,
    seam,
    @inodes.get(journal_inode).map(volume_journal.spare_copy),
  )
  for index in found.header_groups() {
    start = geometry.group_start(index)
    if index > 0 { @write(start, superblock.backup(primary, index)) }
    for i, bytes in descriptors.chunks(@block_size) { @write(start + 1 + i, bytes) }
  }

  primary
}
