// Reads each piece of a volume's bookkeeping, and refuses one that's wrong in itself.
part of volume

// The reserved inode that owns the spare descriptor blocks, and the slot with its own one block.
const resize_inode = 7
const resize_slot = 13

// Makes sure that each block is on the volume, and is used for only one thing, and has the right
// checksum.
type Reader { view: View, superblock: Superblock, geometry: Geometry, seed: Sum?, used: BitSet }

fn Reader.take_blocks(edit self, first: Size, count: Size) {
  if first < @geometry.first_block() or first + count > @geometry.block_count {
    fail Fault.damaged("block {first} is out of range")
  }

  is_new = if count == 1 {
    @used.add(first)
  } else {
    @used.add_range(first, first + count) == count
  }

  if not is_new { fail Fault.damaged("block {first} is used twice") }
}

fn Reader.load(self, first: Block, count: Size) -> List<u8> {
  @view.read(first * @geometry.block_size, count * @geometry.block_size)
}

fn Reader.load_bitmap(self, block: Block, count: Size, sum: BitmapSum) -> List<u8> {
  bitmap = @load(block, 1)
  if @seed is some(seed) and not sum.matches(bitmap, count, seed) {
    fail Fault.wrong_checksum("the bitmap in block {block}")
  }

  bitmap
}

fn Reader.inode(self, number: InodeNumber, raw: [u8]) -> Inode {
  var found = Inode(raw)
  if @seed is some(seed) and not found.is_sealed(number, seed) {
    fail Fault.wrong_checksum("inode {number}")
  }

  if not @superblock.has(:huge_file) { found.clear_huge_fields() }
  found
}

fn Reader.read_groups(edit self) -> List<Descriptor> {
  geometry = @geometry
  for index in 0..geometry.group_count() {
    if @superblock.is_in_group(index) {
      @take_blocks(geometry.group_start(index), @superblock.header_blocks())
    }
  }

  stored = @load(geometry.first_block() + 1, geometry.descriptor_blocks())
  size = geometry.descriptor_size
  var descriptors = List<Descriptor>()
  for index, raw in stored[..geometry.group_count() * size].chunks(size) {
    found = group.parse(raw, index, @superblock)
    @take_blocks(found.place.block_bitmap, 1)
    @take_blocks(found.place.inode_bitmap, 1)
    @take_blocks(found.place.inode_table, geometry.table_blocks())
    descriptors.push(found)
  }

  descriptors
}

fn Reader.read_map(edit self, number: InodeNumber, found: Inode) -> BlockMap {
  block_size = @geometry.block_size
  may_have_extents = @superblock.has(:extent) and found.has_block_map()
  if found.has_inline_data() or (found.has_extents() and not may_have_extents) {
    fail Fault.damaged("inode {number} isn't in its volume's layout")
  }

  var map = BlockMap {}, max_size = block_map.max_file_size(block_size)
  if found.has_extents() {
    map = @read_extents(number, found)
    max_size = extents.max_file_size(block_size)
  } else if found.has_block_map() {
    map = block_map.read(found.slots(), block_size, (block, has_pointers) => {
      @take_blocks(block, 1)
      if has_pointers { @load(block, 1) } else { [] }
    })
  }

  if found.kind() == :symlink { max_size = block_size }
  if not found.is_charged_for(map.content_count() + map.pointer_blocks.size, block_size)
      or found.size() > max_size {
    fail Fault.damaged("inode {number} has the wrong size")
  }

  map
}

fn Reader.read_extents(edit self, number: InodeNumber, found: Inode) -> BlockMap {
  claim if succeeds { found_no_wrong_checksum() }

  map = extents.read(found.slot_bytes(), block => {
    @take_blocks(block, 1)
    node = @load(block, 1)
    if @seed is some(seed) and not extents.is_sealed(node, found.seed(number, seed)) {
      fail Fault.wrong_checksum("a block of inode {number}'s extents")
    }

    node
  }) else fail Fault.damaged("the extents of inode {number} can't be read")

  for run in map.runs { @take_blocks(run.start, run.count) }
  map
}

fn read_folder(reader: Reader, number: InodeNumber, file: File) -> Folder? {
  claim if succeeds { found_no_wrong_checksum() }

  var blocks = List<u8>()
  for run in file.map.runs { blocks.append(reader.load(run.start, run.count)) }
  if file.inode.size() != blocks.size or file.map.has_holes() { return none }
  if reader.seed is some(seed) {
    inode_seed = file.inode.seed(number, seed)
    for block in blocks.chunks(reader.geometry.block_size) {
      if not folder.is_sealed(block, inode_seed) {
        fail Fault.wrong_checksum("the folder with inode {number}")
      }
    }
  }

  folder.parse(number, blocks, reader.geometry.block_size)
}

fn read_reserved(edit reader: Reader, number: InodeNumber, reserved: Inode) {
  for slot, block in reserved.slots() {
    if block == 0 { continue }

    // This is how a joined volume keeps its second device's old superblock in use.
    is_placeholder = number == superblock.boot_loader_inode
      and reserved.is_placeholder(block, reader.geometry.block_size)
    if not is_placeholder and (number != resize_inode or slot != resize_slot) {
      fail Fault.unsupported("bad blocks, or other blocks in reserved inode {number}")
    }

    reader.take_blocks(block, 1)
  }
}

fn read_journal(edit reader: Reader, take found: Inode) -> VolumeJournal {
  block_size = reader.geometry.block_size
  map = reader.read_map(superblock.journal_inode, found)
  if not is_plain_and_full(found, map, block_size) {
    fail Fault.damaged("its journal can't be read")
  }

  header = reader.view.read(map.runs[0].start * block_size, volume_journal.header_size)
  VolumeJournal(found, map, header, block_size)
}

fn read_orphans(edit reader: Reader, number: InodeNumber, found: Inode) {
  map = reader.read_map(number, found)
  if not is_plain_and_full(found, map, reader.geometry.block_size) {
    fail Fault.damaged("its orphan file can't be read")
  }

  inode_seed = reader.seed.map(seed => found.seed(number, seed))
  for run in map.runs {
    for block in run.start..run.start + run.count {
      orphans.check_empty(reader.load(block, 1), block, inode_seed)
    }
  }
}

// A file that holds bookkeeping is like this. It may have blocks past its end, as any file may.
fn is_plain_and_full(found: Inode, map: BlockMap, block_size: BlockSize) -> Bool {
  found.kind() == :file
    and inode.is_in_use(found.raw)
    and found.attribute_block() is none
    and not map.has_holes()
    and 0 < found.size() <= map.end() * block_size
}
