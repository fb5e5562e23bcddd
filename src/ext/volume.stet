// Reads all of a volume's bookkeeping, and none of its contents. It refuses a volume whose
// bookkeeping disagrees with itself, since a merge would then take some file's blocks for free.
import bitset { BitSet }
import ../devices { View }
import ./attributes { AccessList, Attributes, Other }
import ./block_map { BlockMap, Run }
import ./checksum { Sum }
import ./extents
import ./fault { Fault }
import ./folder { Folder, Tree }
import ./group { BitmapSum, Descriptor, Group }
import ./inode { Inode, Kind }
import ./orphans
import ./superblock {
  Block, BlockSize, Geometry, InodeNumber, Superblock, first_ordinary_inode, root,
}
import ./volume_journal { VolumeJournal }

// The reserved inode that owns the spare descriptor blocks, and the slot with its own one block.
const resize_inode = 7
const resize_slot = 13

// Anything that has an inode, including a folder.
pub data File { inode: Inode, kind: Kind, map: BlockMap }

pub type Volume {
  pub readonly superblock: Superblock,
  pub readonly groups: List<Group> = [],
  pub readonly files: Map<InodeNumber, File> = Map(),
  pub readonly tree: Tree = Map(),
  pub readonly attribute_blocks: Map<Block, List<u8>> = Map(),
  pub readonly journal: VolumeJournal? = none,
  pub readonly used_blocks: BitSet = BitSet.new(),

  // The blocks that hold the bytes of files and the targets of symbolic links, or are reserved for
  // them. Every other block that's in use is bookkeeping.
  pub readonly data_blocks: BitSet = BitSet.new(),
}
  // No block of any file is left out of the data blocks.
  claim every _, file in @files {
    file.kind == :folder or has_runs(@data_blocks, file.map.runs)
  }
  claim every number, _ in @tree { @files.has(number) }

spec fn has_runs(blocks: BitSet, runs: [Run]) -> Bool {
  every run in runs {
    every block in run.start..run.start + run.count { blocks.has(block) }
  }
}

// `byte` counts from the start of the volume.
pub spec fn Volume.has_data_at(self, byte: Int) -> Bool {
  byte >= 0 and @data_blocks.has(byte / @superblock.geometry.block_size)
}

// Whether `size` bytes at `at` miss all of its data, if it begins at byte `start` of the devices.
pub spec fn Volume.is_spared(self, start: Int, at: Int, size: Int) -> Bool {
  every byte in at..at + size { not @has_data_at(byte - start) }
}

// A journal's header says at byte 28 where its changes start, or has 0 if there are none.
pub spec fn Volume.has_nothing_to_replay(self) -> Bool {
  not @superblock.has(:needs_recovery)
    and (not @superblock.has(:has_journal) or @journal?.header.load_be32(28) == 0)
}

pub fn Volume.geometry(self) -> Geometry { @superblock.geometry }

// The root is the only file that has a reserved inode.
pub fn Volume.free_inodes(self) -> Int {
  orphan_inodes = Int(@superblock.orphan_inode() is not none)
  @geometry().inode_count() - orphan_inodes - (first_ordinary_inode - 1) - (@files.size - 1)
}

// Visits the attributes in the inode, and then those in its block.
fn Volume.visit_attributes(self, inode: Inode, visit: fn(Attributes)) {
  visit(attributes.in_inode(inode) else panic("`read` checks attributes"))
  if inode.attribute_block() is some(block) {
    visit(attributes.in_block(@attribute_blocks[block]) else panic("`read` checks attributes"))
  }
}

pub fn Volume.access_lists(self, inode: Inode) -> List<AccessList> {
  var lists = List<AccessList>()
  @visit_attributes(inode, found => lists.append(found.lists()))
  lists
}

pub fn Volume.other_attributes(self, inode: Inode) -> List<Other> {
  var others = List<Other>()
  @visit_attributes(inode, found => others.extend(found.others))
  others
}

pub fn Volume.has_right_hashes(self, inode: Inode) -> Bool {
  var are_right = true
  @visit_attributes(inode, found => { are_right = are_right and found.has_right_hashes })
  are_right
}

// Looks for damage that's within one file. `read` lets that pass, since a merge can carry it over
// for e2fsck to find, and one that has begun has to be finished.
pub fn Volume.check_files(self) {
  for number, file in @files {
    if not @has_right_size(file) { fail Fault.damaged("inode {number} has the wrong size") }
    if not @has_right_hashes(file.inode) {
      fail Fault.damaged("an attribute of inode {number} has the wrong hash")
    }
  }
}

// As e2fsck has it, the last written block may start at the file's end, but no later.
fn Volume.has_right_size(self, file: File) -> Bool {
  file.inode.has_verity()
    or not file.map.has_written_from(Int(file.inode.size()) + 1, @geometry().block_size)
}

pub fn read_superblock(view: View) -> List<u8> {
  if view.size < superblock.superblock_at + superblock.superblock_size { fail Fault.no_volume }
  view.read(superblock.superblock_at, superblock.superblock_size)
}

pub fn read(view: View) -> Volume { read_with(view, read_superblock(view)) }

pub fn read_with(view: View, raw_superblock: [u8]) -> Volume {
  claim if succeeds {
    folder.is_tree(result.tree) and result.has_nothing_to_replay()
  }

  claim if succeeds { found_no_wrong_checksum() }

  var volume = Volume { superblock: superblock.parse(raw_superblock) }
  geometry = volume.geometry()
  if geometry.size() > view.size { fail Fault.too_short(geometry.size(), view.size) }

  var reader = Reader {
    view,
    superblock: volume.superblock,
    geometry,
    seed: volume.superblock.seed(),
    used: BitSet.new(),
  }

  descriptors = reader.read_groups()
  volume.groups = descriptors.map(found => found.place)
  group_blocks = copy reader.used
  var inode_table = List.filled(geometry.table_blocks() * geometry.block_size, u8(0))
  for index, found in descriptors {
    size = found.initialised_inodes * geometry.inode_size
    view.read_into(found.place.inode_table * geometry.block_size, edit inode_table[..size])
    volume.read_inodes(edit reader, index, inode_table[..size])
  }

  if volume.superblock.has(:has_journal) and volume.journal is none {
    fail Fault.damaged("its journal can't be read")
  }

  volume.used_blocks = replace(edit reader.used, BitSet.new())
  volume.check_bitmaps(reader, descriptors, group_blocks)
  volume.check_sharing()
  volume.check_links()
  volume
}

spec fn found_no_wrong_checksum() -> Bool {
  Inode.is_sealed never returned false
    and extents.is_sealed never returned false
    and folder.is_sealed never returned false
    and attributes.is_sealed never returned false
    and BitmapSum.matches never returned false
}

// Makes sure that each block is on the volume, and is used for only one thing, and has the right
// checksum.
type Reader { view: View, superblock: Superblock, geometry: Geometry, seed: Sum?, used: BitSet }

fn Reader.take_blocks(edit self, first: Size, count: Size) {
  if first < @geometry.first_block() or first + count > @geometry.block_count {
    fail Fault.damaged("block {first} is out of range")
  }

  is_new = if count == 1 {
    @used.add(first)
  } else {
    @used.add_range(first, first + count) == count
  }

  if not is_new { fail Fault.damaged("block {first} is used twice") }
}

fn Reader.load(self, first: Block, count: Size) -> List<u8> {
  @view.read(first * @geometry.block_size, count * @geometry.block_size)
}

fn Reader.load_bitmap(self, block: Block, count: Size, sum: BitmapSum) -> List<u8> {
  bitmap = @load(block, 1)
  if @seed is some(seed) and not sum.matches(bitmap, count, seed) {
    fail Fault.wrong_checksum("the bitmap in block {block}")
  }

  bitmap
}

fn Reader.inode(self, number: InodeNumber, raw: [u8]) -> Inode {
  var found = Inode(raw)
  if @seed is some(seed) and not found.is_sealed(number, seed) {
    fail Fault.wrong_checksum("inode {number}")
  }

  if not @superblock.has(:huge_file) { found.clear_huge_fields() }
  found
}

fn Reader.read_groups(edit self) -> List<Descriptor> {
  geometry = @geometry
  for index in 0..geometry.group_count() {
    if @superblock.is_in_group(index) {
      @take_blocks(geometry.group_start(index), @superblock.header_blocks())
    }
  }

  stored = @load(geometry.first_block() + 1, geometry.descriptor_blocks())
  size = geometry.descriptor_size
  var descriptors = List<Descriptor>()
  for index, raw in stored[..geometry.group_count() * size].chunks(size) {
    found = group.parse(raw, index, @superblock)
    @take_blocks(found.place.block_bitmap, 1)
    @take_blocks(found.place.inode_bitmap, 1)
    @take_blocks(found.place.inode_table, geometry.table_blocks())
    descriptors.push(found)
  }

  descriptors
}

fn Volume.read_inodes(edit self, edit reader: Reader, index: Size, inode_table: [u8]) {
  claim if succeeds { found_no_wrong_checksum() }

  geometry = @geometry()
  orphan_inode = @superblock.orphan_inode()
  for slot in 0..inode_table.size / geometry.inode_size {
    number = index * geometry.inodes_per_group + slot + 1
    raw = inode_table[slot * geometry.inode_size..(slot + 1) * geometry.inode_size]
    if number == superblock.journal_inode and @superblock.has(:has_journal) {
      @journal = read_journal(edit reader, reader.inode(number, raw))
    } else if number < first_ordinary_inode and number != root {
      if raw[..inode.base_size].any(byte => byte != 0) {
        read_reserved(edit reader, number, reader.inode(number, raw))
      }
    } else if number == orphan_inode {
      read_orphans(edit reader, number, reader.inode(number, raw))
    } else if inode.is_in_use(raw) {
      @read_file(edit reader, number, reader.inode(number, raw))
    }
  }
}

fn read_reserved(edit reader: Reader, number: InodeNumber, reserved: Inode) {
  for slot, block in reserved.slots() {
    if block == 0 { continue }

    // This is how a joined volume keeps its second device's old superblock in use.
    is_placeholder = number == superblock.boot_loader_inode
      and reserved.is_placeholder(block, reader.geometry.block_size)
    if not is_placeholder and (number != resize_inode or slot != resize_slot) {
      fail Fault.unsupported("bad blocks, or other blocks in reserved inode {number}")
    }

    reader.take_blocks(block, 1)
  }
}

fn read_journal(edit reader: Reader, take found: Inode) -> VolumeJournal {
  block_size = reader.geometry.block_size
  map = reader.read_map(superblock.journal_inode, found)
  if not is_plain_and_full(found, map, block_size) {
    fail Fault.damaged("its journal can't be read")
  }

  header = reader.view.read(map.runs[0].start * block_size, volume_journal.header_size)
  VolumeJournal(found, map, header, block_size)
}

fn read_orphans(edit reader: Reader, number: InodeNumber, found: Inode) {
  map = reader.read_map(number, found)
  if not is_plain_and_full(found, map, reader.geometry.block_size) {
    fail Fault.damaged("its orphan file can't be read")
  }

  inode_seed = reader.seed.map(seed => found.seed(number, seed))
  for run in map.runs {
    for block in run.start..run.start + run.count {
      orphans.check_empty(reader.load(block, 1), block, inode_seed)
    }
  }
}

// A file that holds bookkeeping is like this. It may have blocks past its end, as any file may.
fn is_plain_and_full(found: Inode, map: BlockMap, block_size: BlockSize) -> Bool {
  found.kind() == :file
    and inode.is_in_use(found.raw)
    and found.attribute_block() is none
    and not map.has_holes()
    and 0 < found.size() <= map.end() * block_size
}

fn Reader.read_map(edit self, number: InodeNumber, found: Inode) -> BlockMap {
  block_size = @geometry.block_size
  may_have_extents = @superblock.has(:extent) and found.has_block_map()
  if found.has_inline_data() or (found.has_extents() and not may_have_extents) {
    fail Fault.damaged("inode {number} isn't in its volume's layout")
  }

  var map = BlockMap {}, max_size = block_map.max_file_size(block_size)
  if found.has_extents() {
    map = @read_extents(number, found)
    max_size = extents.max_file_size(block_size)
  } else if found.has_block_map() {
    map = block_map.read(found.slots(), block_size, (block, has_pointers) => {
      @take_blocks(block, 1)
      if has_pointers { @load(block, 1) } else { [] }
    })
  }

  if found.kind() == :symlink { max_size = block_size }
  if not found.is_charged_for(map.content_count() + map.pointer_blocks.size, block_size)
      or found.size() > max_size {
    fail Fault.damaged("inode {number} has the wrong size")
  }

  map
}

fn Reader.read_extents(edit self, number: InodeNumber, found: Inode) -> BlockMap {
  claim if succeeds { found_no_wrong_checksum() }

  map = extents.read(found.slot_bytes(), block => {
    @take_blocks(block, 1)
    node = @load(block, 1)
    if @seed is some(seed) and not extents.is_sealed(node, found.seed(number, seed)) {
      fail Fault.wrong_checksum("a block of inode {number}'s extents")
    }

    node
  }) else fail Fault.damaged("the extents of inode {number} can't be read")

  for run in map.runs { @take_blocks(run.start, run.count) }
  map
}

fn Volume.read_file(edit self, edit reader: Reader, number: InodeNumber, take found: Inode) {
  kind = found.kind() else fail Fault.damaged("inode {number} is of no known kind")
  map = reader.read_map(number, found)
  @read_attributes(edit reader, number, found)
  file = File { inode: found, kind, map }
  if kind == :folder {
    @tree[number] = read_folder(reader, number, file)
      else fail Fault.damaged("the folder with inode {number} can't be read")
  } else {
    add_runs(edit @data_blocks, file.map.runs)
  }

  @files[number] = file
}

fn add_runs(edit blocks: BitSet, runs: [Run]) {
  claim has_runs(blocks, runs)
  claim every block: Int {
    if (old blocks).has(block) { blocks.has(block) }
  }

  for run in runs { _ = blocks.add_range(run.start, run.start + run.count) }
}

fn Volume.read_attributes(edit self, edit reader: Reader, number: InodeNumber, found: Inode) {
  var is_sound = attributes.in_inode(found) is not none
    and not (@superblock.has(:wide_addresses) and found.has_high_attribute_block())
  if found.attribute_block() is some(block) and not @attribute_blocks.has(block) {
    reader.take_blocks(block, 1)
    @attribute_blocks[block] = reader.load(block, 1)
    if reader.seed is some(seed)
        and not attributes.is_sealed(@attribute_blocks[block], block, seed) {
      fail Fault.wrong_checksum("attribute block {block}")
    }

    is_sound = is_sound and attributes.in_block(@attribute_blocks[block]) is not none
  }

  if not is_sound {
    fail Fault.damaged("the attributes of inode {number} can't be read")
  }
}

fn read_folder(reader: Reader, number: InodeNumber, file: File) -> Folder? {
  claim if succeeds { found_no_wrong_checksum() }

  var blocks = List<u8>()
  for run in file.map.runs { blocks.append(reader.load(run.start, run.count)) }
  if file.inode.size() != blocks.size or file.map.has_holes() { return none }
  if reader.seed is some(seed) {
    inode_seed = file.inode.seed(number, seed)
    for block in blocks.chunks(reader.geometry.block_size) {
      if not folder.is_sealed(block, inode_seed) {
        fail Fault.wrong_checksum("the folder with inode {number}")
      }
    }
  }

  folder.parse(number, blocks, reader.geometry.block_size)
}

// `group_blocks` has the superblocks, descriptors, bitmaps and inode tables. A group with no block
// bitmap can't have anything else.
fn Volume.check_bitmaps(self, reader: Reader, descriptors: [Descriptor], group_blocks: BitSet) {
  claim if succeeds { found_no_wrong_checksum() }

  Geometry { blocks_per_group, inodes_per_group, .. } = @geometry()
  var used_inodes = BitSet.new()
  _ = used_inodes.add_range(1, first_ordinary_inode)
  for number, _ in @files { used_inodes.add(number) }
  if @superblock.orphan_inode() is some(number) { used_inodes.add(number) }

  for index, found in descriptors {
    start = @geometry().group_start(index)
    size = @geometry().blocks_in_group(index)
    var is_right = true
    if found.block_bitmap is some(sum) {
      blocks = reader.load_bitmap(found.place.block_bitmap, blocks_per_group, sum)
      is_right = group.bitmap_matches(blocks, @used_blocks, start, size)
    } else {
      is_right =
        @used_blocks.count_in(start, start + size) == group_blocks.count_in(start, start + size)
    }

    if found.inode_bitmap is some(sum) {
      inodes = reader.load_bitmap(found.place.inode_bitmap, inodes_per_group, sum)
      first_inode = index * inodes_per_group + 1
      is_right =
        is_right and group.bitmap_matches(inodes, used_inodes, first_inode, inodes_per_group)
    }

    if not is_right {
      fail Fault.damaged("the bitmaps of group {index} don't match what's in use")
    }
  }
}

fn Volume.check_sharing(self) {
  var users = Map<Block, Int>()
  for _, file in @files {
    if file.inode.attribute_block() is some(block) { users.increment(block) }
  }

  for block, bytes in @attribute_blocks {
    if attributes.references(bytes) != users[block] {
      fail Fault.damaged("attribute block {block} has the wrong count of users")
    }
  }
}

// Checks that the folders make one tree, and that each file is in it as often as its inode says.
fn Volume.check_links(self) {
  claim if succeeds { folder.is_tree(@tree) }

  if @tree.get(root)?.parent != root { fail Fault.damaged("it has no root folder") }
  var links = Map<InodeNumber, Int>(), waiting: List<InodeNumber> = [root]
  links[root] = 1
  while waiting.pop() is some(current) {
    invariant links.has(root)
    invariant every number, _ in @tree {
      not links.has(number) or waiting.has(number) or folder.owns_its_subfolders(@tree, number)
    }

    links.increment(current)
    entries = @tree[current].entries
    for _, target in entries {
      invariant links.has(root)
      invariant every number, _ in @tree {
        number == current
          or not links.has(number)
          or waiting.has(number)
          or folder.owns_its_subfolders(@tree, number)
      }

      invariant every name, inner in entries {
        if not _rest.has(name) and @tree.has(inner) {
          links.has(inner)
            and inner != root
            and @tree[inner].parent == current
            and every other, sibling in entries {
              other == name or _rest.has(other) or sibling != inner
            }
        }
      }

      if not @files.has(target) {
        fail Fault.damaged("inode {target} has a name, but isn't in use")
      }

      if @tree.get(target) is some(inner) {
        if links.has(target) or inner.parent != current {
          fail Fault.damaged("the folder with inode {target} is in two places")
        }

        links.increment(current)
        waiting.push(target)
      }

      links.increment(target)
    }
  }

  for number, file in @files {
    if not (links.get(number) is some(count) and @admits_links(file, count)) {
      fail Fault.damaged("inode {number} has the wrong count of links")
    }
  }
}

// Linux doesn't go back to counting when a folder with an index shrinks again.
fn Volume.admits_links(self, file: File, count: Int) -> Bool {
  is_uncounted = @superblock.has(:dir_nlink)
    and file.kind == :folder
    and file.inode.links() == inode.uncounted_links
  file.inode.links() == count
    or (is_uncounted and (count > inode.max_links or file.inode.has_index()))
}
