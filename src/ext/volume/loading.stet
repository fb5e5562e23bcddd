// Fills in a Volume from its device, an inode at a time.
part of volume

pub fn read_superblock(view: View) -> List<u8> {
  if view.size < superblock.superblock_at + superblock.superblock_size { fail Fault.no_volume }
  view.read(superblock.superblock_at, superblock.superblock_size)
}

pub fn read(view: View) -> Volume { read_with(view, read_superblock(view)) }

pub fn read_with(view: View, raw_superblock: [u8]) -> Volume {
  claim if succeeds {
    folder.is_tree(result.tree) and result.has_nothing_to_replay()
  }

  claim if succeeds { found_no_wrong_checksum() }

  var volume = Volume { superblock: superblock.parse(raw_superblock) }
  geometry = volume.geometry()
  if geometry.size() > view.size { fail Fault.too_short(geometry.size(), view.size) }

  var reader = Reader {
    view,
    superblock: volume.superblock,
    geometry,
    seed: volume.superblock.seed(),
    used: BitSet.new(),
  }

  descriptors = reader.read_groups()
  volume.groups = descriptors.map(found => found.place)
  group_blocks = copy reader.used
  var inode_table = List.filled(geometry.table_blocks() * geometry.block_size, u8(0))
  for index, found in descriptors {
    size = found.initialised_inodes * geometry.inode_size
    view.read_into(found.place.inode_table * geometry.block_size, edit inode_table[..size])
    volume.read_inodes(edit reader, index, inode_table[..size])
  }

  if volume.superblock.has(:has_journal) and volume.journal is none {
    fail Fault.damaged("its journal can't be read")
  }

  volume.used_blocks = replace(edit reader.used, BitSet.new())
  volume.check_bitmaps(reader, descriptors, group_blocks)
  volume.check_sharing()
  volume.check_links()
  volume
}

spec fn found_no_wrong_checksum() -> Bool {
  Inode.is_sealed never returned false
    and extents.is_sealed never returned false
    and folder.is_sealed never returned false
    and attributes.is_sealed never returned false
    and BitmapSum.matches never returned false
}

fn Volume.read_inodes(edit self, edit reader: Reader, index: Size, inode_table: [u8]) {
  claim if succeeds { found_no_wrong_checksum() }

  geometry = @geometry()
  orphan_inode = @superblock.orphan_inode()
  for slot in 0..inode_table.size / geometry.inode_size {
    number = index * geometry.inodes_per_group + slot + 1
    raw = inode_table[slot * geometry.inode_size..(slot + 1) * geometry.inode_size]
    if number == superblock.journal_inode and @superblock.has(:has_journal) {
      @journal = read_journal(edit reader, reader.inode(number, raw))
    } else if number < first_ordinary_inode and number != root {
      if raw[..inode.base_size].any(byte => byte != 0) {
        read_reserved(edit reader, number, reader.inode(number, raw))
      }
    } else if number == orphan_inode {
      read_orphans(edit reader, number, reader.inode(number, raw))
    } else if inode.is_in_use(raw) {
      @read_file(edit reader, number, reader.inode(number, raw))
    }
  }
}

fn Volume.read_file(edit self, edit reader: Reader, number: InodeNumber, take found: Inode) {
  kind = found.kind() else fail Fault.damaged("inode {number} is of no known kind")
  map = reader.read_map(number, found)
  @read_attributes(edit reader, number, found)
  file = File { inode: found, kind, map }
  if kind == :folder {
    @tree[number] = read_folder(reader, number, file)
      else fail Fault.damaged("the folder with inode {number} can't be read")
  } else {
    add_runs(edit @data_blocks, file.map.runs)
  }

  @files[number] = file
}

fn add_runs(edit blocks: BitSet, runs: [Run]) {
  claim has_runs(blocks, runs)
  claim every block: Int {
    if (old blocks).has(block) { blocks.has(block) }
  }

  for run in runs { _ = blocks.add_range(run.start, run.start + run.count) }
}

fn Volume.read_attributes(edit self, edit reader: Reader, number: InodeNumber, found: Inode) {
  var is_sound = attributes.in_inode(found) is not none
    and not (@superblock.has(:wide_addresses) and found.has_high_attribute_block())
  if found.attribute_block() is some(block) and not @attribute_blocks.has(block) {
    reader.take_blocks(block, 1)
    @attribute_blocks[block] = reader.load(block, 1)
    if reader.seed is some(seed)
        and not attributes.is_sealed(@attribute_blocks[block], block, seed) {
      fail Fault.wrong_checksum("attribute block {block}")
    }

    is_sound = is_sound and attributes.in_block(@attribute_blocks[block]) is not none
  }

  if not is_sound {
    fail Fault.damaged("the attributes of inode {number} can't be read")
  }
}
