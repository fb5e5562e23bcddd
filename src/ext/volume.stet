// All of a volume's bookkeeping, and none of its contents. A Volume can only come from `read`,
// which is in volume/loading.stet.
part volume/loading, volume/reader, volume/damage

import bitset { BitSet }
import ../devices { View }
import ./attributes { AccessList, Attributes, Other }
import ./block_map { BlockMap, Run }
import ./checksum { Sum }
import ./extents
import ./fault { Fault }
import ./folder { Folder, Tree }
import ./group { BitmapSum, Descriptor, Group }
import ./inode { Inode, Kind }
import ./orphans
import ./superblock {
  Block, BlockSize, Geometry, InodeNumber, Superblock, first_ordinary_inode, root,
}
import ./volume_journal { VolumeJournal }

// Anything that has an inode, including a folder.
pub data File { inode: Inode, kind: Kind, map: BlockMap }

pub type Volume {
  pub readonly superblock: Superblock,
  pub readonly groups: List<Group> = [],
  pub readonly files: Map<InodeNumber, File> = Map(),
  pub readonly tree: Tree = Map(),
  pub readonly attribute_blocks: Map<Block, List<u8>> = Map(),
  pub readonly journal: VolumeJournal? = none,
  pub readonly used_blocks: BitSet = BitSet.new(),

  // The blocks that hold the bytes of files and the targets of symbolic links, or are reserved for
  // them. Every other block that's in use is bookkeeping.
  pub readonly data_blocks: BitSet = BitSet.new(),
}
  // No block of any file is left out of the data blocks.
  claim every _, file in @files {
    file.kind == :folder or has_runs(@data_blocks, file.map.runs)
  }
  claim every number, _ in @tree { @files.has(number) }

spec fn has_runs(blocks: BitSet, runs: [Run]) -> Bool {
  every run in runs {
    every block in run.start..run.start + run.count { blocks.has(block) }
  }
}

// `byte` counts from the start of the volume.
pub spec fn Volume.has_data_at(self, byte: Int) -> Bool {
  byte >= 0 and @data_blocks.has(byte / @superblock.geometry.block_size)
}

// Whether `size` bytes at `at` miss all of its data, if it begins at byte `start` of the devices.
pub spec fn Volume.is_spared(self, start: Int, at: Int, size: Int) -> Bool {
  every byte in at..at + size { not @has_data_at(byte - start) }
}

// A journal's header says at byte 28 where its changes start, or has 0 if there are none.
pub spec fn Volume.has_nothing_to_replay(self) -> Bool {
  not @superblock.has(:needs_recovery)
    and (not @superblock.has(:has_journal) or @journal?.header.load_be32(28) == 0)
}

pub fn Volume.geometry(self) -> Geometry { @superblock.geometry }

// The root is the only file that has a reserved inode.
pub fn Volume.free_inodes(self) -> Int {
  orphan_inodes = Int(@superblock.orphan_inode() is not none)
  @geometry().inode_count() - orphan_inodes - (first_ordinary_inode - 1) - (@files.size - 1)
}

// Visits the attributes in the inode, and then those in its block.
fn Volume.visit_attributes(self, inode: Inode, visit: fn(Attributes)) {
  visit(attributes.in_inode(inode) else panic("`read` checks attributes"))
  if inode.attribute_block() is some(block) {
    visit(attributes.in_block(@attribute_blocks[block]) else panic("`read` checks attributes"))
  }
}

pub fn Volume.access_lists(self, inode: Inode) -> List<AccessList> {
  var lists = List<AccessList>()
  @visit_attributes(inode, found => lists.append(found.lists()))
  lists
}

pub fn Volume.other_attributes(self, inode: Inode) -> List<Other> {
  var others = List<Other>()
  @visit_attributes(inode, found => others.extend(found.others))
  others
}

pub fn Volume.has_right_hashes(self, inode: Inode) -> Bool {
  var are_right = true
  @visit_attributes(inode, found => { are_right = are_right and found.has_right_hashes })
  are_right
}
