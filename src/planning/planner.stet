// What one try at a layout has decided so far.
part of planning

type Planner {
  job: read Job,
  joined: read Joined,
  offset: Block,
  block_size: BlockSize,
  descriptors_end: Size,
  seed: Sum?,
  blocks: Map<Block, List<u8>> = Map(),
  tails: Map<Block, Tail> = Map(),

  // No new bookkeeping may go in these. They're all of the old data blocks, and the old bookkeeping
  // that stays where it is.
  off_limits: BitSet,

  // The data blocks of dropped duplicates. They're off limits too, and only free once the merge is
  // done.
  freed_afterward: BitSet = BitSet.new(),

  // The inodes that differ from the first volume's, by their new numbers.
  inodes: Map<InodeNumber, Inode> = Map(),

  // The folders to write out, and the blocks that each had.
  folders: Map<InodeNumber, List<Block>> = Map(),
}

fn Planner.has(self, feature: Feature) -> Bool {
  joined_superblock.has(@job.first.superblock, @job.second.superblock, feature)
}

fn Planner.second_superblock(self) -> Block { @offset + @job.second.geometry().first_block() }

fn Planner.write(edit self, block: Block, bytes: [u8]) {
  @blocks[block] = without_trailing_zeros(bytes)
}

// Writes a whole block that ends with a checksum.
fn Planner.write_with_tail(edit self, block: Block, bytes: [u8]) {
  var tail: Tail = [0; tail_size]
  tail.copy_from(bytes[@block_size - tail_size..])
  @tails[block] = tail
  @write(block, bytes[..@block_size - tail_size])
}

fn Planner.write_attributes(edit self, block: Block, take bytes: List<u8>) {
  if @seed is some(seed) { attributes.seal(edit bytes, block, seed) }
  @write(block, bytes)
}

fn Planner.first_gains_checksums(self) -> Bool {
  @seed is not none and not @job.first.superblock.has(:metadata_csum)
}

fn Planner.inode(self, number: InodeNumber) -> read Inode? {
  @inodes.get(number) else @job.first.files.get(number)?.inode
}
