// Where a file's blocks are. An inode has 15 slots. The first 12 hold the addresses of blocks, and
// the rest lead to them through one, two and three levels of pointer blocks. A 0 is a hole.
import ./superblock { Block, BlockSize }

pub const slot_count = 15
const direct_slots = 12

pub type Slots = [u32; slot_count]

// Blocks that follow each other both in a file and on the volume. `position` counts blocks from the
// start of the file. Only extents can reserve blocks without writing them, and those read as zeros.
pub data Run { position: Size, start: Block, count: Size, is_written: Bool = true }

// The pointer blocks of a file that has extents are the nodes of its tree.
pub data BlockMap { runs: List<Run> = [], pointer_blocks: List<Block> = [] }

pub fn BlockMap.content_count(self) -> Int { @runs.sum(run => run.count) }

// Returns the position after the file's last block.
pub fn BlockMap.end(self) -> Int {
  last = @runs.last() else return 0
  last.position + last.count
}

// Whether any part before its end has no block, or has one that was never written.
pub fn BlockMap.has_holes(self) -> Bool {
  @end() != @content_count() or @runs.any(run => not run.is_written)
}

// Whether a block that has been written starts at this byte of the file, or after it.
pub fn BlockMap.has_written_from(self, byte: Int, block_size: BlockSize) -> Bool {
  @runs.any(run => run.is_written and (run.position + run.count - 1) * block_size >= byte)
}

pub fn BlockMap.has_block_below(self, address: Int) -> Bool {
  @runs.any(run => run.start < address) or @pointer_blocks.any(block => block < address)
}

// Adds a block after those that the map has.
pub fn BlockMap.add(edit self, position: Size, block: Block) {
  if edit @runs.last() is some(last) {
    if last.position + last.count == position and last.start + last.count == block {
      last.count += 1
      return
    }
  }

  @runs.push(Run { position, start: block, count: 1 })
}

fn depth_of(slot: Int) -> Int { max(slot - direct_slots + 1, 0) }

// Returns how many of a file's blocks one address stands for, at this depth above them.
fn span(block_size: BlockSize, depth: Int) -> Size { (block_size / 4).pow(depth) }

pub fn max_file_size(block_size: BlockSize) -> Size {
  (direct_slots + span(block_size, 1) + span(block_size, 2) + span(block_size, 3)) * block_size
}

// `visit` is told of each block and whether it has pointers, and if so returns its bytes. A damaged
// map can lead to one block billions of times, so `visit` should fail when it's given one twice.
pub fn read<E>(
  slots: Slots,
  block_size: BlockSize,
  visit: fn(Block, Bool) -> List<u8> fails E,
) -> BlockMap {
  var map = BlockMap {}, position = 0
  for slot, address in slots {
    if address != 0 {
      map.follow(address, position, depth_of(slot), block_size, visit)
    }

    position += span(block_size, depth_of(slot))
  }

  map
}

fn BlockMap.follow<E>(
  edit self,
  address: Block,
  position: Size,
  depth: Int,
  block_size: BlockSize,
  visit: fn(Block, Bool) -> List<u8> fails E,
) fails E {
  pointers = visit(address, depth > 0)
  if depth == 0 {
    @add(position, address)
    return
  }

  @pointer_blocks.push(address)
  step = span(block_size, depth - 1)
  for index in 0..pointers.size / 4 {
    child = pointers.load_le32(index * 4)
    if child != 0 {
      @follow(child, position + index * step, depth - 1, block_size, visit)
    }
  }
}

// A map as it's stored. Each pointer block is given without the zeros at its end.
pub data Encoded { slots: Slots, pointer_blocks: List<(Block, List<u8>)> }

type Encoder {
  runs: [Run],
  block_size: BlockSize,
  run_index: Size = 0,
  done_in_run: Size = 0,
  pointer_blocks: List<(Block, List<u8>)> = [],
}

// `allocate` gives a place for each pointer block, in the order in which `read` lists them.
pub fn encode<E>(runs: [Run], block_size: BlockSize, allocate: fn() -> Block fails E) -> Encoded {
  var encoder = Encoder { runs, block_size }, slots = [u32(0); slot_count], position = 0
  for slot in 0..slot_count {
    if encoder.next_position() is none { break }
    slots[slot] = u32(encoder.address_for(position, depth_of(slot), allocate))
    position += span(block_size, depth_of(slot))
  }

  if encoder.next_position() is not none { panic("the file is too long for a block map") }
  Encoded { slots, pointer_blocks: take encoder.pointer_blocks }
}

fn Encoder.next_position(self) -> Size? { (try @runs.get(@run_index)).position + @done_in_run }

fn Encoder.next_block(edit self) -> Block {
  run = @runs[@run_index]
  block = run.start + @done_in_run
  @done_in_run += 1
  if @done_in_run == run.count {
    @run_index += 1
    @done_in_run = 0
  }

  block
}

// Encodes the part of the file that one address stands for, and returns that address.
fn Encoder.address_for<E>(
  edit self,
  position: Size,
  depth: Int,
  allocate: fn() -> Block fails E,
) -> Block fails E {
  end = position + span(@block_size, depth)
  if not (@next_position() is some(first) and first < end) { return 0 }
  if depth == 0 { return @next_block() }

  block = allocate()
  step = span(@block_size, depth - 1)
  var pointers = List<u8>()
  while @next_position() is some(next) and next < end {
    index = (next - position) / step
    pointers.grow_to(index * 4, 0)
    pointers.put_le32(u32(@address_for(position + index * step, depth - 1, allocate)))
  }

  @pointer_blocks.push((block, pointers))
  block
}

// Returns the same blocks of a file, as a volume that starts `offset` blocks earlier numbers them.
pub fn shifted(runs: [Run], offset: Block) -> List<Run> {
  claim result.size == runs.size
  claim every i in 0..runs.size {
    result[i].start - offset == runs[i].start
      and result[i].position == runs[i].position
      and result[i].count == runs[i].count
      and result[i].is_written == runs[i].is_written
  }

  runs.map(run => Run { ..run, start: run.start + offset })
}
