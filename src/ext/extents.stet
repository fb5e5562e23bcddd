// ext4's way to say where a file's blocks are. It's a tree, whose root takes the inode's slots and
// whose other nodes take a block each. A node has a header and then entries, all of 12 bytes.
//
// A leaf's entry is an extent: its position in the file in 4 bytes, its length in 2, and its start
// in 2 and 4. Any other entry has a node's first position in 4 bytes, and its block in 4 and 2.
import ./block_map { BlockMap, Encoded, Run, Slots, slot_count }
import ./checksum { Sum }
import ./superblock { Block, BlockSize }

const magic = 0xf30a
const entry_size = 12
const max_positions = 1 << 32

// A greater length means that the rest of it is reserved, and hasn't been written.
const max_written = 0x8000

const count_at = 2
const capacity_at = 4
const depth_at = 6

type Entry = [u8; entry_size]

pub fn max_file_size(block_size: BlockSize) -> Size { max_positions * block_size }

fn capacity(node_size: Size) -> Size { node_size / entry_size - 1 }

// A node's checksum follows the room for its entries.
fn checksum_at(node: [u8]) -> Size { (Int(node.load_le16(capacity_at)) + 1) * entry_size }

pub fn is_sealed(node: [u8], inode_seed: Sum) -> Bool {
  at = checksum_at(node)
  node.le32(at) is some(stored) and stored == inode_seed.add(node[..at]).value
}

// Returns the whole block for a node that `encode` made.
pub fn sealed(node: [u8], block_size: BlockSize, inode_seed: Sum) -> List<u8> {
  var block = copy node
  block.grow_to(block_size, 0)
  at = checksum_at(block)
  block.store_le32(at, inode_seed.add(block[..at]).value)
  block
}

// A node that's still to be read, and what the one above says of it.
type Branch { position: Size, block: Block, depth: Int }

// Returns none if the tree is damaged. A damaged one can lead to a block billions of times, so
// `load` should fail when it's given one twice.
pub fn read<E>(root: [u8], load: fn(Block) -> List<u8> fails E) -> BlockMap? {
  var map = BlockMap {}, waiting = List<Branch>()
  if not read_node(root, edit map, edit waiting) { return none }
  while waiting.pop() is some(branch) {
    node = load(branch.block)
    map.pointer_blocks.push(branch.block)
    is_empty = node.load_le16(count_at) == 0
    if node.load_le16(depth_at) != branch.depth
        or not (is_empty or node.load_le32(entry_size) == branch.position)
        or branch.position < map.end()
        or not read_node(node, edit map, edit waiting) {
      return none
    }
  }

  map
}

// Returns false if the node is damaged.
fn read_node(node: [u8], edit map: BlockMap, edit waiting: List<Branch>) -> Bool {
  count = Int(node.load_le16(count_at))
  depth = Int(node.load_le16(depth_at))
  if node.load_le16(0) != magic or not count <= node.load_le16(capacity_at) <= capacity(node.size) {
    return false
  }

  entries = node[entry_size..(count + 1) * entry_size]
  if depth == 0 {
    for entry in entries.chunks(entry_size) {
      run = parse_extent(entry) else return false
      if run.position < map.end() or run.position + run.count > max_positions { return false }
      map.runs.push(run)
    }

    return true
  }

  for at in reverse 0..count {
    entry = entries[at * entry_size..]
    if entry.load_le16(8) != 0 { return false }
    waiting.push(Branch {
      position: entry.load_le32(0),
      block: entry.load_le32(4),
      depth: depth - 1,
    })
  }

  count > 0
}

fn parse_extent(entry: [u8]) -> Run? {
  require entry.size == entry_size

  length = Int(entry.load_le16(4))
  if length == 0 or entry.load_le16(6) != 0 { return none }
  is_written = length <= max_written
  count = if is_written { length } else { length - max_written }
  Run { position: entry.load_le32(0), start: entry.load_le32(8), count, is_written }
}

fn max_length(run: Run) -> Size {
  if run.is_written { max_written } else { max_written - 1 }
}

fn extent(run: Run) -> Entry {
  require 0 < run.count <= max_length(run)
  claim parse_extent(result) == run

  // Linux takes an extent for written unless its length is over 32,768.
  claim run.is_written or result.load_le16(4) > 32_768

  var entry = [u8(0); entry_size]
  entry.store_le32(0, u32(run.position))
  entry.store_le16(4, u16(if run.is_written { run.count } else { run.count + max_written }))
  entry.store_le32(8, u32(run.start))
  entry
}

// Makes the smallest tree that has these runs, so it needs no more blocks than one that was read.
pub fn encode<E>(runs: [Run], block_size: BlockSize, allocate: fn() -> Block fails E) -> Encoded {
  var entries = List<Entry>()
  for run in runs {
    for done in 0..run.count by max_length(run) {
      count = min(run.count - done, max_length(run))
      entries.push(extent(Run {
        ..run,
        position: run.position + done,
        start: run.start + done,
        count,
      }))
    }
  }

  var pointer_blocks = List<(Block, List<u8>)>(), depth = 0
  while entries.size > capacity(slot_count * 4) {
    var above = List<Entry>()
    for children in entries.chunks(capacity(block_size)) {
      block = allocate()
      pointer_blocks.push((block, encode_node(children, depth, block_size)))
      var entry = [u8(0); entry_size]
      entry.store_le32(0, children[0].load_le32(0))
      entry.store_le32(4, u32(block))
      above.push(entry)
    }

    entries = above
    depth += 1
  }

  root = encode_node(entries, depth, slot_count * 4)
  var slots: Slots = [0; slot_count]
  for slot in 0..root.size / 4 { slots[slot] = root.load_le32(slot * 4) }
  Encoded { slots, pointer_blocks }
}

// Leaves out the unused room at the node's end.
fn encode_node(entries: [Entry], depth: Int, node_size: Size) -> List<u8> {
  var node = List<u8>()
  for field in [magic, entries.size, capacity(node_size), depth, 0, 0] { node.put_le16(u16(field)) }
  for entry in entries { node.extend(entry) }
  node
}
