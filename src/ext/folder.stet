// A folder's blocks. Each is filled by records, which have an inode number in 4 bytes, the record's
// size in 2, the name's size in 1, the file's kind in 1, and then the name.
//
// A folder with a hash index hides that in unused records, so it can be read in the same way.
import ./checksum { Sum }
import ./inode { Kind }
import ./superblock { BlockSize, InodeNumber, root }

pub const max_name_size = 255
const header_size = 8

// With checksums, a block of entries ends with an unused record, which has these bytes and then
// one.
const tail_start: [u8; 8] = [0, 0, 0, 0, 12, 0, 0, 0xde]
const tail_size = 12
const index_entry_size = 8

// A name is any bytes but / and NUL, and needn't be UTF-8.
pub type Name = List<u8>

// The entries leave out "." and "..".
pub data Folder { parent: InodeNumber, entries: Map<Name, InodeNumber> = Map() }

// A volume's folders, by their inode numbers.
pub type Tree = Map<InodeNumber, Folder>

// Returns what a name leads to, in the folder with this number.
pub spec fn entry(tree: Tree, number: InodeNumber, name: Name) -> InodeNumber? {
  if tree.has(number) { tree[number].entries.get(name) } else { none }
}

// No entry leads to the root, and at most one leads to any other folder.
pub spec fn is_tree(tree: Tree) -> Bool {
  tree.has(root) and every number, _ in tree { owns_its_subfolders(tree, number) }
}

pub spec fn owns_its_subfolders(tree: Tree, number: InodeNumber) -> Bool {
  every name: Name {
    if entry(tree, number, name) is some(inner) and tree.has(inner) {
      inner != root
        and tree[inner].parent == number
        and every other: Name { other == name or entry(tree, number, other) != inner }
    }
  }
}

fn record_size(name: [u8]) -> Size { (header_size + name.size).round_up(4) }

// Returns none if the blocks of the folder with this inode number are damaged.
pub fn parse(number: InodeNumber, blocks: [u8], block_size: BlockSize) -> Folder? {
  var folder = Folder { parent: 0 }, at = 0, records = 0
  while at < blocks.size {
    header = try blocks.slice(at, at + header_size)
    target = header.load_le32(0)
    size = Int(header.load_le16(4))
    name = try blocks.slice(at + header_size, at + header_size + Int(header[6]))
    if size % 4 != 0 or size < record_size(name) or at % block_size + size > block_size {
      return none
    }

    if records == 0 {
      if name != ".".bytes or target != number { return none }
    } else if records == 1 {
      if name != "..".bytes { return none }
      folder.parent = target
    } else if target != 0 {
      if not is_name(name) or folder.entries.put(name, target) is not none { return none }
    }

    at += size
    records += 1
  }

  if records < 2 { none } else { folder }
}

// Whether a block of entries, or of the hash index, has the right checksum.
pub fn is_sealed(block: [u8], inode_seed: Sum) -> Bool {
  if index_start(block) is some(start) { return is_index_sealed(block, start, inode_seed) }
  end = block.size - tail_size
  block[end..].starts_with(tail_start)
    and block.load_le32(block.size - 4) == inode_seed.add(block[..end]).value
}

// A block of the index has no tail. It hides in an unused record, or in the root, after "..".
fn index_start(block: [u8]) -> Size? {
  if block.load_le16(4) == block.size { return header_size }
  if block.load_le16(4) == 12 and block.load_le16(16) == block.size - 12 { 32 } else { none }
}

// The index starts with how many entries it has room for, and how many it has. The checksum is in
// one more entry, after that room.
fn is_index_sealed(block: [u8], start: Size, inode_seed: Sum) -> Bool {
  room_end = start + Int(block.load_le16(start)) * index_entry_size
  end = start + Int(block.load_le16(start + 2)) * index_entry_size
  last = block.slice(room_end, room_end + index_entry_size) else return false
  end <= room_end and last.load_le32(4) == inode_seed.add(block[..end]).add_around(last, 4, 4).value
}

fn is_name(name: [u8]) -> Bool {
  name.size > 0
    and name != ".".bytes
    and name != "..".bytes
    and not name.has('/')
    and not name.has(0)
}

type Packer { room: Size, blocks: List<List<u8>> = [], last_record_at: Size = 0 }

// Returns the folder's blocks, with no index. Each is given without the unused room at its end,
// unless there's a seed for it to end with a checksum.
pub fn encode(
  number: InodeNumber,
  folder: Folder,
  block_size: BlockSize,
  kind_of: fn(InodeNumber) -> Kind,
  inode_seed: Sum? = none,
) -> List<List<u8>> {
  var packer = Packer { room: if inode_seed is none { block_size } else { block_size - tail_size } }
  packer.add(".", number, :folder)
  packer.add("..", folder.parent, :folder)
  for name, target in folder.entries { packer.add(name, target, kind_of(target)) }
  if inode_seed is some(seed) {
    for edit block in packer.blocks {
      block.grow_to(block_size - tail_size, 0)
      sum = seed.add(block)
      block.extend(tail_start)
      block.put_le32(sum.value)
    }
  }

  take packer.blocks
}

// The last record in a block always claims the rest of it, until another is added.
fn Packer.add(edit self, name: [u8], target: InodeNumber, kind: Kind) {
  if edit @blocks.last() is some(last) and last.size + record_size(name) <= @room {
    last.store_le16(@last_record_at + 4, u16(last.size - @last_record_at))
  } else {
    @blocks.push([])
  }

  edit block = @blocks[@blocks.size - 1]
  @last_record_at = block.size
  block.put_le32(u32(target))
  block.put_le16(u16(@room - @last_record_at))
  block.extend([u8(name.size), kind.code])
  block.extend(name)
  block.grow_to(@last_record_at + record_size(name), 0)
}
