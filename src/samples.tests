// Makes small volumes for tests, laid out as mke2fs lays them out. Blocks have 1024 bytes.
import io
import ./devices
import ./ext2/block_map { Run }
import ./ext2/folder { Folder, Tree }
import ./ext2/inode { Inode, Kind, Owner }
import ./ext2/volume { Volume }

pub type Content = file(Text) | folder | symlink(Text) | hard_link(Text)

// Any folders above the path are made too, and belong to root.
pub data Item { path: Text, content: Content, user: u32 = 0, group: u32 = 0, modified: u32 = 0 }

pub fn file(path: Str, text: Str) -> Item { Item { path, content: :file(text) } }

pub data Shape {
  blocks: Int = 64,
  blocks_per_group: Int = 64,
  inodes_per_group: Int = 32,
  inode_size: Int = 128,
  id: u8 = 1,
}

type Builder {
  shape: Shape,
  image: List<u8>,
  used: List<Bool>,
  last_allocated: Int = 0,
  inodes: Map<Int, Inode> = Map(),
  tree: Tree = Map(),
  numbers: Map<Text, Int> = Map(),
}

fn Builder.allocate(edit self) -> Int {
  @last_allocated += @used[@last_allocated..].find(false)
    else panic("the sample is too small for its files")
  @used[@last_allocated] = true
  @last_allocated
}

fn Builder.put(edit self, at: Int, bytes: [u8]) { @image[at..at + bytes.size].copy_from(bytes) }

fn Builder.store(edit self, number: Int, blocks: [List<u8>]) {
  var runs = List<Run>()
  for position, bytes in blocks {
    runs.push(Run { position, start: @allocate(), count: 1 })
    @put(runs[position].start * 1024, bytes)
  }

  encoded = block_map.encode(runs, 1024, () => @allocate())
  for (block, bytes) in encoded.pointer_blocks { @put(block * 1024, bytes) }
  @inodes[number].set_slots(encoded.slots)
  @inodes[number].charge_for(blocks.size + encoded.pointer_blocks.size, 1024)
}

fn Builder.new_inode(edit self, item: Item, kind: Kind, text: Str) -> Int {
  number = if item.path == "" { 2 } else { 10 + @inodes.size }
  is_inline = kind == :symlink and text.size < 60
  var raw = List.filled(@shape.inode_size, u8(0))
  raw.store_le16(0, (kind.mode << 12) | 0o755)
  raw.store_le32(4, u32(text.size))
  raw.store_le32(16, item.modified)
  if is_inline { raw[40..40 + text.size].copy_from(text) }
  @inodes[number] = Inode(raw)
  @inodes[number].set_owner(Owner { user: item.user, group: item.group })
  if not is_inline {
    @store(number, text.bytes.chunks(1024).map(chunk => copy chunk))
  }

  number
}

fn Builder.link(edit self, number: Int) { @inodes[number].set_links(@inodes[number].links() + 1) }

fn Builder.add(edit self, item: Item) {
  (above, name) = item.path.cut_last('/')
  if name is not none and not @numbers.has(above) { @add(Item { path: above, content: :folder }) }
  number = match item.content {
    :file(text) => @new_inode(item, :file, text)
    :folder => @new_inode(item, :folder, "")
    :symlink(target) => @new_inode(item, :symlink, target)
    :hard_link(path) => @numbers[path]
  }

  @numbers[item.path] = number
  parent = @numbers[above]
  if name is some(last) {
    @tree[parent].entries[last.bytes] = number
    @link(number)
  }

  if item.content is :folder {
    @tree[number] = Folder { parent }
    @link(number)
    @link(parent)
  }
}

// Returns a bitmap's block, with ones after the given bits.
fn bitmap(bits: [Bool]) -> List<u8> {
  var bytes = List.filled(1024, u8(0xff))
  for i, bit in bits {
    if not bit { bytes[i / 8] ^= u8(1) << (i % 8) }
  }

  bytes
}

// Paths start with a slash.
pub fn image(items: [Item], shape: Shape = Shape {}) -> List<u8> {
  Shape { blocks, blocks_per_group, inodes_per_group, inode_size, id } = shape
  groups = (blocks - 1).ceil_div(blocks_per_group)
  table_blocks = inodes_per_group * inode_size / 1024
  header = 1 + groups.ceil_div(32)
  var builder = Builder {
    shape,
    image: List.filled(blocks * 1024, u8(0)),
    used: List.filled_by(
      blocks,
      b => b == 0 or (b - 1) % blocks_per_group < header + 2 + table_blocks,
    ),
  }

  builder.add(Item { path: "", content: :folder })
  for item in items { builder.add(item) }
  for number, listing in copy builder.tree {
    encoded =
      folder.encode(number, listing, 1024, n => builder.inodes[n].kind() else panic("no kind"))
    builder.store(number, encoded)
    builder.inodes[number].set_size(u64(encoded.size * 1024))
  }

  var headers = List.filled(1024 + groups * 32, u8(0))
  for (at, value) in [
    (0, groups * inodes_per_group),
    (4, blocks),
    (20, 1),
    (32, blocks_per_group),
    (40, inodes_per_group),
    (56, 0x1_ef53),
    (76, 1),
    (84, 11),
    (88, inode_size),
    (96, 2),
    (104, Int(id)),
  ] {
    headers.store_le32(at, u32(value))
  }

  for group in 0..groups {
    start = 1 + group * blocks_per_group
    for i in 0..3 {
      headers.store_le32(1024 + group * 32 + i * 4, u32(start + header + i))
    }

    numbers = List.filled_by(inodes_per_group, i => group * inodes_per_group + i + 1)
    block_bitmap = bitmap(builder.used[start..min(start + blocks_per_group, blocks)])
    builder.put((start + header) * 1024, block_bitmap)
    builder.put(
      (start + header + 1) * 1024,
      bitmap(numbers.map(n => n < 11 or builder.inodes.has(n))),
    )
    for i, number in numbers {
      found = copy builder.inodes.get(number) else continue
      builder.put((start + header + 2) * 1024 + i * inode_size, found.raw)
    }
  }

  for group in 0..groups { builder.put((1 + group * blocks_per_group) * 1024, headers) }
  take builder.image
}

// Reads an image by way of the test's disk.
pub fn volume_of(bytes: [u8]) -> Volume {
  io.save("sample", bytes)
  opened = devices.open(["sample"], :look)
  volume.read(opened.joined())
}
