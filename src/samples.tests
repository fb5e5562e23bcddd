// Makes small volumes for tests, laid out as mke2fs lays them out. Blocks have 1024 bytes.
import io
import ./devices { Devices }
import ./duplicates
import ./ext/attributes
import ./ext/block_map { Run }
import ./ext/checksum { Sum }
import ./ext/extents
import ./ext/folder { Folder, Tree }
import ./ext/group
import ./ext/inode { Inode, Kind, Owner }
import ./ext/superblock
import ./ext/volume { Volume }
import ./joining { Job }
import ./owners { Table }

// It takes 14 blocks, so a file that has it needs a pointer block. No two of its blocks are alike.
pub const long_text: Text = List.filled_by(3000, i => "{i} ").join("")

pub type Content = file(Text) | folder | symlink(Text) | hard_link(Text)

pub data Attribute { kind: u8, name: Text, value: List<u8> }

pub fn user_attribute(name: Str, value: Str) -> Attribute {
  Attribute { kind: 1, name, value: copy value.bytes }
}

// Each user and group is given as its number and its permissions.
pub fn access_list(users: [(u32, u32)], groups: [(u32, u32)]) -> Attribute {
  var value = List<u8>()
  for word in [u32(1), 0x6_0001] { value.put_le32(word) }
  for (tag, people) in [(u32(2), users), (u32(8), groups)] {
    for (number, permissions) in people {
      value.put_le32(tag | (permissions << 16))
      value.put_le32(number)
    }
  }

  Attribute { kind: 2, name: "", value }
}

// Any folders above the path are made too, and belong to root.
pub data Item {
  path: Text,
  content: Content,
  user: u32 = 0,
  group: u32 = 0,
  permissions: u16 = 0o755,
  flags: u32 = 0,
  modified: u32 = 0,
  unwritten: List<Int> = [],       // These blocks have their text, but are only reserved.
  holes: List<Int> = [],           // These are left out.
  in_inode: List<Attribute> = [],  // These need inodes of 256 bytes.
  in_block: List<Attribute> = [],
}

pub fn file(path: Str, text: Str) -> Item { Item { path, content: :file(text) } }

pub const huge_file = 0x8
pub const dir_nlink = 0x20
pub const metadata_csum = 0x400

pub data Shape {
  blocks: Int = 64,
  blocks_per_group: Int = 64,
  inodes_per_group: Int = 32,
  inode_size: Int = 128,
  id: u8 = 1,
  journal_blocks: Int = 0,
  read_only_features: Int = 0,
  has_extents: Bool = false,  // Each block is an extent of its own.
}

pub fn Shape.as_ext4(self) -> Shape {
  Shape {
    ..self,
    journal_blocks: 2,
    has_extents: true,
    read_only_features: huge_file | dir_nlink | metadata_csum,
  }
}

fn Shape.seed(self) -> Sum? {
  if (@read_only_features & metadata_csum) == 0 { return none }
  Sum {}.add([@id]).add([u8(0); 15])
}

type Builder {
  shape: Shape,
  image: List<u8>,
  used: List<Bool>,
  last_allocated: Int = 0,
  inodes: Map<Int, Inode> = Map(),
  tree: Tree = Map(),
  numbers: Map<Text, Int> = Map(),
}

fn Builder.allocate(edit self) -> Int {
  @last_allocated += @used[@last_allocated..].find(false)
    else panic("the sample is too small for its files")
  @used[@last_allocated] = true
  @last_allocated
}

fn Builder.put(edit self, at: Int, bytes: [u8]) { @image[at..at + bytes.size].copy_from(bytes) }

fn Builder.inode_seed(self, number: Int) -> Sum? { @inodes[number].seed(number, try @shape.seed()) }

fn Builder.store(
  edit self,
  number: Int,
  blocks: [List<u8>],
  unwritten: [Int] = [],
  holes: [Int] = [],
) {
  var runs = List<Run>()
  for position, bytes in blocks {
    if holes.has(position) { continue }
    start = @allocate()
    runs.push(Run { position, start, count: 1, is_written: not unwritten.has(position) })
    @put(start * 1024, bytes)
  }

  encoded = if @shape.has_extents {
    extents.encode(runs, 1024, () => @allocate())
  } else {
    block_map.encode(runs, 1024, () => @allocate())
  }

  for (block, bytes) in encoded.pointer_blocks {
    @put(block * 1024, bytes)
    if @shape.has_extents and @inode_seed(number) is some(seed) {
      @put(block * 1024, extents.sealed(bytes, 1024, seed))
    }
  }

  @inodes[number].set_slots(encoded.slots)
  @inodes[number].charge_for(runs.size + encoded.pointer_blocks.size, 1024)
}

fn hash_of(name: Str, padded_value: [u8]) -> u32 {
  var hash = u32(0)
  for byte in name.bytes { hash = hash.rotate_left(5) ^ u32(byte) }
  for word in padded_value.chunks(4) { hash = hash.rotate_left(16) ^ word.load_le32(0) }
  hash
}

// The values go at the end, as Linux puts them.
fn pack(listed: [Attribute], entries_at: Int, has_hashes: Bool, edit area: [u8]) {
  var at = entries_at, value_at = area.size
  for Attribute { kind, name, value } in listed {
    value_at -= value.size.round_up(4)
    area[value_at..value_at + value.size].copy_from(value)
    area[at..at + 2].copy_from([u8(name.size), kind])
    area.store_le16(at + 2, u16(value_at))
    area.store_le32(at + 8, u32(value.size))
    hash = hash_of(name, area[value_at..value_at + value.size.round_up(4)])
    if has_hashes { area.store_le32(at + 12, hash) }
    area[at + 16..at + 16 + name.size].copy_from(name)
    at += 16 + name.size.round_up(4)
  }
}

fn Builder.add_attributes(edit self, item: Item, edit raw_inode: [u8]) {
  if not item.in_inode.is_empty() {
    raw_inode.store_le16(128, 32)
    raw_inode.store_le32(160, 0xea02_0000)
    pack(item.in_inode, 0, false, edit raw_inode[164..])
  }

  if not item.in_block.is_empty() {
    block = @allocate()
    raw_inode.store_le32(104, u32(block))
    for i, word in [u32(0xea02_0000), 1, 1] { @image.store_le32(block * 1024 + i * 4, word) }
    pack(item.in_block, 32, true, edit @image[block * 1024..(block + 1) * 1024])
    if @shape.seed() is some(seed) {
      attributes.seal(edit @image[block * 1024..(block + 1) * 1024], block, seed)
    }
  }
}

fn Builder.map_flag(self) -> u32 {
  if @shape.has_extents { 0x8_0000 } else { 0 }
}

fn Builder.new_inode(edit self, item: Item, kind: Kind, text: Str) -> Int {
  number = if item.path == "" {
    2
  } else {
    11 + @inodes.size - if @inodes.has(8) { 2 } else { 1 }
  }

  is_inline = kind == :symlink and text.size < 60
  var raw = List.filled(@shape.inode_size, u8(0))
  raw.store_le16(0, (kind.mode << 12) | item.permissions)
  raw.store_le32(4, u32(text.size))
  raw.store_le32(16, item.modified)
  raw.store_le32(32, item.flags | if is_inline { 0 } else { @map_flag() })
  if is_inline { raw[40..40 + text.size].copy_from(text) }
  @add_attributes(item, edit raw)
  @inodes[number] = Inode(raw)
  @inodes[number].set_owner(Owner { user: item.user, group: item.group })
  if is_inline {
    @inodes[number].charge_for(0, 1024)
  } else {
    @store(number, text.bytes.chunks(1024).map(chunk => copy chunk), item.unwritten, item.holes)
  }

  number
}

fn Builder.link(edit self, number: Int) { @inodes[number].set_links(@inodes[number].links() + 1) }

fn Builder.add(edit self, item: Item) {
  (above, name) = item.path.cut_last('/')
  if name is not none and not @numbers.has(above) { @add(Item { path: above, content: :folder }) }
  number = match item.content {
    :file(text) => @new_inode(item, :file, text)
    :folder => @new_inode(item, :folder, "")
    :symlink(target) => @new_inode(item, :symlink, target)
    :hard_link(path) => @numbers[path]
  }

  @numbers[item.path] = number
  parent = @numbers[above]
  if name is some(last) {
    @tree[parent].entries[last.bytes] = number
    @link(number)
  }

  if item.content is :folder {
    @tree[number] = Folder { parent }
    @link(number)
    @link(parent)
  }
}

fn Builder.add_journal(edit self) {
  var blocks = List.filled(@shape.journal_blocks, List<u8>())
  var raw = List.filled(@shape.inode_size, u8(0))
  for word in [0xc03b_3998, 4, 0, 1024, blocks.size, 1, 1] { blocks[0].put_be32(u32(word)) }
  raw.store_le16(0, Kind.file.mode << 12)
  raw.store_le32(32, @map_flag())
  @inodes[8] = Inode(raw)
  @inodes[8].set_size(u64(blocks.size * 1024))
  @link(8)
  @store(8, blocks)
}

// Returns a bitmap's block, with ones after the given bits.
fn bitmap(bits: [Bool]) -> List<u8> {
  var bytes = List.filled(1024, u8(0xff))
  for i, bit in bits {
    if not bit { bytes[i / 8] ^= u8(1) << (i % 8) }
  }

  bytes
}

// Paths start with a slash.
pub fn image(items: [Item], shape: Shape = Shape {}) -> List<u8> {
  Shape { blocks, blocks_per_group, inodes_per_group, inode_size, id, .. } = shape
  groups = (blocks - 1).ceil_div(blocks_per_group)
  table_blocks = inodes_per_group * inode_size / 1024
  header = 1 + groups.ceil_div(32)
  var builder = Builder {
    shape,
    image: List.filled(blocks * 1024, u8(0)),
    used: List.filled_by(
      blocks,
      b => b == 0 or (b - 1) % blocks_per_group < header + 2 + table_blocks,
    ),
  }

  builder.add(Item { path: "", content: :folder })
  if shape.journal_blocks > 0 { builder.add_journal() }
  for item in items { builder.add(item) }
  for number, listing in copy builder.tree {
    encoded = folder.encode(
      number,
      listing,
      1024,
      n => builder.inodes[n].kind() else panic("no kind"),
      builder.inode_seed(number),
    )
    builder.store(number, encoded)
    builder.inodes[number].set_size(u64(encoded.size * 1024))
  }

  var headers = List.filled(1024 + groups * 32, u8(0))
  for (at, value) in [
    (0, groups * inodes_per_group),
    (4, blocks),
    (20, 1),
    (32, blocks_per_group),
    (40, inodes_per_group),
    (56, 0x1_ef53),
    (76, 1),
    (84, 11),
    (88, inode_size),
    (92, if shape.journal_blocks > 0 { 4 } else { 0 }),
    (96, if shape.has_extents { 0x42 } else { 2 }),
    (100, shape.read_only_features),
    (104, Int(id)),
    (224, if shape.journal_blocks > 0 { 8 } else { 0 }),
  ] {
    headers.store_le32(at, u32(value))
  }

  superblock.seal(edit headers[..1024])
  geometry = superblock.parse(headers[..1024]).geometry catch _ { panic("the shape is wrong") }
  for index in 0..groups {
    start = 1 + index * blocks_per_group
    edit descriptor = headers[1024 + index * 32..1024 + (index + 1) * 32]
    for i in 0..3 { descriptor.store_le32(i * 4, u32(start + header + i)) }

    numbers = List.filled_by(inodes_per_group, i => index * inodes_per_group + i + 1)
    block_bitmap = bitmap(builder.used[start..min(start + blocks_per_group, blocks)])
    inode_bitmap = bitmap(numbers.map(n => n < 11 or builder.inodes.has(n)))
    builder.put((start + header) * 1024, block_bitmap)
    builder.put((start + header + 1) * 1024, inode_bitmap)
    if shape.seed() is some(seed) {
      group.seal(edit descriptor, index, block_bitmap, inode_bitmap, geometry, seed)
    }

    for i, number in numbers {
      var raw = copy (builder.inodes.get(number) else continue).raw
      if shape.seed() is some(seed) { inode.seal(edit raw, number, seed) }
      builder.put((start + header + 2) * 1024 + i * inode_size, raw)
    }
  }

  for index in 0..groups { builder.put((1 + index * blocks_per_group) * 1024, headers) }
  take builder.image
}

// Reads an image by way of the test's disk.
pub fn volume_of(bytes: [u8]) -> Volume {
  io.save("sample", bytes)
  opened = devices.open(["sample"], :look)
  volume.read(opened.joined())
}

// Returns a volume of one group. After the items it has /big, which leaves this many blocks free.
pub fn crowded(
  inodes_per_group: Int,
  inode_size: Int,
  items: [Item],
  free_blocks: Int,
) -> List<u8> {
  shape = Shape { blocks: 128, blocks_per_group: 128, inodes_per_group, inode_size }
  room = 126 - volume_of(image(items, shape)).used_blocks.count()
  image(items + [file("/big", "x".repeat((room - free_blocks) * 1024))], shape)
}

// Two devices on the test's disk, the volume that each holds, and a table of the second's owners.
pub data Pair { devices: Devices, first: Volume, second: Volume, table: Table }

// Saves the images as the devices a and b, and reads them.
pub fn pair_of(first_image: [u8], second_image: [u8], table: Str = "user 0 0\ngroup 0 0") -> Pair {
  io.save("a", first_image)
  io.save("b", second_image)
  opened = devices.open(["a", "b"], :look)
  first = volume.read(opened.only(0))
  second = volume.read(opened.only(1))
  Pair { devices: opened, first, second, table: owners.parse(table) }
}

// The first's file keeps any name that both volumes use.
pub fn Pair.job(self, drops_duplicates: Bool = false) -> Job {
  var job = Job { first: @first, second: @second, owners: @table, policy: :first }
  if drops_duplicates {
    job.duplicates = duplicates.find(@first, @second, @table, @devices)
  }

  job
}
