// Compares whole merges with a plain model, which knows only paths and the bytes in files.
import io
import system { FakeDisk }
import ./browse
import ./changes
import ./clashes { Side }
import ./devices { Unusable }
import ./ext/volume
import ./joining { Policy }
import ./layout { Misfit }
import ./merge_journal { TooFewFreeBlocks }
import ./merging
import ./offsets
import ./owners
import ./paths
import ./samples { Item, Shape, access_list, crowded, file, image, user_attribute, volume_of }

with Fs, Disk, FileInfo, FileControl = FakeDisk.new()

type Part = a | b | c
type Depth = Int where 1 <= it <= 3
type Extra = Int where 0 <= it <= 70

data Drawn {
  parts: [Part; 3],
  depth: Depth,
  is_folder: Bool,
  is_long: Bool,
  is_recent: Bool,
  is_form: Bool,  // Its text is one that other files have too, on either volume.
}

data DrawnVolume {
  items: List<Drawn>,
  extra_blocks: Extra,
  has_large_inodes: Bool,
  has_journal: Bool,
  has_extents: Bool,
  has_checksums: Bool,
  has_unwritten_block: Bool,  // It's the second block of each long file, if there are extents.
  has_hard_links: Bool,       // Files that are alike are one file.
}

fn DrawnVolume.unwritten(self) -> List<Int> {
  if @has_extents and @has_unwritten_block { [1] } else { [] }
}

fn visible(item: Item) -> samples.Content {
  if item.content is :file(text) and text.size > 2048 and item.unwritten == [1] {
    return :file(text[..1024] + "\0".repeat(1024) + text[2048..])
  }

  item.content
}

// Lists every folder too, and leaves out what would be inside a file or is there already.
fn items_of(drawn: DrawnVolume, label: Str) -> Map<Text, Item> {
  var items = Map<Text, Item>()
  for entry in drawn.items.first_items(10) {
    var path = ""
    for level in 0..entry.depth {
      path.add("/{entry.parts[level].name}")
      title = if entry.is_form { "form" } else { "{label}{path}" }
      text = title.pad_end(if entry.is_long { 13_000 } else { 20 }, '.')
      item = items.get_or_insert(path, Item {
        path,
        content: if entry.is_folder or level + 1 < entry.depth { :folder } else { :file(text) },
        modified: u32(Int(entry.is_recent)),
        unwritten: drawn.unwritten(),
      })

      if item.content is not :folder { break }
    }
  }

  items
}

fn image_of(drawn: DrawnVolume, label: Str) -> List<u8> {
  inode_size = if drawn.has_large_inodes { 256 } else { 128 }
  items = items_of(drawn, label).values()
  linked = items.map(item => {
    alike = items.first_where(other => Item { ..other, path: item.path } == item) else item
    is_link = drawn.has_hard_links and item.content is :file(_) and alike.path != item.path
    if is_link { Item { ..item, content: :hard_link(alike.path) } } else { item }
  })

  image(linked, Shape {
    blocks: 230 + drawn.extra_blocks,
    blocks_per_group: 160,
    inode_size,
    journal_blocks: if drawn.has_journal { 5 } else { 0 },
    has_extents: drawn.has_extents,
    read_only_features: if drawn.has_checksums { samples.metadata_csum } else { 0 },
  })
}

// Finds the first part of the path at which the volumes clash, and marks it if this side loses.
fn model_path(
  path: Str,
  side: Str,
  first: Map<Text, Item>,
  second: Map<Text, Item>,
  policy: Policy,
) -> Text {
  for end in 2..=path.size by 2 {
    ours = first.get(path[..end]) else break
    theirs = second.get(path[..end]) else break
    if ours.content is :folder and theirs.content is :folder { continue }
    second_wins = policy == :second or (policy == :newer and theirs.modified > ours.modified)
    if second_wins == (side == "first") { return "{path[..end]}.from-{side}{path[end..]}" }
    break
  }

  path
}

// Every drawn file has the same owner, permissions and attributes.
fn is_duplicate(path: Str, first: Map<Text, Item>, second: Map<Text, Item>) -> Bool {
  first.get(path) is some(ours)
    and second.get(path) is some(theirs)
    and ours.content is :file(_)
    and visible(ours) == visible(theirs)
}

fn stored_contents() -> Map<Text, samples.Content> {
  pair = devices.open(["a", "b"], :look)
  after = volume.read(pair.joined())
  var found = Map<Text, samples.Content>()
  paths.walk(after.tree, 2, "", (path, number) => {
    var bytes = List<u8>()
    is_file = after.files[number].kind == :file
    if is_file {
      browse.read_contents(pair.joined(), after, after.files[number], piece => bytes.extend(piece))
    }

    found[path.utf8_lossy()] = if is_file { :file(bytes.utf8_lossy()) } else { :folder }
  })

  found
}

// Returns the report.
fn merge(
  first: [u8],
  second: [u8],
  policy: Policy,
  table: Str = "user 0 0\ngroup 0 0",
  drops_duplicates: Bool = false,
) -> Text {
  io.save("a", first)
  io.save("b", second)
  pair = devices.open(["a", "b"], :change)
  prepared = merging.prepare(pair, owners.parse(table), policy, drops_duplicates)
  prepared.transaction.write(pair)
  changes.report(prepared.changes)
}

fn expect_data_untouched(device: Str, before: [u8]) {
  after = copy Fs.files[device]
  expect after.size == before.size
  for block in volume_of(before).data_blocks.iter() {
    expect after[block * 1024..(block + 1) * 1024] == before[block * 1024..(block + 1) * 1024]
  }
}

fn expect_as_modeled(
  ours: DrawnVolume,
  theirs: DrawnVolume,
  policy: Policy,
  drops_duplicates: Bool,
) {
  first = items_of(ours, "first")
  second = items_of(theirs, "second")
  var contents = Map<Text, samples.Content>(), moves = List<Text>(), dropped = List<Text>()
  for (side, items) in [("first", first), ("second", second)] {
    for path, item in items {
      if drops_duplicates and is_duplicate(path, first, second) {
        contents[path] = visible(item)
        if side == "second" { dropped.push("duplicate\tsecond\t{path}\t{path}") }
        continue
      }

      new_path = model_path(path, side, first, second, policy)
      contents[new_path] = visible(item)
      if new_path != path { moves.push("{side}\t{path}\t{new_path}") }
    }
  }

  report = merge(
    image_of(ours, "first"),
    image_of(theirs, "second"),
    policy,
    drops_duplicates: drops_duplicates,
  )
  expect stored_contents() == contents
  expect report.lines().filter(line => line.starts_with("duplicate")).map(line => "{line}")
    == dropped.sorted()
  listed = report.lines().filter(line => not line.starts_with("merged") and not dropped.has(line))
  expect listed.filter_map(line => line.cut('\t').1).map(rest => "{rest}").sorted()
    == moves.sorted()
  expect_data_untouched("a", image_of(ours, "first"))
  expect_data_untouched("b", image_of(theirs, "second"))

  after = volume_of(Fs.files["a"] + Fs.files["b"])
  expect (after.journal is not none) == (ours.has_journal or theirs.has_journal)
  expect after.superblock.has(:extent) == (ours.has_extents or theirs.has_extents)
  expect after.superblock.has(:metadata_csum) == (ours.has_checksums or theirs.has_checksums)
}

test "a merge matches the model" (ours: DrawnVolume, theirs: DrawnVolume, policy: Policy) {
  expect_as_modeled(ours, theirs, policy, false)
}

test "a merge that drops duplicates matches the model" (
  ours: DrawnVolume,
  theirs: DrawnVolume,
  policy: Policy,
) {
  // Some of the second's items are the first's, or few would be duplicates.
  items = theirs.items.first_items(3) + ours.items
  expect_as_modeled(ours, DrawnVolume { ..theirs, items }, policy, true)
}

// With 52 blocks in its file, a sample has no free block.
fn nearly_full(free_blocks: Int) -> List<u8> {
  image([file("/d/big", "x".repeat((52 - free_blocks) * 1024))])
}

test "nearly full volumes can be joined, and full ones are refused untouched" {
  _ = merge(nearly_full(3), nearly_full(3), :first)
  expect stored_contents().size == 3

  // The second's boot block is free too.
  free = each(0, 2)
  expect merge(nearly_full(free), nearly_full(free), :first) fails TooFewFreeBlocks {
    needed: 7,
    found,
  } and found == 2 * free + 1

  expect Fs.files["a"] == nearly_full(free) and Fs.files["b"] == nearly_full(free)
}

test "a duplicate's data blocks are no room for the merge that drops it" {
  full = nearly_full(0)
  expect merge(full, full, :first, drops_duplicates: true) fails TooFewFreeBlocks { found: 1, .. }
  expect Fs.files["a"] == full and Fs.files["b"] == full

  _ = merge(nearly_full(3), nearly_full(3), :first, drops_duplicates: true)
  expect stored_contents().size == 2
  expect_data_untouched("b", nearly_full(3))
}

test "freeing space never gets a merge refused" {
  (first_count, second_count) = each((64, 64), (96, 48), (48, 96))
  (first_size, second_size) = each((128, 128), (128, 256), (256, 128))

  // These long names make the root grow.
  named = List.filled_by(each(0, 24), i => file("/" + "{i}".pad_end(240, 'x'), ""))
  var was_joined = false
  for free in 0..32 {
    first = crowded(first_count, first_size, named, free)
    second = crowded(second_count, second_size, named, free)
    _ = merge(first, second, :first) catch failure {
      expect not was_joined
      expect failure is TooFewFreeBlocks(_) | Misfit(:no_room)
      continue
    }

    was_joined = true
    expect stored_contents().size == 2 * named.size + 2
  }

  expect was_joined
}

// Where each part of the next test's sample starts, and how many of its bytes mean something
const bookkeeping: List<(Int, Int)> = [
  (offsets.superblock_start, 240),
  (offsets.descriptors, 32),
  (offsets.block_bitmap, 8),
  (offsets.inode_bitmap, 4),
  (offsets.inode_table, 1920),
  (offsets.block(23), 12),  // /d/long's pointers
  (offsets.block(24), 64),  // The root
  (offsets.block(25), 64),  // /d
]

test "a volume with a damaged byte is refused, or else merged soundly" (
  part: u8,
  at: u16,
  byte: u8,
  is_first: Bool,
) {
  sound = image([
    file("/d/long", "x".repeat(14 * 1024)),
    Item { path: "/d/link", content: :symlink("long") },
    Item { path: "/again", content: :hard_link("/d/long") },
  ])

  var damaged = copy sound
  (start, size) = bookkeeping[Int(part) % bookkeeping.size]
  damaged[start + Int(at) % size] = byte
  (first, second) = if is_first { (damaged, sound) } else { (sound, damaged) }
  _ = merge(first, second, :first) catch failure {
    expect failure is Unusable(_) | owners.Problem(_) | Misfit(_)
    expect Fs.files["a"] == first and Fs.files["b"] == second
    return
  }

  expect_data_untouched("a", first)
  expect_data_untouched("b", second)
}

// These are /a's inode, the start of its attribute block, and the values at that block's end.
const large_inode_at = offsets.inode_table + 10 * 256
const attribute_block_at = offsets.block(13)
const values_at = offsets.block(14) - 20

fn with_attributes() -> List<u8> {
  both = [access_list([(0, 4)], []), user_attribute("x", "text")]
  image([Item { ..file("/a", ""), in_inode: both, in_block: both }], Shape { inode_size: 256 })
}

// The audit panics if it finds fault, so this also shows that it passes all that the reader does.
test "a volume with any bit changed in an inode or its attributes is refused, or merged soundly" {
  sound = with_attributes()
  (start, size) = each((large_inode_at, 256), (attribute_block_at, 76), (values_at, 20))
  bit = u8(1) << each(0..8)
  var merged = 0
  for at in start..start + size {
    var damaged = copy sound
    damaged[at] ^= bit
    _ = merge(image([]), damaged, :first, "user 0 5\ngroup 0 6") catch failure {
      expect failure is Unusable(_) | owners.Problem(_)
      expect Fs.files["a"] == image([]) and Fs.files["b"] == damaged
      continue
    }

    merged += 1
    was = volume_of(damaged)
    now = volume_of(Fs.files["a"] + Fs.files["b"])
    expect now.other_attributes(now.files[11].inode) == was.other_attributes(was.files[11].inode)
  }

  // The values' hashes show every change to them.
  if start == values_at { expect merged == 0 } else { expect 0 < merged < size }
}

test "with checksums, a change to any byte of the bookkeeping is refused before any write" {
  item = Item { ..file("/d/long", "x".repeat(5 * 1024)), in_block: [user_attribute("x", "text")] }
  sound = image([item], Shape {}.as_ext4())
  found = volume_of(sound)
  (start, size) = each(
    (offsets.superblock_start, 1024),
    (offsets.descriptors, 32),
    (offsets.block_bitmap, 8),
    (offsets.inode_bitmap, 4),
    (offsets.inode_start(2), 128),   // The root
    (offsets.inode_start(8), 128),   // The journal
    (offsets.inode_start(11), 256),  // /d and /d/long
    (found.attribute_blocks.keys()[0] * 1024, 1024),
    (found.files[12].map.pointer_blocks[0] * 1024, 1024),
    (found.files[11].map.runs[0].start * 1024, 1024),
  )

  side = each(Side.all)
  for at in start..start + size {
    var damaged = copy sound
    damaged[at] ^= 1
    (first, second) = if side == :first { (damaged, sound) } else { (sound, damaged) }
    expect merge(first, second, :first) fails Unusable { device, .. } and device == Int(side)
    expect Fs.files["a"] == first and Fs.files["b"] == second
  }
}
