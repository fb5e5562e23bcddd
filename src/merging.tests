import bitset { BitSet }
import io
import system { FakeDisk }
import ./browse
import ./paths
import ./offsets
import ./samples { Item, Shape, access_list, file, image, long_text, volume_of }

with Fs, Disk, FileInfo, FileControl = FakeDisk.new()

fn save_samples(first: Shape = Shape {}, second: Shape = Shape {}) {
  io.save("a", image([file("/d/same", "one"), file("/d/a", long_text)], first))
  io.save("b", image([file("/d/same", "two"), file("/e/b", long_text)], Shape {
    ..second,
    id: 2,
    inode_size: 256,
  }))
}

fn merge(first: Path, second: Path) {
  pair = devices.open([first, second], :change)
  match progress(pair) {
    :not_started =>
      prepare(pair, owners.parse("user 0 5\ngroup 0 6"), :first).transaction.write(pair)
    :interrupted(marked_superblock, found) =>
      commit.finish(pair, marked_superblock, resume(pair, found))
    :finished => commit.confirm(pair)
  }
}

fn expect_files(first: Path, second: Path, files: [(Str, Str)]) {
  pair = devices.open([first, second], :look)
  after = volume.read(pair.joined())
  for (path, text) in files {
    var found = List<u8>()
    number = paths.find(after.tree, path) else panic("{path} is lost")
    browse.read_contents(pair.joined(), after, after.files[number], piece => found.extend(piece))
    expect found == text.bytes
  }
}

fn expect_merged() {
  expect volume_of(Fs.files["a"] + Fs.files["b"]).files.size == 7
  expect_files("a", "b", [
    ("/d/same", "one"),
    ("/d/same.from-second", "two"),
    ("/d/a", long_text[..]),
    ("/e/b", long_text[..]),
  ])
}

// Stops a merge once the device `marked` has its marker. The second gets one before the first.
fn interrupt(first: Str, second: Str, marked: Str) {
  before = copy Fs.files
  for changes_allowed in 0..100 {
    for device in [first, second] { io.save("./{device}", before[device]) }
    Disk.power_loss_after = changes_allowed
    merge("./{first}", "./{second}") catch io.Error(_) {}
    Disk.restart(0)
    if marker.read(offsets.superblock_of(Fs.files[marked])) is not none { return }
  }

  panic("the merge never got that far")
}

// Stops a merge of the samples once both superblocks are marked.
fn interrupt_merge() {
  save_samples()
  interrupt("a", "b", marked: "a")
}

test "power cuts at any two points lose nothing" {
  save_samples()
  seed = each(0..4)
  for changes_allowed in [each(0..32), each(1, 6, 11)] {
    Disk.power_loss_after = changes_allowed
    merge("a", "b") catch io.Error(_) {}
    Disk.restart(seed)
  }

  merge("a", "b")
  Disk.restart(0)
  expect_merged()
}

fn has_same_blocks(device: Str, before: [u8], blocks: BitSet) -> Bool {
  now = copy Fs.files[device]
  blocks.list().all(block => now[block * 1024..][..1024] == before[block * 1024..][..1024])
}

test "after a power cut, a device that isn't marked is its old volume or starts the joined one" {
  save_samples()
  before = copy Fs.files
  Disk.power_loss_after = each(0..32)
  merge("a", "b") catch io.Error(_) {}
  Disk.restart(each(0..4))

  is_joined = progress(devices.open(["a", "b"], :look)) is :finished
  if is_joined { expect_merged() }
  for device in ["a", "b"] {
    was = volume_of(before[device])
    is_marked = marker.read(offsets.superblock_of(Fs.files[device])) is not none
    expect has_same_blocks(device, before[device], was.data_blocks)
    expect is_marked or is_joined or has_same_blocks(device, before[device], was.used_blocks)
  }
}

test "a write or a sync that fails, and then a power cut in the next run, lose nothing" {
  save_samples()
  Disk.failing_changes = [each(0..31)]
  merge("a", "b") catch io.Error(_) {}

  // What a failed sync has lost still reads back in this run.
  Disk.failing_changes = []
  Disk.power_loss_after = each(1, 4, 8, 12, 31)
  merge("a", "b") catch io.Error(_) {}
  Disk.restart(each(0..2))

  merge("a", "b")
  Disk.restart(0)
  expect_merged()
}

test "a merge of the samples ends before the last power cut that the other tests try" {
  save_samples()
  Disk.power_loss_after = 31
  merge("a", "b")
}

test "with ext4, power cuts lose nothing, and leave no superblock with a wrong checksum" {
  (plain, ext4) = (Shape {}, Shape {}.as_ext4())
  (first, second) = each((ext4, ext4), (plain, ext4), (ext4, plain))
  save_samples(first, second)
  seed = each(0..3)
  last_cut = 36
  for changes_allowed in [each(0..=last_cut), each(1, 6)] {
    Disk.power_loss_after = changes_allowed
    merge("a", "b") catch io.Error(_) { expect changes_allowed != last_cut }
    Disk.restart(seed)
    for device in ["a", "b"] {
      raw = offsets.superblock_of(Fs.files[device])
      expect not superblock.has_feature(raw, :metadata_csum)
        or raw.load_le32(offsets.SuperblockField.checksum.at) == superblock.checksum(raw)
    }
  }

  merge("a", "b")
  Disk.restart(0)
  expect_merged()
}

test "an unfinished merge isn't finished if a checksum or the volume's journal has gone wrong" {
  save_samples(Shape {}.as_ext4(), Shape {}.as_ext4())
  before_merge = volume_of(Fs.files["a"])
  interrupt("a", "b", marked: "a")
  (at, words) = each(
    (before_merge.files[13].map.pointer_blocks[0] * 1024 + 500, "the wrong checksum"),
    (offsets.volume_journal(:first_change), "to be replayed"),
  )
  Fs.files["a"][at] ^= 1
  before = copy Fs.files
  expect merge("a", "b") fails Unusable { reason, .. } and reason.contains(words)
  expect Fs.files == before
}

test "an unfinished merge goes on only with the same devices, in the same order" {
  interrupt_merge()
  io.save("c", image([], Shape { id: 3 }))
  before = copy Fs.files
  (first, second, side) = each(
    ("a", "c", Side.second),
    ("b", "a", Side.first),
    ("c", "b", Side.second),
    ("c", "a", Side.second),
  )
  expect merge("./{first}", "./{second}") fails Unusable { device, .. } and device == Int(side)
  expect Fs.files == before
}

test "an unfinished merge isn't finished from a damaged journal" {
  interrupt_merge()
  note = marker.read(offsets.superblock_of(Fs.files["a"])) else panic("there is no marker")
  Fs.files["a"][note.journal.head * 1024 + 100] ^= 1
  before = copy Fs.files
  expect merge("a", "b") fails Unusable { device: 0, .. }
  expect Fs.files == before
}

// Changes the patch in an interrupted merge's journal, and gives the markers its new checksum.
fn alter_journal(alter: fn(edit Patch)) {
  pair = devices.open(["a", "b"], :change)
  :interrupted(first, found) = progress(pair) else panic("the merge isn't interrupted")
  var altered = copy found
  alter(edit altered)

  placed = merge_journal.place(altered, BitSet.new(), 110, 128)  // These blocks are free.
  for index, block in placed.blocks {
    var bytes = List.filled(1024, u8(0))
    placed.fill(index, edit bytes)
    pair.write(block * 1024, bytes)
  }

  old_note = marker.read(first) else panic("there is no marker")
  for side in Side.all {
    note = marker.Marker { ..old_note, side, journal: placed.location() }
    pair.write(
      pair.start_of(Int(side)) + offsets.superblock_start,
      marker.marked(raw_superblock(pair, side), note),
    )
  }
}

test "an unfinished merge is finished from a journal that's whole, wherever that is" {
  interrupt_merge()
  alter_journal((edit _) => {})
  merge("a", "b")
  expect_merged()
}

test "an unfinished merge isn't finished if its patch is over either volume's data" {
  interrupt_merge()

  // These are the first blocks of /d/a and /e/b.
  block = each(10, 64 + 14)
  expect (Fs.files["a"] + Fs.files["b"])[block * 1024..].starts_with("0 1 2 ")
  alter_journal((edit found) => found.blocks[block] = [])
  before = copy Fs.files
  expect merge("a", "b") fails Unusable { reason, .. }
    and reason == "its unfinished merge would write over a file or a superblock"
  expect Fs.files == before
}

test "an unfinished merge isn't finished if a file has since been given one of its patch's blocks" {
  interrupt_merge()
  pointer_block = 24
  Fs.files["a"][offsets.block(pointer_block)] = 2  // /d/a now leads to the group descriptors.
  before = copy Fs.files
  expect merge("a", "b") fails Unusable { reason, .. } and reason.contains("block 2 is used twice")
  expect Fs.files == before
}

// Two of these make one group, so the joined volume's tables and bitmaps are all on the first.
fn small_volume(id: u8, path: Str, text: Str) -> List<u8> {
  image([file(path, text)], Shape { id, blocks_per_group: 256 })
}

test "an unfinished merge doesn't go on if the first device has been copied to a larger one" {
  io.save("a", small_volume(1, "/a", "one"))
  io.save("b", image([file("/b", long_text), file("/c", "two")], Shape { id: 2 }))
  interrupt("a", "b", marked: "a")
  Fs.files["a"].grow_by(1024, 0)
  before = copy Fs.files
  expect merge("a", "b") fails Unusable { device: 0, reason }
    and reason == "it had 65536 bytes when the merge began, and has to keep that size"
  expect Fs.files == before
}

test "whenever a device's size changes, a rerun keeps every file or else changes nothing" {
  // Each device has room after its volume, so that it can shrink.
  spare = List.filled(2048, u8(0))
  io.save("a", small_volume(1, "/a", "one") + spare)
  io.save("b", small_volume(2, "/b", long_text) + spare)
  Disk.power_loss_after = each(0..32)
  merge("a", "b") catch io.Error(_) {}
  Disk.restart(0)
  has_begun = progress(devices.open(["a", "b"], :look)) is not :not_started

  device = each("a", "b")
  growth = each(-2048, 100, 1024, 8192)
  original = copy Fs.files[device]
  io.save("./{device}", (original + List.filled(8192, u8(0)))[..original.size + growth])
  before = copy Fs.files
  merge("a", "b") catch _ {
    expect device == "a" and (has_begun or growth % 1024 != 0)
    expect Fs.files == before
    io.save("a", original)
    merge("a", "b")
  }

  expect_files("a", "b", [("/a", "one"), ("/b", long_text[..])])
}

test "a joined volume's second device isn't merged with a copy of the first, or of the whole" {
  io.save("a", small_volume(1, "/a", "one"))
  io.save("b", small_volume(2, "/b", "two"))
  merge("a", "b")
  io.save("copy", each(small_volume(1, "/a", "one"), Fs.files["a"] + Fs.files["b"]))
  before = copy Fs.files
  expect merge("copy", "b") fails Unusable { device: 1, reason }
    and reason == "it's the second device of a merge, and only makes sense after the first"
  expect Fs.files == before
}

test "a merge that barely began isn't called finished because the first has joined another" {
  io.save("a", small_volume(1, "/a", "one"))
  io.save("b", small_volume(2, "/b", "two"))
  io.save("c", small_volume(3, "/c", "six"))
  interrupt("a", "b", marked: "b")
  merge("a", "c")
  expect merge("a", "b") fails Unusable { device: 1, reason }
    and reason == "it doesn't belong with the first device, which was joined with another"

  // The one that was left out can still be added.
  io.save("both", Fs.files["a"] + Fs.files["c"])
  merge("both", "b")
  expect_files("both", "b", [("/a", "one"), ("/b", "two"), ("/c", "six")])
}

test "whichever devices are paired next, success means all their files, and no joined pair changes" {
  for (name, id) in [("a", 1), ("b", 2), ("c", 3), ("twin", 1)] {
    io.save("./{name}", small_volume(u8(id), "/{name}", name))
  }

  Disk.power_loss_after = each(0..32)
  merge("a", "b") catch io.Error(_) {}
  Disk.restart(0)
  is_joined = progress(devices.open(["a", "b"], :look)) is :finished
  var in_use: List<Text> = if is_joined { ["a", "b"] } else { [] }

  other_pair = each(("a", "c"), ("b", "a"), ("b", "c"), ("c", "a"), ("c", "b"), ("twin", "b"))
  for (first, second) in [other_pair, ("a", "b")] {
    before = copy Fs.files
    merge("./{first}", "./{second}") catch Unusable(_) {
      expect Fs.files == before
      continue
    }

    expect in_use.all(device => Fs.files[device] == before[device])
    expect_files("./{first}", "./{second}", [(first, first), (second, second)])
    in_use.append([first, second])
  }

  expect not in_use.is_empty()
}

// Past builds would begin a merge of a volume with a damaged file.
fn expect_joined_with_damage(message: Str) {
  merge("a", "b")
  expect volume_of(Fs.files["a"] + Fs.files["b"]).check_files() fails Fault.damaged(found)
    and found == message
}

// Each volume's file has inode 11, and the first's keeps that number.
fn interrupt_plain_merge(marked: Str) {
  for (device, id) in [("a", 1), ("b", 2)] {
    io.save("./{device}", image([file("/{device}", long_text)], Shape { id: u8(id) }))
  }

  interrupt("a", "b", marked)
}

test "an unfinished merge is finished though a file's size is wrong, and that still shows" {
  interrupt_plain_merge(marked: "a")
  size_at = offsets.in_inode_block(11, :size_second_byte)
  alter_journal((edit found) => found.blocks[offsets.inode_block(11)][size_at] ^= 0x20)
  expect_joined_with_damage("inode 11 has the wrong size")
}

test "with only the second marked, a wrong size stops a merge only if it's on the first device" {
  interrupt_plain_merge(marked: "b")
  size_at = offsets.inode(11, :size_second_byte)
  Fs.files["a"][size_at] ^= 0x20
  expect merge("a", "b") fails Unusable { device: 0, reason }
    and reason == "it's damaged: inode 11 has the wrong size (run e2fsck)"

  for device in ["a", "b"] { Fs.files[device][size_at] ^= 0x20 }
  expect_joined_with_damage("inode 12 has the wrong size")
}

// Its /s has a list that gives user 0 these permissions.
fn with_list(id: u8, content: samples.Content, permissions: u32) -> List<u8> {
  image([Item { path: "/s", content, in_block: [access_list([(0, permissions)], [])] }], Shape {
    id,
  })
}

fn flip_permission(device: Str) {
  at = Fs.files[device].find_bytes([1, 0, 6, 0, 2, 0]) else panic("it has no list")
  Fs.files[device][at + 6] ^= 4
}

test "a wrong hash doesn't stop an unfinished merge, and isn't put right" {
  for (device, id) in [("a", 1), ("b", 2)] {
    io.save("./{device}", with_list(u8(id), :file(""), 0))
  }

  (marked, number) = each(("a", 11), ("b", 12))
  interrupt("a", "b", marked)
  flip_permission(marked)
  expect_joined_with_damage("an attribute of inode {number} has the wrong hash")
}

test "a damaged list on a marked second isn't taken to agree with the first's" {
  (content, reason) = each(
    (samples.Content.file(""), changes.Reason.renamed),
    (samples.Content.folder, changes.Reason.merged_access_differs),
  )
  io.save("a", with_list(1, content, 4))
  io.save("b", with_list(2, content, 0))
  interrupt("a", "b", marked: "b")
  flip_permission("b")
  table = owners.parse("user 0 0\ngroup 0 0")
  prepared = prepare(devices.open(["a", "b"], :look), table, :first, drops_duplicates: true)
  expect prepared.changes.map(change => change.reason) == [:merged, reason]
}
