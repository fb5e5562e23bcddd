import system { FakeDisk }
import ./browse
import ./offsets
import ./samples { Item, Shape, crowded, file, image, long_text, pair_of, user_attribute }

with Fs, Disk, FileInfo, FileControl = FakeDisk.new()

// Plans a merge, and reads the volume that it would make.
fn planned(
  first_image: [u8],
  second_image: [u8],
  drops_duplicates: Bool = false,
) -> (Patch, Volume) {
  pair = pair_of(first_image, second_image, "user 0 5\ngroup 0 6")
  job = pair.job(drops_duplicates)
  changes = plan(job, joining.join(job), pair.devices)
  after = volume.read(pair.devices.preview(changes))
  (changes, after)
}

test "the second's addresses are shifted, and the first's are left alone" {
  (changes, after) = planned(image([file("/a", long_text)]), image([file("/b", long_text)]))
  expect browse.listing(after) == ["file\t0755\t0:0\t13890\t/a", "file\t0755\t5:6\t13890\t/b"]
  expect after.files[11].map
    == BlockMap { runs: [Run { position: 0, start: 9, count: 14 }], pointer_blocks: [23] }
  expect after.files[12].map
    == BlockMap { runs: [Run { position: 0, start: 73, count: 14 }], pointer_blocks: [87] }

  // The descriptors, four bitmaps, two blocks of inodes to fill and two to clear, the root folder,
  // and the second's old descriptors and pointer block
  expect changes.blocks.keys().sorted() == [2, 3, 4, 5, 6, 24, 66, 67, 68, 69, 70, 87]
}

test "volumes of different shapes can be joined" {
  items = List.filled_by(12, i => file("/d{i % 2}/{i}", "text"))
  first = image(items, Shape { blocks: each(64, 65, 100), inode_size: each(128, 256) })
  second = image(items, Shape {
    blocks: 90,
    blocks_per_group: 48,
    inodes_per_group: 16,
    inode_size: each(128, 256),
  })

  (_, after) = planned(first + List.filled(each(0, 3072), u8(0xff)), second)
  expect after.files.size == 27 and after.data_blocks.count() == 24
}

test "a merged folder grows as far as it has to" {
  items = List.filled_by(30, i => file("/" + "{i}".pad_end(240, 'x'), ""))
  shape = Shape { inodes_per_group: 40 }
  (_, after) = planned(image(items, shape), image(items, shape))
  expect after.tree[2].entries.size == 60 and after.files[2].map.pointer_blocks.size == 1
}

// The root has a file, and a folder for each of these numbers.
fn with_subfolders(from: Int, to: Int, read_only_features: Int = 0) -> List<u8> {
  folders = List.filled_by(to - from, i => Item { path: "/{from + i}", content: :folder })
  shape = Shape {
    blocks: 40_900,
    blocks_per_group: 8192,
    inodes_per_group: 7000,
    read_only_features,
  }

  image(folders + [file("/file", "")], shape)
}

test "a merged folder may have 64,998 subfolders, where those in both volumes count once" {
  (_, after) = planned(with_subfolders(0, 32_600), with_subfolders(32_400, 64_998))
  expect after.tree.size == 1 + 64_998 and after.files[2].inode.links() == 65_000
}

test "a merged folder with 64,999 subfolders is refused without dir_nlink" {
  first = with_subfolders(0, 32_600)
  expect planned(first, with_subfolders(32_400, 64_999)) fails Misfit.too_many_subfolders
}

test "a merged folder may have 64,999 subfolders if either volume has dir_nlink" {
  set_time_limit(120s)
  first = with_subfolders(0, 32_600)
  (_, after) = planned(first, with_subfolders(32_400, 64_999, samples.dir_nlink))
  expect after.tree.size == 1 + 64_999 and after.files[2].inode.links() == 1
}

test "a field that meant nothing doesn't change a file's charge once there's huge_file" {
  var plain = image([file("/a", "one")])
  plain[offsets.inode(11, each(:huge_flag, :sectors_high))] = 4
  huge = image([], Shape { read_only_features: samples.huge_file })
  (first, second) = each((plain, huge), (huge, plain))
  expect planned(first, second).1.files[11].inode.raw.load_le32(offsets.InodeField.sectors.at) == 2
}

test "the first device has to end at the end of a block" {
  expect planned(image([]) + [0], image([])) fails Misfit.partial_block
}

// The first volume's files start at block 7, and its folders come after them. The joined volume's
// descriptors run from block 2 to `last_descriptor`.
fn planned_to_reach(last_descriptor: Int, items: [Item], journal_blocks: Int = 0) -> Volume {
  first =
    image(items, Shape { blocks: 32, blocks_per_group: 32, inodes_per_group: 16, journal_blocks })
  second = image([], Shape { blocks: (last_descriptor - 1) * 1024 - 32, blocks_per_group: 8192 })
  planned(first, second).1
}

test "a folder is moved out of the way of the descriptors" {
  after = planned_to_reach(8, [Item { path: "/d", content: :folder }])
  expect browse.listing(after) == ["folder\t0755\t0:0\t1024\t/d"]
}

test "however far the descriptors grow, a file stops them and a folder doesn't" {
  last_descriptor = each(2..13)
  text = each("", "text")
  path = each("/x", "/d/x", "/d/e/f/x")
  if not text.is_empty() and last_descriptor >= 7 {
    expect planned_to_reach(last_descriptor, [
      file(path, text),
    ]) fails Misfit.no_room_for_descriptors
  } else {
    after = planned_to_reach(last_descriptor, [file(path, text)])
    expect browse.listing(after) == browse.listing(samples.volume_of(image([file(path, text)])))
  }
}

test "a volume's journal makes way for the descriptors, and its other blocks stay where they are" {
  last_descriptor = each(6, 7, 12, 20, 21)
  after = planned_to_reach(last_descriptor, [], journal_blocks: 14)
  kept = after.journal else panic("the journal is lost")
  blocks = content_blocks(kept.map, 0)
  expect blocks.size == 14
  for position, block in blocks {
    expect (block == 7 + position) == (7 + position > last_descriptor)
  }
}

// Plans for two volumes with three files and 7 free blocks each, given the count and the size of
// each one's inodes.
fn planned_crowded(first: (Int, Int), second: (Int, Int)) -> Volume {
  items = [file("/a", ""), file("/b", "")]
  planned(crowded(first.0, first.1, items, 7), crowded(second.0, second.1, items, 7)).1
}

test "crowded volumes with inodes of different sizes leave inodes for new files" {
  expect planned_crowded((64, 256), (64, 128)).geometry().inode_count() == 64
}

test "with groups of one size, no joined inode table is smaller than both volumes' were" {
  (first_count, first_size) = (each(32, 64, 96), each(128, 256, 512))
  (second_count, second_size) = (each(32, 64, 96), each(128, 256, 512))
  after = planned_crowded((first_count, first_size), (second_count, second_size))
  expect after.geometry().table_blocks() * 1024
    >= min(first_count * first_size, second_count * second_size)
}

test "the first's journal is kept, or else the second's, and the other's blocks become free" {
  (ours, theirs, start) = each((14, 0, 9), (14, 20, 9), (0, 14, 73))
  (_, after) =
    planned(image([], Shape { journal_blocks: ours }), image([], Shape { journal_blocks: theirs }))
  expect after.journal?.map.runs == [Run { position: 0, start, count: 14 }]
  expect after.data_blocks.is_empty()
  expect after.used_blocks.count() == planned(image([]), image([])).1.used_blocks.count() + 15
}

// It has a block of attributes, and one of pointers or extents. The table makes this the first's.
fn form() -> Item {
  Item { ..file("/form", long_text), in_block: [user_attribute("a", "b")] }
}

fn our_form() -> Item { Item { ..form(), user: 5, group: 6 } }

test "a duplicate's inode and all of its blocks become free, and its data isn't written over" {
  shape = each(Shape {}, Shape {}.as_ext4())
  (changes, after) = planned(image([our_form()], shape), image([form()], shape), true)
  (_, without) = planned(image([our_form()], shape), image([], shape))
  expect after.files == without.files and after.used_blocks == without.used_blocks

  old_data = samples.volume_of(image([form()], shape)).data_blocks
  expect old_data.count() == 14 and old_data.list().all(block => not changes.blocks.has(64 + block))
}

test "a duplicate that has other names keeps its blocks, and counts those names" {
  others = ["/b", "/d/c"].map(path => Item { path, content: :hard_link("/form") })
  (_, after) = planned(image([our_form()]), image([form()] + others), true)
  expect after.data_blocks.count() == 28
  expect after.files[11].inode.links() == 1 and after.files[12].inode.links() == 2
}
