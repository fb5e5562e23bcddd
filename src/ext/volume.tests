import system { FakeDisk }
import ../offsets
import ../samples { Item, Shape, file, image, volume_of }
import ./fault { Fault }

with Fs, Disk, FileInfo, FileControl = FakeDisk.new()

// The bitmaps are blocks 3 and 4, and the inodes start at block 5. The root is inode 2, /d is 11,
// /d/long is 12 and /short is 13. Blocks 9 to 23 are /d/long's, and 24 is /short's.
fn sample() -> List<u8> {
  image([
    file("/d/long", "x".repeat(14 * 1024)),
    file("/short", "hello"),
    Item { path: "/again", content: :hard_link("/short") },
    Item { path: "/link", content: :symlink("short") },
  ])
}

const pointers_at = offsets.block(23)    // These are /d/long's.
const subfolder_at = offsets.block(26)   // This is /d.
const long_entry_at = subfolder_at + 24  // It comes after those for . and ..

test "data blocks are told apart from bookkeeping" {
  found = volume_of(sample())
  expect found.files.keys() == [2, 11, 12, 13, 14] and found.tree.keys() == [2, 11]
  expect found.tree[2].entries.values() == [11, 13, 13, 14]
  expect found.files[12].map.pointer_blocks == [23]
  expect found.data_blocks.list() == List.filled_by(14, i => 9 + i) + [24]
  expect found.used_blocks.list() == List.filled_by(26, i => 1 + i)
}

test "a volume may have several groups" {
  items = List.filled_by(20, i => file("/{i}", "x".repeat(2000)))
  found = volume_of(image(items, Shape { blocks: 80, blocks_per_group: 32, inodes_per_group: 16 }))
  expect found.files.size == 21 and found.data_blocks.count() == 40
}

test "bookkeeping that disagrees with itself is refused" {
  (at, byte, message) = each(
    (offsets.inode(13, :first_address), 9, "block 9 is used twice"),
    (offsets.inode(13, :first_address), 5, "block 5 is used twice"),
    (offsets.inode(13, :first_address), 64, "block 64 is out of range"),
    (pointers_at, 23, "block 23 is used twice"),
    (offsets.inode(13, :sectors), 4, "inode 13 has the wrong size"),
    (offsets.inode(13, :links), 1, "inode 13 has the wrong count of links"),
    (offsets.inode(13, :kind), 0xf1, "inode 13 is of no known kind"),
    (offsets.block_bitmap + 1, 0, "the bitmaps of group 0 don't match what's in use"),
    (offsets.inode_bitmap + 3, 1, "the bitmaps of group 0 don't match what's in use"),
    (long_entry_at, 20, "inode 20 has a name, but isn't in use"),
    (long_entry_at, 2, "the folder with inode 2 is in two places"),
    (long_entry_at, 0, "inode 12 has the wrong count of links"),
    (subfolder_at, 12, "the folder with inode 11 can't be read"),
  )
  var bytes = sample()
  bytes[at] = u8(byte)
  expect volume_of(bytes) fails Fault.damaged(found) and found == message
}

test "a device that's shorter than its volume is refused" {
  expect volume_of(sample()[..60_000]) fails Fault.too_short(65_536, 60_000)
  expect volume_of(sample()[..2000]) fails Fault.no_volume
}

// The journal is blocks 9 to 12.
fn with_journal() -> List<u8> { image([file("/a", "one")], Shape { journal_blocks: 4 }) }

test "a journal is bookkeeping, and no file" {
  found = volume_of(with_journal())
  expect found.files.keys() == [2, 11] and found.data_blocks.list() == [13]
  expect found.used_blocks.list() == List.filled_by(14, i => 1 + i)
}

test "a journal that isn't empty and sound is refused" {
  unreadable = Fault.damaged("its journal can't be read")
  (at, byte, expected) = each(
    (offsets.volume_journal(:first_change), 1, Fault.not_replayed),
    (offsets.volume_journal(:error), 5, Fault.damaged("its journal has recorded an error")),
    (offsets.volume_journal(:features), 0x10, Fault.wrong_checksum("its journal")),
    (
      offsets.volume_journal(:features),
      0x40,
      Fault.unsupported("a journal with an unknown feature"),
    ),
    (offsets.volume_journal_header, 0, unreadable),
    (offsets.volume_journal(:block_count), 5, unreadable),
    (offsets.inode(8, :size_second_byte), 0, unreadable),
    (offsets.inode(8, :links), 0, unreadable),
  )
  var bytes = with_journal()
  bytes[at] = u8(byte)
  expect volume_of(bytes) fails Fault(found) and found == expected
}

test "a small folder may only leave its links uncounted with dir_nlink and an index" {
  (read_only_features, flags) = (each(0, samples.dir_nlink), each(u32(0), 0x1000))
  var bytes = image([Item { path: "/d", content: :folder, flags }], Shape { read_only_features })
  bytes[offsets.inode(11, :links)] = 1
  if read_only_features != 0 and flags != 0 {
    expect volume_of(bytes).tree.size == 2
  } else {
    expect volume_of(bytes) fails Fault.damaged("inode 11 has the wrong count of links")
  }
}
