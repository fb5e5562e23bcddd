import ./fault { Fault }

// The fields that `mke2fs -t ext2 -b 1024` sets for a 64 MiB device.
fn sample() -> List<u8> {
  var raw = List.filled(1024, u8(0))
  for (at, value) in [
    (0, 16384),
    (4, 65536),
    (20, 1),
    (32, 8192),
    (40, 2048),
    (56, 0x1_ef53),
    (76, 1),
    (84, 11),
    (88, 256),
    (92, 0x38),
    (96, 2),
    (100, 3),
    (206, 255),
  ] {
    raw.store_le32(at, u32(value))
  }

  raw
}

fn sample_with(at: Size, value: u32) -> List<u8> {
  var raw = sample()
  raw.store_le32(at, value)
  raw
}

fn groups_with_a_superblock(raw: [u8]) -> List<Int> {
  parsed = parse(raw)
  List.filled_by(50, group => group).filter(group => parsed.is_in_group(group))
}

test "the geometry matches what dumpe2fs reports" {
  parsed = parse(sample())
  geometry = parsed.geometry
  expect geometry.group_count() == 8 and geometry.table_blocks() == 512
  expect geometry.group_start(7) == 57345 and geometry.blocks_in_group(7) == 8191
  expect parsed.header_blocks() == 257
}

test "backups are where the features say" {
  expect groups_with_a_superblock(sample()) == [0, 1, 3, 5, 7, 9, 25, 27, 49]
  expect groups_with_a_superblock(sample_with(100, 0)).size == 50

  var listed = sample_with(92, 0x200)
  listed.store_le32(592, 6)
  expect groups_with_a_superblock(listed) == [0, 6]
}

test "a volume that a merge could harm is refused" {
  expect parse(sample_with(56, 0)) fails Fault.no_volume
  expect parse(sample_with(56, each(0xef53, 0x3_ef53))) fails Fault.not_clean
  expect parse(sample_with(96, 6)) fails Fault.not_replayed
  expect parse(sample_with(100, 0x1_0003)) fails Fault.has_orphans
}

test "a journal has to be in the volume's own reserved inode" {
  var raw = sample_with(92, 0x3c)
  raw[224] = 8
  expect parse(raw).has(:has_journal)

  raw[each(208, 223, 224, 228)] ^= u8(each(4, 8))
  expect parse(raw) fails Fault.unsupported(found) and found.starts_with("an external journal")
}

test "each feature that isn't supported is named, ahead of any other fault" {
  (at, word, named) = each(
    (92, 0x438, "the feature fast_commit"),
    (100, 0x1003, "the feature read-only"),
    (100, 0x2_0003, "the feature FEATURE_R17 (0x20000)"),
    (96, 0x2_8022, "the set of features FEATURE_I5 (0x20), inline_data, casefold"),
  )
  var raw = sample_with(at, u32(word))
  raw[each(0, 24, 58, 72, 76, 84, 232)] ^= 3
  expect parse(raw) fails Fault.unsupported(found) and found == named
}

test "sizes that don't agree are refused" {
  expect parse(
    sample_with(each(0, 4, 32, 40, 88), each(0, 1, 200, 0xffff_ffff))
  ) fails Fault.damaged(_)
}

test "64bit gives longer descriptors, but no more blocks" {
  var raw = sample_with(96, 0x82)
  raw[254] = 64
  expect parse(raw).geometry.descriptor_size == 64

  raw[336] = 1
  expect parse(raw) fails Fault.unsupported("2^32 blocks or more")
  raw[336] = 0
  raw[254] = u8(each(0, 32, 96))
  expect parse(raw) fails Fault.damaged(_)
}

test "a superblock that's refused still has an outline, even if its sizes don't agree" {
  var mounted = sample_with(56, 0xef53)
  mounted.store_le32(592, 6)
  expect parse(mounted) fails Fault.not_clean
  expect outline(mounted)
    == Outline { size: 64 << 20, geometry: parse(sample()).geometry, backup_groups: [6] }

  expect outline(sample_with(0, 1)) == Outline { size: 64 << 20, geometry: none, backup_groups: [] }
  expect outline(each(sample_with(56, 0), sample_with(24, 3))) is none
}
