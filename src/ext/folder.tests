fn whole_blocks(folder: Folder) -> List<u8> {
  var bytes = List<u8>()
  for block in encode(12, folder, 1024, _ => :file) {
    bytes.extend(block)
    bytes.grow_to(bytes.size.round_up(1024), 0)
  }

  bytes
}

fn with_names(names: [Str]) -> Folder {
  Folder { parent: 2, entries: Map.of(names, name => (copy name.bytes, 13)) }
}

test "a folder is encoded as it was worked out by hand" {
  expect encode(12, with_names(["hello"]), 1024, _ => :symlink).flatten() == [
    12, 0, 0, 0, 12, 0, 1, 2, '.', 0, 0, 0,
    2, 0, 0, 0, 12, 0, 2, 2, '.', '.', 0, 0,
    13, 0, 0, 0, 0xe8, 3, 5, 7, 'h', 'e', 'l', 'l', 'o', 0, 0, 0,
  ]
}

test "parsing a folder undoes encoding it" (name_sizes: List<u8>) {
  var folder = Folder { parent: 2 }
  for i, size in name_sizes { folder.entries["{i}".pad_end(size, 'x').bytes] = 20 + i }
  expect parse(12, whole_blocks(folder), 1024) == folder
}

test "a deleted entry is skipped" {
  var bytes = whole_blocks(with_names(["a", "b"]))
  bytes.store_le32(24, 0)
  expect parse(12, bytes, 1024) == with_names(["b"])
}

test "a damaged folder is refused" {
  var bytes = whole_blocks(with_names(["a", "b"]))
  (at, byte) = each(
    (0, 11),   // "." is another folder
    (20, 0),   // there's no ".."
    (28, 0),   // a record has no size
    (41, 4),   // a record runs past its block
    (32, 47),  // a name has a slash
    (44, 97),  // a name is there twice
  )
  bytes[at] = u8(byte)
  expect parse(12, bytes, 1024) is none
}
