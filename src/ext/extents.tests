// Puts the nodes at 9001, 9002 and so on.
fn encode_small(runs: [Run]) -> Encoded {
  var last = 9000
  encode(runs, 1024, () => {
    last += 1
    last
  })
}

fn read_back(encoded: Encoded) -> BlockMap? {
  stored = Map.of_pairs(encoded.pointer_blocks)
  root = encoded.slots.flat_map(slot => concat([slot.le_bytes()]))
  read(root, block => stored[block] + List.filled(1024 - stored[block].size, u8(0)))
}

// Each has one block, with a hole after it.
fn scattered(count: Size) -> List<Run> {
  List.filled_by(count, i => Run { position: 2 * i, start: 20_000 + i, count: 1 })
}

test "extents are encoded as they were worked out by hand" {
  expect encode_small([
    Run { position: 3, start: 50, count: 0x8001 },
    Run { position: 70_000, start: 9, count: 0x8000, is_written: false },
  ]).slots
    == [
      0x4_f30a,
      4,
      0,
      3,
      0x8000,
      50,
      0x8003,
      1,
      0x8032,
      70_000,
      0xffff,
      9,
      70_000 + 0x7fff,
      0x8001,
      9 + 0x7fff,
    ]

  expect encode_small(scattered(85)).slots[..9] == [0x2_f30a, 0x1_0004, 0, 0, 9001, 0, 168, 9002, 0]
}

test "reading extents undoes encoding them" (pieces: List<(u16, u8, u32, Bool)>) {
  var map = BlockMap {}
  for (hole, extra, start, is_written) in pieces {
    map.runs.push(Run { position: map.end() + hole, start, count: Int(extra) + 1, is_written })
  }

  expect read_back(encode_small(map.runs))?.runs == map.runs
}

test "a tree is only as deep as it has to be" {
  (count, depth, nodes) =
    each((0, 0, 0), (4, 0, 0), (5, 1, 1), (336, 1, 4), (337, 2, 6), (28_225, 3, 343))
  encoded = encode_small(scattered(count))
  expect encoded.slots[1] >> 16 == depth and encoded.pointer_blocks.size == nodes
  expect read_back(encoded)?.runs == scattered(count)
}

test "the deepest tree that can be stored is read" {
  var encoded = encode_small(scattered(5))
  for depth in 1..0xffff {
    node = encoded.slots[..6].flat_map(slot => concat([slot.le_bytes()]))
    encoded.pointer_blocks.push((100_000 + depth, node))
    encoded.slots[1] += 1 << 16
    encoded.slots[4] = u32(100_000 + depth)
  }

  expect read_back(encoded)?.runs == scattered(5)
}

test "a damaged tree is refused" {
  var encoded = encode_small(scattered(90))
  (at, byte) = each(
    (0, 0),     // it has no magic number
    (2, 85),    // it has more entries than room
    (4, 85),    // it has more room than its block
    (6, 1),     // it's at the wrong depth
    (12, 169),  // it doesn't start where the root says
    (16, 0),    // an extent is empty
    (16, 3),    // two extents overlap
    (18, 1),    // an extent is past block 2^32
  )
  encoded.pointer_blocks[1].1[at] = u8(byte)
  expect read_back(encoded) is none
}
