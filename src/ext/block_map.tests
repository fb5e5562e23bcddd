// Puts the pointer blocks at 9001, 9002 and so on.
fn encode_small(runs: [Run]) -> Encoded {
  var last = 9000
  encode(runs, 1024, () => {
    last += 1
    last
  })
}

fn read_back(encoded: Encoded) -> BlockMap {
  stored = Map.of_pairs(encoded.pointer_blocks)
  read(encoded.slots, 1024, (block, has_pointers) => if has_pointers {
    copy stored[block]
  } else {
    []
  })
}

test "a block map is encoded as it was worked out by hand" {
  // With 256 addresses in a block, the second level starts at 268 and the third at 65,804.
  encoded = encode_small([
    Run { position: 11, start: 50, count: 2 },
    Run { position: 269, start: 60, count: 1 },
    Run { position: 65_804, start: 70, count: 1 },
  ])

  expect encoded.slots == [0, 0, 0, 0, 0, 0, 0, 0, 0, 0, 0, 50, 9001, 9002, 9004]
  stored = Map.of_pairs(encoded.pointer_blocks)
  addresses = [9001, 9002, 9003, 9004, 9005, 9006].map(block => stored[block].load_le32s(a => a))
  expect addresses == [[51], [9003], [0, 60], [9005], [9006], [70]]
}

type Hole = Int where 0 <= it <= 70_000

test "reading a block map undoes encoding it" (pieces: List<(Hole, u8, u16)>) {
  var map = BlockMap {}
  for (hole, count, start) in pieces.first_items(50) {
    position = map.end() + hole
    for i in 0..Int(count) { map.add(position + i, 10_000 + Int(start) + i) }
  }

  encoded = encode_small(map.runs)
  found = read_back(encoded)
  expect found.runs == map.runs
  expect found.pointer_blocks == List.filled_by(encoded.pointer_blocks.size, i => 9001 + i)
}

test "shifting leaves a hole as a hole" {
  runs = shifted([Run { position: 1, start: 5, count: 1 }], 100)
  expect encode_small(runs).slots[..3] == [0, 105, 0]
}
