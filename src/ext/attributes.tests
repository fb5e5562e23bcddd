import ./inode { Inode }

// A block with one list, which has the owner's rule and then rules for two users and a group.
fn block_with(first: (u32, u32), second: (u32, u32), group: u32) -> List<u8> {
  var block = List<u8>()
  for word in [u32(0xea02_0000), 1, 1, 9, 0, 0, 0, 0, 0x0064_0200, 0, 32, 9] {
    block.put_le32(word)
  }

  block.grow_to(100, 0)
  for word in [u32(1), 0x6_0001, first.0, first.1, second.0, second.1, 0x4_0008, group] {
    block.put_le32(word)
  }

  // The hash swaps its halves before each of the value's eight words is mixed in.
  hash = (1 ^ first.0 ^ second.0 ^ 0x4_0008).rotate_left(16) ^ 0x6_0001 ^ first.1 ^ second.1 ^ group
  for at in [12, 44] { block.store_le32(at, hash) }
  block
}

const may_read: u32 = 0x4_0002
const may_write: u32 = 0x6_0002

fn swap_users(id: Id) -> Id {
  Id { ..id, number: if id.role == :user { 100 - id.number } else { 77 } }
}

test "a list's numbers are translated and put back in order, with new hashes" {
  var block = block_with((may_read, 10), (may_write, 20), 10)
  translate_block(edit block, swap_users)
  expect block == block_with((may_write, 80), (may_read, 90), 77)
  expect in_block(block)?.has_right_hashes == true
}

test "a flipped bit in a list or its hash shows, both before it's translated and after" {
  var block = block_with((may_read, 10), (may_write, 20), 10)
  block[each(44, 47, 106, 110, 112, 118, 120, 128, 131)] ^= u8(1) << each(0..4)
  expect in_block(block)?.has_right_hashes == false
  translate_block(edit block, swap_users)
  expect in_block(block)?.has_right_hashes == false
}

test "in a block, a hash that happens to be 0 is still a hash" {
  var block = block_with((may_read, 10), (may_write, 20), 0x6_0001 ^ 10 ^ 20 ^ 0x9_0006)
  expect block.load_le32(44) == 0 and in_block(block)?.has_right_hashes == true
  translate_block(edit block, swap_users)
  expect in_block(block)?.has_right_hashes == true
}

test "in an inode, a value's offset counts from the first entry, and a hash is optional" {
  (hash, new_hash) = each((u32(0), u32(0)), (0x2_0005 ^ 30, 0x2_0005 ^ 70))
  var raw = List.filled(128, u8(0))
  for word in [u32(4), 0xea02_0000, 0x0014_0300, 0, 12, hash, 0, 1, may_read, 30] {
    raw.put_le32(word)
  }

  var inode = Inode(raw)
  translate_inode(edit inode, swap_users)
  raw.store_le32(raw.size - 4, 70)
  raw.store_le32(148, new_hash)
  expect inode.raw == raw and in_inode(inode)?.has_right_hashes == true

  rule = Rule { tag: 2, permissions: 4, id: Id { role: :user, number: 70 } }
  expect in_inode(inode)?.lists() == [AccessList { is_default: true, rules: [rule] }]
}

test "a block that's cut short anywhere is refused" {
  block = block_with((may_read, 10), (may_write, 20), 10)
  expect in_block(block) is not none
  expect in_block(block[..each(0..block.size)]) is none
}

// Adds the attribute user.x after the list, whose own value is bytes 100 to 131.
fn block_with_other(value_at: Int, value_size: Int) -> List<u8> {
  var block = concat([block_with((may_read, 10), (may_write, 20), 10), "text"])
  for i, word in [0x0101 + (value_at << 16), 0, value_size, 0, Int('x')] {
    block.store_le32(48 + i * 4, u32(word))
  }

  block
}

test "an attribute that isn't an access control list is left alone, and may be empty" {
  (value_at, value) = each((132, "text"), (0, ""), (104, ""))
  var block = block_with_other(value_at, value.size)
  translate_block(edit block, swap_users)
  expect in_block(block)?.others == [Other { kind: 1, name: ['x'], value: copy value.bytes }]
}

test "a value is refused if it's in the header, the entries or a list, or past the end" {
  expect in_block(block_with_other(each(72, 96), 4)) is not none
  expect in_block(block_with_other(each(4, 44, 71, 97, 112, 131, 133), 4)) is none
}
