fn inode_with(fields: [(Int, Int)], size: Size = 256) -> Inode {
  var raw = List.filled(size, u8(0))
  for (at, value) in fields { raw.store_le32(at, u32(value)) }
  Inode(raw)
}

test "an owner's numbers are stored in halves" {
  var inode = inode_with([])
  inode.set_owner(Owner { user: 0x1122_3344, group: 0x5566_7788 })
  expect inode == inode_with([(0, 0x3344_0000), (24, 0x7788), (120, 0x5566_1122)])
  expect inode.owner() == Owner { user: 0x1122_3344, group: 0x5566_7788 }
}

test "a time may be before 1970 or after 2038" {
  expect inode_with([(16, 0xffff_ffff)], size: 128).modified() == (-1, 0)
  expect inode_with([(16, 0x8000_0000), (128, 32), (136, 7 * 4 + 1)]).modified() == (1 << 31, 7)
  expect inode_with([(16, 5), (128, 4), (136, 29)]).modified() == (5, 0)
}

test "the slots of a device or a short link aren't addresses" {
  expect inode_with([(0, each(0x81a4, 0x41ed))]).has_block_map()
  expect inode_with([(0, 0xa1ff), (4, 60)]).has_block_map()
  expect not inode_with([(0, 0xa1ff), (4, 59)]).has_block_map()
  expect not inode_with([(0, each(0x21a4, 0x61a4, 0x11a4, 0xc1a4))]).has_block_map()
}

test "a huge file is charged in 48 bits, or in blocks" {
  var inode = inode_with([])
  inode.charge_for(0x2000_0001, 4096)
  expect inode == inode_with([(28, 8), (116, 1)])
  expect inode.is_charged_for(0x2000_0001, 4096) and not inode.is_charged_for(1, 4096)
  expect inode_with([(28, 5), (32, 0x4_0000)]).is_charged_for(5, 4096)
}
