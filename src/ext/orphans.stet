// ext4's orphan file, which has no name. It lists the inodes that were being deleted or cut short,
// so that this can be finished after a crash. Each block ends with a magic number and a checksum.
import ./checksum { Sum }
import ./fault { Fault }
import ./superblock { Block }

const magic = 0x0b10_ca04
const tail_size = 8

// Fails unless the block is sound, and lists nothing.
pub fn check_empty(block: [u8], address: Block, inode_seed: Sum?) {
  end = block.size - tail_size
  if block.load_le32(end) != magic { fail Fault.damaged("its orphan file can't be read") }
  if inode_seed is some(seed)
      and block.load_le32(end + 4) != seed.add_le64(address).add(block[..end]).value {
    fail Fault.wrong_checksum("its orphan file")
  }

  if block[..end].any(byte => byte != 0) { fail Fault.has_orphans }
}

test "an orphan anywhere in a block is found" {
  var block = List.filled(1024, u8(0))
  block.store_le32(1016, magic)
  check_empty(block, 9, none)
  block[each(0, 500, 1015)] = 1
  expect check_empty(block, 9, none) fails Fault.has_orphans
}
