// All that a merge writes. It's worked out in full, and checked, before any of it is written.
import bytes { Bytes }
import ./ext/superblock { Block, BlockSize, superblock_at, superblock_size }

pub const tail_size = 12
pub type Tail = [u8; tail_size]

// Each block is given without the zeros at its end, since most bookkeeping blocks are nearly empty.
// One that ends with a checksum has its last bytes in `tails`, so that it's just as small.
pub data Patch {
  block_size: BlockSize,
  superblock: List<u8>,
  blocks: Map<Block, List<u8>>,
  tails: Map<Block, Tail> = Map(),
} where superblock.size == superblock_size

pub Patch is Bytes { is_saved = true }

pub fn without_trailing_zeros(raw: [u8]) -> [u8] {
  var end = raw.size
  while end >= 8 and raw.load_le64(end - 8) == 0 { end -= 8 }
  while end > 0 and raw[end - 1] == 0 { end -= 1 }
  raw[..end]
}

// Changes bytes that were read from the devices at `at` into what they'll be after the merge.
pub fn Patch.overlay(self, at: Size, edit raw: [u8]) {
  for block in at / @block_size..(at + raw.size).ceil_div(@block_size) {
    contents = @blocks.get(block) else continue
    start = block * @block_size - at
    raw[max(start, 0)..min(start + @block_size, raw.size)].fill(0)
    copy_overlap(contents, start, edit raw)
    if @tails.get(block) is some(tail) {
      copy_overlap(tail, start + @block_size - tail_size, edit raw)
    }
  }

  copy_overlap(@superblock, superblock_at - at, edit raw)
}

// Copies `source` to position `start`, leaving out what falls before or after `target`.
fn copy_overlap(source: [u8], start: Int, edit target: [u8]) {
  from = max(start, 0)
  to = min(start + source.size, target.size)
  if from < to { target[from..to].copy_from(source[from - start..to - start]) }
}

test "any part of the devices can be previewed" (at: u16, size: u16) {
  blocks = Map.of_pairs([(Block(3), copy "abc".bytes)])
  tails = Map.of_pairs([(Block(3), [u8(7); tail_size])])
  patch = Patch { block_size: 1024, superblock: List.filled(1024, u8(5)), blocks, tails }
  var whole = List.filled(1 << 17, u8(9))
  whole[1024..2048].fill(5)
  whole[3072..4096].fill(0)
  whole[3072..3075].copy_from("abc")
  whole[4084..4096].fill(7)

  var raw = List.filled(size, u8(9))
  patch.overlay(at, edit raw)
  expect raw == whole[at..Int(at) + size]
}
