// Every write that a merge makes is here. In order, with a sync after each step:
//
//   1. The merge's journal goes into free blocks. Both volumes can still be used.
//   2. The second's superblock is marked. It stays so, which ties it to the joined volume, and it can
//      never be mounted alone again.
//   3. The first's superblock is marked. From here on, the merge can only be finished.
//   4. The patch is written over the old bookkeeping.
//   5. The first sector of the joined superblock replaces the first's marker.
//
// A run that's cut off before step 3 has changed nothing that the next one needs to plan afresh.
// After it, the next run loads the journal and repeats steps 3 to 5. This relies on a device
// writing one sector either whole or not at all.
import bitset { BitSet }
import ./clashes { Side }
import ./devices { Devices }
import ./ext/superblock { Block, BlockSize, superblock_at, superblock_size }
import ./ext/volume { Volume }
import ./marker { Marker, Raw }
import ./merge_journal { MergeJournal }
import ./patch { Patch, tail_size }
import ./seams

const sector_size = 512
const max_blocks_per_write = 256

// A patch that changes no data block. `second_start` is where the second device starts, in bytes.
pub type SafePatch {
  pub readonly patch: Patch,
  pub readonly second_start: Size,
  data_blocks: BitSet,
}
  claim every block, _ in @patch.blocks { not @data_blocks.has(block) }

  // The blocks with the superblocks aren't data, and the rest of the patch can't erase a marker.
  claim every block in superblock_blocks(@patch.block_size, @second_start) {
    not @data_blocks.has(block) and every patched, _ in @patch.blocks { patched != block }
  }

// Returns none if the patch isn't safe.
pub fn SafePatch.new(
  take patch: Patch,
  second_start: Size,
  take data_blocks: BitSet,
) -> SafePatch? {
  reserved = superblock_blocks(patch.block_size, second_start)
  if reserved.any(block => data_blocks.has(block)) { return none }
  if patch.blocks.any((block, _) => data_blocks.has(block) or reserved.has(block)) { return none }
  SafePatch { patch, second_start, data_blocks }
}

// Returns the blocks that have the first and the last byte of each superblock.
fn superblock_blocks(block_size: BlockSize, second_start: Size) -> [Int; 4] {
  last = superblock_at + superblock_size - 1
  [
    superblock_at / block_size,
    last / block_size,
    (second_start + superblock_at) / block_size,
    (second_start + last) / block_size,
  ]
}

pub spec fn SafePatch.protects(self, byte: Int) -> Bool {
  @data_blocks.has(byte / @patch.block_size)
}

// Whether it protects all the data of a volume that starts at this byte of the devices.
pub spec fn SafePatch.protects_all(self, source: Volume, start: Int) -> Bool {
  every byte: Int {
    if source.has_data_at(byte - start) { @protects(byte) }
  }
}

// A merge that's ready to be written.
pub type Transaction { pub readonly safe: SafePatch, pub readonly journal: MergeJournal }
  // The journal is over no data or superblock, and writing the patch leaves it whole.
  claim every block in @journal.blocks { @safe.is_spare(block) }

fn SafePatch.is_spare(self, block: Block) -> Bool {
  not @data_blocks.has(block)
    and not @patch.blocks.has(block)
    and not superblock_blocks(@patch.block_size, @second_start).has(block)
}

// Returns none if the journal has a block that isn't spare.
pub fn Transaction.new(take safe: SafePatch, take journal: MergeJournal) -> Transaction? {
  if not journal.blocks.all(block => safe.is_spare(block)) { return none }
  Transaction { safe, journal }
}

pub fn Transaction.write(self, to: Devices) {
  proved require @safe.second_start == to.first_size()

  // No byte that's written is in a data block.
  claim before Devices.write(_, at, bytes) {
    every byte in at..at + bytes.size { not @safe.protects(byte) }
  }

  // No superblock changes until the journal is durable.
  claim before write_first_sector(_, _, _) { Transaction.write_journal returned _ and is_durable() }

  // The second's marker comes before any other change to a superblock. Both lead to the journal,
  // and have the joined volume's merge id.
  claim before write_first_sector(_, start, raw) {
    (start == @safe.second_start and @is_marker(raw, :second)) or @has_marked_second()
  }

  claim before finish(_, raw, safe) {
    @has_marked_second() and @is_marker(raw, :first) and identical(safe, @safe)
  }

  claim if succeeds { finish returned _ }
  claim never uses Devices.write except [Transaction.write_journal, write_first_sector, finish]

  seam = seams.read(@safe.patch.superblock) else panic("every new plan has a seam")
  @write_journal(to)

  first = stored_superblock(to, 0)
  second = stored_superblock(to, @safe.second_start)
  note = Marker {
    side: :first,
    first_id: marker.volume_id(first),
    journal: @journal.location(),
    merge_id: seam.merge_id,
  }

  write_first_sector(to, @safe.second_start, marker.marked(second, Marker {
    ..note,
    side: :second,
  }))

  finish(to, marker.marked(first, note), @safe)
}

// No write or sync has failed, and each write has been followed by a sync.
spec fn is_durable() -> Bool {
  Devices.write never failed
    and Devices.sync never failed
    and after Devices.write(_, _, _) returned _ { Devices.sync returned _ }
}

spec fn Transaction.is_marker(self, raw: Raw, side: Side) -> Bool {
  marker.read(raw) is some(note)
    and note.side == side
    and note.journal == @journal.location()
    and seams.read(@safe.patch.superblock)?.merge_id == note.merge_id
}

spec fn Transaction.has_marked_second(self) -> Bool {
  any write_first_sector(_, start, raw) returned _ {
    start == @safe.second_start and @is_marker(raw, :second)
  }
}

// Steps 3 to 5. The marker is written even if it seems to be there, since after a failed sync it
// may only be in memory.
pub fn finish(to: Devices, marked_superblock: Raw, safe: SafePatch) {
  proved require marker.read(marked_superblock) is not none
  claim before Devices.write(_, at, bytes) {
    every byte in at..at + bytes.size { not safe.protects(byte) }
  }

  // The old bookkeeping is only overwritten while the first's marker is durably in place.
  claim before write_patch(_, written) {
    is_durable()
      and identical(written, safe.patch)
      and last write_first_sector(_, 0, marked_superblock) returned _
  }

  // The marker is only replaced once the whole patch is durable.
  claim before write_first_sector(_, start, raw) {
    start == 0 and is_durable() and (raw == marked_superblock or write_patch returned _)
  }

  claim if succeeds {
    is_durable()
      and write_patch returned _
      and last write_first_sector(_, 0, safe.patch.superblock) returned _
  }

  claim never uses Devices.write except [write_first_sector, write_patch]

  write_first_sector(to, 0, marked_superblock)
  write_patch(to, safe.patch)
  write_first_sector(to, 0, safe.patch.superblock)
}

// Makes sure that a finished merge's last write is durable.
pub fn confirm(to: Devices) {
  claim before Devices.write(_, at, bytes) {
    any Devices.read(_, from, _) returned stored { from == at and stored.starts_with(bytes) }
  }

  claim if succeeds { Devices.write returned _ and is_durable() }

  write_first_sector(to, 0, stored_superblock(to, 0))
}

fn stored_superblock(from: Devices, volume_start: Size) -> Raw {
  from.read(volume_start + superblock_at, superblock_size)
}

fn write_first_sector(to: Devices, volume_start: Size, raw: Raw) {
  claim before Devices.write(_, at, bytes) { at == volume_start + 1024 and bytes == raw[..512] }
  claim if succeeds { Devices.write returned _ and is_durable() }

  to.write(volume_start + superblock_at, raw[..sector_size])
  to.sync()
}

fn Transaction.write_journal(self, to: Devices) {
  claim before Devices.write(_, at, bytes) {
    every byte in at..at + bytes.size {
      any block in @journal.blocks { block == byte / @safe.patch.block_size }
    }
  }

  claim if succeeds {
    is_durable() and every block in @journal.blocks { was_written(block, @safe.patch.block_size) }
  }

  write_blocks(to, @safe.patch.block_size, @journal.blocks, (index, edit block) => {
    @journal.fill(index, edit block)
  })

  to.sync()
}

// Writes all of the patch but the first sector of its superblock.
fn write_patch(to: Devices, patch: Patch) {
  claim before Devices.write(_, at, bytes) {
    (at == 1536 and bytes == patch.superblock[512..]) or every byte in at..at + bytes.size {
      any block, _ in patch.blocks { block == byte / patch.block_size }
    }
  }

  claim if succeeds {
    is_durable()
      and Devices.write(at: 1536) returned _
      and every block, _ in patch.blocks { was_written(block, patch.block_size) }
  }

  blocks = patch.blocks.keys().sorted()
  write_blocks(to, patch.block_size, blocks, (index, edit block) => {
    contents = patch.blocks[blocks[index]]
    block[..contents.size].copy_from(contents)
    if patch.tails.get(blocks[index]) is some(tail) {
      block[block.size - tail_size..].copy_from(tail)
    }
  })

  to.write(superblock_at + sector_size, patch.superblock[sector_size..])
  to.sync()
}

spec fn was_written(block: Int, block_size: Int) -> Bool {
  any Devices.write(_, at, bytes) returned _ {
    at <= block * block_size and (block + 1) * block_size <= at + bytes.size
  }
}

// Neighbors are written together. `fill` is given an index into `blocks`, and that block as zeros.
fn write_blocks(to: Devices, block_size: BlockSize, blocks: [Block], fill: fn(Size, edit [u8])) {
  claim before Devices.write(_, at, bytes) {
    every byte in at..at + bytes.size {
      any block in blocks { block == byte / block_size }
    }
  } except [fill]

  claim if succeeds {
    every block in blocks { was_written(block, block_size) }
  }

  var done = 0
  while done < blocks.size {
    invariant every i in 0..done { was_written(blocks[i], block_size) }

    count = neighbors(blocks[done..])
    var bytes = List.filled(count * block_size, u8(0))
    for i in 0..count {
      fill(done + i, edit bytes[i * block_size..(i + 1) * block_size])
    }

    to.write(blocks[done] * block_size, bytes)
    done += count
  }
}

fn neighbors(blocks: [Block]) -> Size {
  require blocks.size > 0
  claim 1 <= result <= blocks.size
  claim every i in 0..result { blocks[i] == blocks[0] + i }

  var count = 1
  while count < min(blocks.size, max_blocks_per_write) and blocks[count] == blocks[0] + count {
    count += 1
  }

  count
}
