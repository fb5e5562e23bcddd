// Compares the bytes of two regular files, however each is stored.
part proofs/contents

import ./devices { View }
import ./ext/block_map { Run }
import ./ext/superblock { BlockSize }
import ./ext/volume { File, Volume }

const piece_size = 1 << 20

// A regular file, and the device that it's on.
pub type Contents { view: View, block_size: BlockSize, file: read File }

pub fn of(view: View, source: Volume, file: File) -> Contents {
  Contents { view, block_size: source.geometry().block_size, file }
}

// `start` is where the volume begins, with the devices end to end.
pub spec fn Contents.is_of(self, start: Int, source: Volume, file: File) -> Bool {
  @view.start == start and @block_size == source.geometry().block_size and identical(@file, file)
}

// Bytes of a file that follow each other on the device, or that are zeros if there's no address.
data Stretch { size: Size, address: Size? }

pub fn are_same(ours: Contents, theirs: Contents) -> Bool {
  require is_in_order(ours.file.map.runs) and is_in_order(theirs.file.map.runs)

  // Whatever the devices hold, files that differ in even one byte aren't called the same.
  claim every disk: List<u8> {
    if succeeds and result and was_read_from(disk) {
      ours.size() == theirs.size() and agree(ours, theirs, disk, 0, ours.size())
    }
  }

  claim never uses files except [files.read]

  size = ours.size()
  if theirs.size() != size { return false }

  var at = 0
  while at < size {
    invariant every disk: List<u8> {
      if was_read_from(disk) { agree(ours, theirs, disk, 0, at) }
    }

    (our_next, their_next) = (ours.stretch_at(at), theirs.stretch_at(at))
    var count = min(size - at, min(our_next.size, their_next.size))

    // What neither file has written may be terabytes long, so it's passed in one step.
    if our_next.address is not none or their_next.address is not none {
      count = min(count, piece_size)
      if ours.read(our_next, count) != theirs.read(their_next, count) { return false }
    }

    at += count
  }

  true
}

// Whether every read so far has agreed with `disk`, which is the devices end to end.
spec fn was_read_from(disk: [u8]) -> Bool {
  every View.read(view, address, _) returned bytes {
    every i in 0..bytes.size { disk.get(view.start + address + i) == bytes[i] }
  }
}

spec fn agree(ours: Contents, theirs: Contents, disk: [u8], from: Int, to: Int) -> Bool {
  every at in from..to { ours.byte(disk, at) == theirs.byte(disk, at) }
}

spec fn Contents.byte(self, disk: [u8], at: Int) -> u8? {
  if @address(at) is some(address) { disk.get(@view.start + address) } else { 0 }
}

// A byte that's in no written run is a zero, and has no address.
spec fn Contents.address(self, at: Int) -> Int? {
  run = try @file.map.runs.first_where(run => run.is_written and @covers(run, at))
  run.start * @block_size + at - run.position * @block_size
}

spec fn Contents.covers(self, run: Run, at: Int) -> Bool {
  run.position * @block_size <= at < (run.position + run.count) * @block_size
}

fn is_in_order(runs: [Run]) -> Bool {
  claim result
    == every i in 1..runs.size { runs[i - 1].position + runs[i - 1].count <= runs[i].position }

  for i in 1..runs.size {
    if runs[i - 1].position + runs[i - 1].count > runs[i].position { return false }
  }

  true
}

fn Contents.size(self) -> Size { Size(@file.inode.size()) }

// It may run past the end of the file.
fn Contents.stretch_at(self, at: Size) -> Stretch {
  proved require is_in_order(@file.map.runs)
  claim @is_stretch(at, result)

  runs = @file.map.runs
  proof none_overlap(runs, runs.size)
  passed = runs.partition_point(run => (run.position + run.count) * @block_size <= at)
  run = runs.get(passed) else return Stretch { size: @size() - at, address: none }
  into_run = at - run.position * @block_size
  if into_run < 0 { return Stretch { size: -into_run, address: none } }
  Stretch {
    size: run.count * @block_size - into_run,
    address: if run.is_written { run.start * @block_size + into_run } else { none },
  }
}

fn Contents.read(self, from: Stretch, count: Size) -> List<u8> {
  claim every disk: List<u8> {
    if succeeds and was_read_from(disk) { @has_bytes(disk, from, count, result) }
  }

  if from.address is some(address) { @view.read(address, count) } else { List.filled(count, u8(0)) }
}
