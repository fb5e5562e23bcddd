// Compares the bytes of two regular files, however each is stored.
import ./devices { View }
import ./ext2/superblock { BlockSize }
import ./ext2/volume { File, Volume }

const piece_size = 1 << 20

// A regular file, and the device that it's on.
pub type Contents { view: View, block_size: BlockSize, file: read File }

pub fn of(view: View, source: Volume, file: File) -> Contents {
  Contents { view, block_size: source.geometry().block_size, file }
}

// Bytes of a file that follow each other on the device, or that are zeros if there's no address.
data Stretch { size: Size, address: Size? }

pub fn are_same(ours: Contents, theirs: Contents) -> Bool {
  size = ours.size()
  if theirs.size() != size { return false }

  var at = 0
  while at < size {
    (our_next, their_next) = (ours.stretch_at(at), theirs.stretch_at(at))
    var count = min(size - at, min(our_next.size, their_next.size))

    // What neither file has written may be terabytes long, so it's passed in one step.
    if our_next.address is not none or their_next.address is not none {
      count = min(count, piece_size)
      if ours.read(our_next, count) != theirs.read(their_next, count) { return false }
    }

    at += count
  }

  true
}

fn Contents.size(self) -> Size { Size(@file.inode.size()) }

// It may run past the end of the file.
fn Contents.stretch_at(self, at: Size) -> Stretch {
  runs = @file.map.runs
  passed = runs.partition_point(run => (run.position + run.count) * @block_size <= at)
  run = runs.get(passed) else return Stretch { size: @size() - at, address: none }
  into_run = at - run.position * @block_size
  if into_run < 0 { return Stretch { size: -into_run, address: none } }
  Stretch {
    size: run.count * @block_size - into_run,
    address: if run.is_written { run.start * @block_size + into_run } else { none },
  }
}

fn Contents.read(self, from: Stretch, count: Size) -> List<u8> {
  if from.address is some(address) { @view.read(address, count) } else { List.filled(count, u8(0)) }
}
