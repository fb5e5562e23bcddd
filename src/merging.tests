import io
import system { FakeDisk }
import ./browse
import ./paths
import ./samples { Shape, file, image }

with Fs, Disk, FileInfo, FileControl = FakeDisk.new()

const long_text: Text = List.filled_by(3000, i => "{i} ").join("")

fn save_samples() {
  io.save("a", image([file("/d/same", "one"), file("/d/a", long_text)]))
  io.save("b", image([file("/d/same", "two"), file("/e/b", long_text)], Shape {
    id: 2,
    inode_size: 256,
  }))
}

fn merge(first: Path, second: Path) {
  pair = devices.open([first, second], :change)
  match progress(pair) {
    :not_started =>
      prepare(pair, owners.parse("user 0 5\ngroup 0 6"), :first).transaction.write(pair)
    :interrupted(marked_superblock, found) => commit.finish(pair, marked_superblock, found)
    :finished => commit.confirm(pair)
  }
}

fn expect_merged() {
  pair = devices.open(["a", "b"], :look)
  after = volume.read(pair.joined())
  expect after.files.size == 7
  for (path, text) in [
    ("/d/same", "one"),
    ("/d/same.from-second", "two"),
    ("/d/a", long_text[..]),
    ("/e/b", long_text[..]),
  ] {
    var found = List<u8>()
    number = paths.find(after.tree, path) else panic("{path} is lost")
    browse.read_contents(pair.joined(), after, after.files[number], piece => found.extend(piece))
    expect found == text.bytes
  }
}

// Stops a merge once both superblocks are marked.
fn interrupt_merge() {
  for changes_allowed in 0..100 {
    save_samples()
    Disk.power_loss_after = changes_allowed
    merge("a", "b") catch io.Error(_) {}
    Disk.restart(0)
    if progress(devices.open(["a", "b"], :look)) is :interrupted(..) { return }
  }

  panic("the merge never got that far")
}

test "power cuts at any two points lose nothing" {
  save_samples()
  seed = each(0..4)
  for changes_allowed in [each(0..32), each(1, 6, 11)] {
    Disk.power_loss_after = changes_allowed
    merge("a", "b") catch io.Error(_) {}
    Disk.restart(seed)
  }

  merge("a", "b")
  Disk.restart(0)
  expect_merged()
}

test "those power cuts reach past the last write" {
  save_samples()
  Disk.power_loss_after = 31
  merge("a", "b")
}

test "an unfinished merge goes on only with the same devices, in the same order" {
  interrupt_merge()
  io.save("c", image([], Shape { id: 3 }))
  before = copy Fs.files
  (first, second, side) = each(
    ("a", "c", Side.second),
    ("b", "a", Side.first),
    ("c", "b", Side.second),
    ("c", "a", Side.second),
  )
  expect merge("./{first}", "./{second}") fails Unusable { side: blamed, .. } and blamed == side
  expect Fs.files == before
}

test "a damaged journal isn't written" {
  interrupt_merge()
  note = marker.read(Fs.files["a"][1024..2048]) else panic("there is no marker")
  Fs.files["a"][note.journal.head * 1024 + 100] ^= 1
  before = copy Fs.files
  expect merge("a", "b") fails Unusable { side: :first, .. }
  expect Fs.files == before
}
