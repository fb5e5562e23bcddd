// Tells whether a joined volume has been given its own second device. The wrong one can make a
// volume that agrees with itself, and whose paths lead to other files' bytes.
//
// Each merge has an id, which is in the joined superblock and in the second's marker.
import xxh { Xxh64 }
import ./devices { View }
import ./ext2/fault { Fault }
import ./ext2/superblock { Block, Seam }
import ./ext2/volume { Volume }
import ./marker { Raw }

// `device` counts from the first in the view that was checked.
pub data Mismatch { device: Size, reason: Reason }

pub type Reason = wrong_second | crossed_inside | first_resized(planned: Int)

Reason is Shown {
  fn text(self) -> Text {
    match self {
      :wrong_second => "it doesn't belong with the first device, which was joined with another"
      :crossed_inside => "it holds a joined volume's first device, but not the second that belongs"
      :first_resized(planned) =>
        "it had {planned} bytes when the merge began, and has to keep that size"
    }
  }
}

// The id is a hash of the old bookkeeping and the new, so the same merge always writes the same
// bytes.
pub fn merge_id(first: Volume, second: Volume, written: Map<Block, List<u8>>) -> u64 {
  var hash = Xxh64.new()
  add_volume(edit hash, first)
  add_volume(edit hash, second)
  for block, bytes in written { add(edit hash, [block], bytes) }
  hash.digest()
}

fn add_volume(edit hash: Xxh64, source: Volume) {
  add(edit hash, [source.files.size, source.tree.size], source.superblock.raw)
  for place in source.groups {
    add(edit hash, [place.block_bitmap, place.inode_bitmap, place.inode_table], [])
  }

  for number, file in source.files {
    add(edit hash, [number, file.map.runs.size], file.inode.raw)
    for run in file.map.runs {
      add(edit hash, [run.position, run.start, run.count, Int(run.is_written)], [])
    }
  }

  for number, folder in source.tree {
    for name, target in folder.entries { add(edit hash, [number, target], name) }
  }

  for block, bytes in source.attribute_blocks { add(edit hash, [block], bytes) }
}

fn add(edit hash: Xxh64, numbers: [Int], bytes: [u8]) {
  for number in numbers { hash.add(u64(number).le_bytes()) }
  hash.add(u64(bytes.size).le_bytes())
  hash.add(bytes)
}

// `raw` is the volume's superblock, and `joints` are where the view's devices start, after its
// first. This has to come before the volume is read, which might call the wrong device damage.
pub fn check(view: View, joints: [Size], raw: Raw) {
  superblock.check_legible(raw) catch Fault(_) { return }  // The reader will say why.
  size = superblock.stated_size(raw) else return
  seam = superblock.seam(raw) else return check_without_seam(view, joints, raw, size)
  if seam.second_start >= size { return }  // The volume has been shrunk to fit its first device.
  if is_own_second(view.after(seam.second_start), seam) { return }

  first_size = joints.first() else view.size
  if is_own_second(view.after(first_size), seam) {
    fail Mismatch { device: 0, reason: :first_resized(seam.second_start) }
  }

  if first_size >= size { fail Mismatch { device: 0, reason: :crossed_inside } }
  if joints.is_empty() { return }  // The reader will find it too short.
  joint = joints.find(seam.second_start) else (joints.size - 1)
  fail Mismatch { device: joint + 1, reason: :wrong_second }
}

// Whether these are the two devices that the volume was joined from. They must have passed `check`.
pub fn is_seam_at(view: View, joint: Size, raw: Raw) -> Bool {
  superblock.seam(raw) is some(seam)
    and seam.second_start == joint
    and superblock.stated_size(raw) is some(size)
    and (size > joint or is_own_second(view.after(joint), seam))
}

fn is_own_second(second: View, seam: Seam) -> Bool {
  raw = volume.read_superblock(second) catch Fault(_) { return false }
  marker.read(raw) is some(note)
    and note.side == :second
    and note.merge_id == seam.merge_id
    and not is_whole(second)
}

// Every patch replaces the second's group descriptors, so a marked second that can still be read is
// from a run that was cut off before it changed the volume.
pub fn is_whole(second: View) -> Bool {
  _ = volume.read_with(second, marker.unmarked(volume.read_superblock(second))) catch Fault(_) {
    return false
  }

  true
}

// Earlier builds wrote no seam, and left the marker's block free for any file to take. So their
// pairs are only refused if the second starts with a superblock that isn't marked for this first.
fn check_without_seam(view: View, joints: [Size], raw: Raw, size: Size) {
  first_size = joints.first() else return
  if first_size >= size or not superblock.has_joined_features(raw) { return }
  theirs = volume.read_superblock(view.after(first_size)) catch Fault(_) { return }
  if superblock.is_primary(theirs) and marker.read(theirs)?.first_id != marker.volume_id(raw) {
    fail Mismatch { device: 1, reason: :wrong_second }
  }
}
