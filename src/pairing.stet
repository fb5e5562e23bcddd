// Tells whether a joined volume has been given its own second device. The wrong one can make a
// volume that agrees with itself, and whose paths lead to other files' bytes.
//
// Each merge has an id, which is in the joined superblock and in the second's marker. resize2fs may
// move the marker as it would any file's block, even onto the first device.
import ./devices { Unusable, View }
import ./ext/fault { Fault }
import ./ext/group
import ./ext/inode { Inode }
import ./ext/superblock { Block, Geometry, Outline }
import ./ext/volume
import ./marker { Raw }
import ./seams { Seam }

pub type Reason = wrong_second | crossed_inside | first_resized(planned: Int)

Reason is Shown {
  fn text(self) -> Text {
    match self {
      :wrong_second => "it doesn't belong with the first device, which was joined with another"
      :crossed_inside => "it holds a joined volume's first device, but not the second that belongs"
      :first_resized(planned) =>
        "it had {planned} bytes when the merge began, and has to keep that size"
    }
  }
}

// `raw` is the volume's superblock, and `joints` are where the view's devices start, after its
// first. This has to come before the volume is read, which might call the wrong device damage.
pub fn check(view: View, joints: [Size], raw: Raw) {
  superblock.check_legible(raw) catch Fault(_) { return }  // The reader will say why.
  outline = superblock.outline(raw) else return
  size = outline.size
  seam = seams.read(raw) else return check_without_seam(view, joints, raw, size)
  if seam.second_start >= size { return }  // The volume has been shrunk to fit its first device.
  second = view.after(seam.second_start)
  if is_own_second(second, seam) { return }

  first_size = joints.first() else view.size
  signs = signs_of(view, first_size, outline, seam)
  if signs.any(sign => sign.is_on(second, seam)) { return }
  if signs.any(sign => sign.is_on(view.after(first_size), seam)) {
    fail Unusable { device: 0, reason: "{Reason.first_resized(seam.second_start)}" }
  }

  if not signs.any(sign => sign.rules_out(second)) { return }
  if first_size >= size {
    fail Unusable { device: 0, reason: "{Reason.crossed_inside}" }
  }

  if joints.is_empty() { return }  // The reader will find it too short.
  joint = joints.find(seam.second_start) else (joints.size - 1)
  fail Unusable { device: joint + 1, reason: "{Reason.wrong_second}" }
}

// Something on the second device that has the merge's id, and how far into that device it is.
type Sign =
  | marker(shift: Size)  // It's this much further on than the merge left it.
  | former_marker        // It has been copied to the first device, and may have been written over.
  | backup(at: Size)

fn signs_of(view: View, first_size: Size, outline: Outline, seam: Seam) -> List<Sign> {
  unmoved: List<Sign> = [:marker(0)]
  geometry = outline.geometry else return unmoved
  block = marker_block(view, geometry) else return unmoved
  start = Size.of((block - geometry.first_block()) * geometry.block_size) else return unmoved
  if start >= seam.second_start { return unmoved + [Sign.marker(start - seam.second_start)] }
  if not is_own_second(view.after(start), seam) { return unmoved }

  var signs = outline.backup_groups.filter_map(group => {
    at = (geometry.first_block() + group * geometry.blocks_per_group) * geometry.block_size
    Sign.backup(try Size.of(at - seam.second_start))
  })

  // A file may hold a superblock in the marker's old place, so one image isn't judged by that. Nor
  // are devices that are split at its new place.
  if first_size < geometry.size() and first_size != start { signs.push(:former_marker) }
  signs
}

// Returns the block that the marker's inode owns, even on a volume that `volume.read` refuses.
fn marker_block(view: View, geometry: Geometry) -> Block? {
  Geometry { block_size, inode_size, .. } = geometry
  descriptor_at = (geometry.first_block() + 1) * block_size
  if descriptor_at + superblock.short_descriptor_size > view.size { return none }
  place = group.place_in(view.read(descriptor_at, superblock.short_descriptor_size))
  inode_at = place.inode_table * block_size + (marker.owner_inode - 1) * inode_size
  if inode_at + inode_size > view.size { return none }
  Int(Inode(view.read(inode_at, inode_size)).slots()[0])
}

fn Sign.is_on(self, second: View, seam: Seam) -> Bool {
  match self {
    :marker(shift) => is_own_second(second.after(shift), seam)
    :former_marker => is_own_second(second, seam)
    :backup(at) => seam_at(second, at) == seam
  }
}

// Whether a device that lacks this sign is the wrong one. A sound volume may have lost a backup.
fn Sign.rules_out(self, second: View) -> Bool {
  match self {
    :marker(_) => true
    :former_marker => superblock.is_primary(volume.read_superblock(second)) catch Fault(_) { false }
    :backup(at) => seam_at(second, at) is not none
  }
}

fn seam_at(view: View, at: Size) -> Seam? {
  if at > view.size - superblock.superblock_size { return none }
  seams.read(view.read(at, superblock.superblock_size))
}

// Whether these are the two devices that the volume was joined from. They must have passed `check`.
pub fn was_joined_at(view: View, joint: Size, raw: Raw) -> Bool {
  seams.read(raw) is some(seam)
    and seam.second_start == joint
    and superblock.outline(raw)?.size is some(size)
    and (size > joint or is_own_second(view.after(joint), seam))
}

fn is_own_second(second: View, seam: Seam) -> Bool {
  raw = volume.read_superblock(second) catch Fault(_) { return false }
  marker.read(raw) is some(note)
    and note.side == :second
    and note.merge_id == seam.merge_id
    and not is_whole(second)
}

// Every patch replaces the second's group descriptors, so a marked second that can still be read is
// from a run that was cut off before it changed the volume.
pub fn is_whole(second: View) -> Bool {
  _ = volume.read_with(second, marker.unmarked(volume.read_superblock(second))) catch Fault(_) {
    return false
  }

  true
}

// Earlier builds wrote no seam, and left the marker's block free for any file to take. So their
// pairs are only refused if the second starts with a superblock that isn't marked for this first.
fn check_without_seam(view: View, joints: [Size], raw: Raw, size: Size) {
  first_size = joints.first() else return
  if first_size >= size or not superblock.has_joined_features(raw) { return }
  theirs = volume.read_superblock(view.after(first_size)) catch Fault(_) { return }
  if superblock.is_primary(theirs) and marker.read(theirs)?.first_id != marker.volume_id(raw) {
    fail Unusable { device: 1, reason: "{Reason.wrong_second}" }
  }
}
