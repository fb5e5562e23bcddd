// Looks for a joined volume's own second device, by the signs that its merge left there. It only
// says what it finds, and pairing.stet judges the devices by that.
//
// The usual sign is the marker at the second's start. resize2fs may move that as it would any
// file's block, even onto the first device, and then a backup superblock has to do.
import ./devices { View }
import ./ext/fault { Fault }
import ./ext/group
import ./ext/inode { Inode }
import ./ext/superblock { Block, Geometry, Outline }
import ./ext/volume
import ./marker
import ./seams { Seam }

pub type Whereabouts =
  | at_seam      // It starts where the seam says.
  | after_first  // It starts where the first device ends, which isn't where the seam says.
  | missing      // Something else is at the seam.
  | unknown      // No sign is left that would tell.

// `view` is all of the devices, and `first_size` is where the first of them ends.
pub fn find_second(view: View, first_size: Size, outline: Outline, seam: Seam) -> Whereabouts {
  second = view.after(seam.second_start)
  if starts_with_marker(second, seam) { return :at_seam }

  signs = signs_of(view, first_size, outline, seam)
  if signs.any(sign => sign.is_on(second, seam)) {
    :at_seam
  } else if signs.any(sign => sign.is_on(view.after(first_size), seam)) {
    :after_first
  } else if signs.any(sign => sign.rules_out(second)) {
    :missing
  } else {
    :unknown
  }
}

// Something on the second device that has the merge's id, and how far into that device it is.
type Sign =
  | marker(shift: Size)  // It's this much further on than the merge left it.
  | former_marker        // It has been copied to the first device, and may have been written over.
  | backup(at: Size)

fn signs_of(view: View, first_size: Size, outline: Outline, seam: Seam) -> List<Sign> {
  unmoved: List<Sign> = [:marker(0)]
  geometry = outline.geometry else return unmoved
  block = marker_block(view, geometry) else return unmoved
  start = Size.of((block - geometry.first_block()) * geometry.block_size) else return unmoved
  if start >= seam.second_start { return unmoved + [Sign.marker(start - seam.second_start)] }
  if not starts_with_marker(view.after(start), seam) { return unmoved }

  var signs = outline.backup_groups.filter_map(group => {
    at = (geometry.first_block() + group * geometry.blocks_per_group) * geometry.block_size
    Sign.backup(try Size.of(at - seam.second_start))
  })

  // A file may hold a superblock in the marker's old place, so one image isn't judged by that. Nor
  // are devices that are split at its new place.
  if first_size < geometry.size() and first_size != start { signs.push(:former_marker) }
  signs
}

// Returns the block that the marker's inode owns, even on a volume that `volume.read` refuses.
fn marker_block(view: View, geometry: Geometry) -> Block? {
  Geometry { block_size, inode_size, .. } = geometry
  descriptor_at = (geometry.first_block() + 1) * block_size
  if descriptor_at + superblock.short_descriptor_size > view.size { return none }
  place = group.place_in(view.read(descriptor_at, superblock.short_descriptor_size))
  inode_at = place.inode_table * block_size + (marker.owner_inode - 1) * inode_size
  if inode_at + inode_size > view.size { return none }
  Int(Inode(view.read(inode_at, inode_size)).slots()[0])
}

fn Sign.is_on(self, second: View, seam: Seam) -> Bool {
  match self {
    :marker(shift) => starts_with_marker(second.after(shift), seam)
    :former_marker => starts_with_marker(second, seam)
    :backup(at) => seam_at(second, at) == seam
  }
}

// Whether a device that lacks this sign is the wrong one. A sound volume may have lost a backup.
fn Sign.rules_out(self, second: View) -> Bool {
  match self {
    :marker(_) => true
    :former_marker => superblock.is_primary(volume.read_superblock(second)) catch Fault(_) { false }
    :backup(at) => seam_at(second, at) is not none
  }
}

fn seam_at(view: View, at: Size) -> Seam? {
  if at > view.size - superblock.superblock_size { return none }
  seams.read(view.read(at, superblock.superblock_size))
}

// Whether it starts with the second's marker from this seam's merge, and that merge went ahead.
pub fn starts_with_marker(second: View, seam: Seam) -> Bool {
  raw = volume.read_superblock(second) catch Fault(_) { return false }
  marker.read(raw) is some(note)
    and note.side == :second
    and note.merge_id == seam.merge_id
    and not is_still_a_volume(second)
}

// Every patch replaces the second's group descriptors, so a marked second that can still be read is
// from a run that was cut off before it changed the volume.
pub fn is_still_a_volume(second: View) -> Bool {
  _ = volume.read_with(second, marker.unmarked(volume.read_superblock(second))) catch Fault(_) {
    return false
  }

  true
}
