// Decides whether devices belong together. The wrong second device can make a volume that agrees
// with itself, and whose paths lead to other files' bytes. A first device that has changed its size
// shifts every address on the second.
//
// Each check fails with the device that's at fault. signs.stet and older_forms.stet find the
// evidence.
import ./devices { Devices, Unusable, View }
import ./ext/fault { Fault }
import ./ext/superblock { Outline }
import ./marker { Marker, Raw }
import ./older_forms
import ./seams { Seam }
import ./sides { raw_superblock, unusable }
import ./signs

fn wrong_second(device: Size) -> Unusable {
  Unusable {
    device,
    reason: "it doesn't belong with the first device, which was joined with another",
  }
}

fn first_resized(planned: Int) -> Unusable {
  unusable(:first, "it had {planned} bytes when the merge began, and has to keep that size")
}

// Checks the devices that a volume is to be read from. `raw` is its superblock, and `joints` are
// where the view's devices start, after its first.
pub fn check_volume(view: View, joints: [Size], raw: Raw) {
  // If the superblock can't be trusted, the reader will say why.
  superblock.check_legible(raw) catch Fault(_) { return }
  outline = superblock.outline(raw) else return

  if seams.read(raw) is some(seam) {
    check_seam(view, joints, outline, seam)
  } else if older_forms.looks_joined(raw) {
    check_seamless(view, joints, outline, raw)
  }
}

fn check_seam(view: View, joints: [Size], outline: Outline, seam: Seam) {
  if outline.size <= seam.second_start { return }  // It has been shrunk to fit its first device.

  first_size = joints.first() else view.size
  match signs.find_second(view, first_size, outline, seam) {
    :at_seam | :unknown => {}
    :after_first => fail first_resized(seam.second_start)
    :missing if outline.size <= first_size => fail unusable(
      :first,
      "it holds a joined volume's first device, but not the second that belongs",
    )
    :missing if joints.is_empty() => {}  // The reader will find it too short.
    :missing => fail wrong_second(1 + (joints.find(seam.second_start) else (joints.size - 1)))
  }
}

fn check_seamless(view: View, joints: [Size], outline: Outline, raw: Raw) {
  if joints.first() is some(first_size)
      and first_size < outline.size
      and older_forms.seamless_rules_out(raw, view.after(first_size)) {
    fail wrong_second(1)
  }
}

// Checks two devices to merge, whose first has no marker. Returns true if they've been joined with
// each other, and false if they can still be.
pub fn are_joined(pair: Devices, first: Raw) -> Bool {
  check_volume(pair.joined(), pair.joints(), first)
  if meet_at_seam(pair, first) { return true }

  // Only a merge with this first may have marked the second.
  theirs = marker.read(raw_superblock(pair, :second)) else return false
  if theirs.side != :second or theirs.first_id != marker.volume_id(first) {
    fail unusable(:second, marker.explain(theirs))
  }

  // The first's superblock is either its old one, or a joined one that's too big for its device.
  size = sides.parse(first, :first).geometry.size()
  if size <= pair.start_of(1) { return false }
  check_joined_by_markers(pair, first, size)
  true
}

// Whether the devices meet where the seam says. They must have passed `check_volume`.
fn meet_at_seam(pair: Devices, first: Raw) -> Bool {
  joint = pair.start_of(1)
  seams.read(first) is some(seam)
    and seam.second_start == joint
    and superblock.outline(first) is some(outline)
    and (outline.size > joint or signs.starts_with_marker(pair.only(1), seam))
}

// A joined volume of this size spans the devices, and only the second's marker ties them together.
// It's seamless, or its seam is somewhere else, as it is after a later merge.
fn check_joined_by_markers(pair: Devices, first: Raw, size: Size) {
  if signs.is_still_a_volume(pair.only(1)) { fail wrong_second(1) }

  // The first's old size is only a guess here, so it isn't asked for.
  if size != pair.size() and pair.start_of(1) != planned_first_size(pair, first) {
    fail unusable(:first, "either it or the joined volume has changed its size since the merge")
  }
}

// Checks that an unfinished merge has the devices that it began with, in the same order. `ours` is
// the marker on the first.
pub fn check_markers(pair: Devices, ours: Marker) {
  if ours.side != :first { fail unusable(:first, marker.explain(ours)) }
  if marker.read(raw_superblock(pair, :second)) != Marker { ..ours, side: :second } {
    fail unusable(:second, "it isn't the device that the unfinished merge began with")
  }
}

// Checks that the second device starts where an unfinished merge's plan has it. `joined` is the
// superblock in that plan.
pub fn check_first_size(pair: Devices, joined: Raw) {
  planned = planned_first_size(pair, joined)
  if pair.start_of(1) != planned { fail first_resized(planned) }
}

fn planned_first_size(pair: Devices, joined: Raw) -> Int {
  if seams.read(joined) is some(seam) { return seam.second_start }
  older_forms.seamless_first_size(
    sides.parse(joined, :first).geometry,
    sides.parse(marker.unmarked(raw_superblock(pair, :second)), :second).geometry,
  )
}
