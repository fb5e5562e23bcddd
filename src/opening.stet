// Reads a volume for a command. Its devices have to belong together, and it has to be sound.
import ./clashes { Side }
import ./devices { Devices, Unusable, View }
import ./ext/fault { Fault }
import ./ext/folder { is_tree }
import ./ext/volume { Volume }
import ./marker { Raw }
import ./pairing
import ./sides { raw_superblock, unusable }

// Reads the one volume that the devices hold, end to end.
pub fn read_whole(opened: Devices) -> Volume {
  stored = volume.read_superblock(opened.joined()) catch Fault(fault) {
    fail unusable(:first, "{fault}")
  }

  if marker.read(stored) is some(note) { fail unusable(:first, marker.explain(note)) }
  read_checked(opened.joined(), opened.joints(), stored)
}

// Reads one of the two volumes to merge. It may have a marker, from a run that was cut off.
pub fn read_side(pair: Devices, side: Side) -> Volume {
  claim if succeeds { is_tree(result.tree) and result.has_nothing_to_replay() }

  // Its files have been checked, unless an earlier run has marked it.
  claim if succeeds {
    (any Volume.check_files(checked) returned _ { identical(checked, result) })
      or any raw_superblock(_, asked) returned raw {
        asked == side and marker.read(raw) is not none
      }
  }

  // The device may be an image of a pair that was joined before, so it's checked as any pair is.
  read_checked(pair.only(Int(side)), [], raw_superblock(pair, side)) catch Unusable(problem) {
    fail unusable(side, problem.reason)
  }
}

// `joints` are where the view's devices start, after its first, and `stored` is its superblock.
fn read_checked(view: View, joints: [Size], stored: Raw) -> Volume {
  note = marker.read(stored)
  raw = marker.unmarked(stored)

  // This comes first, since the reader might call the wrong device damage.
  pairing.check_volume(view, joints, raw)
  {
    found = volume.read_with(view, raw)

    // e2fsck won't repair a marked device, so refusing its files would leave it with no way on.
    if note is none { found.check_files() }
    found
  } catch Fault(fault) {
    fail unusable(:first, note.map(marker.explain) else "{fault}")
  }
}
