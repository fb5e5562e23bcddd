// Finds the second volume's files that the first has a copy of, at the same path.
import ./access
import ./contents
import ./devices { Devices }
import ./ext/folder { Tree }
import ./ext/superblock { InodeNumber, root }
import ./ext/volume { Volume }
import ./owners { Table }

// An inode of the first volume's and one of the second's, by their old numbers.
type Pair = (InodeNumber, InodeNumber)

pub data Duplicates {
  pairs: Set<Pair> = Set(),

  // How many names each of the second's files loses. One with hard links may have others.
  lost_names: Map<InodeNumber, Int> = Map(),
}

// Whether the second's inode is a duplicate, at any path where the first has this one.
pub fn Duplicates.has(self, ours: InodeNumber, theirs: InodeNumber) -> Bool {
  @pairs.has((ours, theirs))
}

pub spec fn Duplicates.has_no_folder(self, second: Tree) -> Bool {
  (every pair in @pairs { not second.has(pair.1) })
    and every number, _ in @lost_names { not second.has(number) }
}

// The second volume has to have passed the owner check.
pub fn find(first: Volume, second: Volume, table: Table, devices: Devices) -> Duplicates {
  claim if succeeds { result.has_no_folder(second.tree) }

  // Both are regular files, with the same access and bytes, and no attribute is lost.
  claim if succeeds {
    every pair in result.pairs { are_alike(first, second, table, devices, pair) }
  }

  // No block that a dropped file has written was left out of that comparison.
  claim if succeeds {
    every pair in result.pairs { is_within_its_size(second, pair.1) }
  }

  var found = Duplicates {}
  for (ours, theirs), paths in at_same_paths(first, second) {
    // This keeps the proof quick.
    invariant every pair in found.pairs { are_alike(first, second, table, devices, pair) }

    our_file = first.files[ours]
    their_file = second.files[theirs]
    if our_file.kind != :file or their_file.kind != :file { continue }

    // A block past its end isn't compared, and may be the only copy of what a wrong size cut off.
    their_size = Int(their_file.inode.size())
    if their_file.map.has_written_from(their_size, second.geometry().block_size) { continue }

    their_profile = access.profile(second, their_file.inode).translated(table)
    if access.profile(first, our_file.inode).can_stand_in_for(their_profile)
        and contents.are_same(
          contents.of(devices.only(0), first, our_file),
          contents.of(devices.only(1), second, their_file),
        ) {
      found.pairs.add((ours, theirs))
      found.lost_names.get_or_insert(theirs, 0) += paths
    }
  }

  found
}

spec fn are_alike(
  first: Volume,
  second: Volume,
  table: Table,
  devices: Devices,
  pair: Pair,
) -> Bool {
  first.files.get(pair.0) is some(ours)
    and second.files.get(pair.1) is some(theirs)
    and ours.kind == :file
    and theirs.kind == :file
    and access.compare(
      access.profile(first, ours.inode),
      access.profile(second, theirs.inode).translated(table),
    ) == :merged
    and any contents.are_same(one, other) returned true {
      one.is_of(0, first, ours) and other.is_of(devices.first_size(), second, theirs)
    }
}

spec fn is_within_its_size(source: Volume, number: InodeNumber) -> Bool {
  source.files.get(number) is some(file) and every run in file.map.runs {
    not run.is_written or every position in run.position..run.position + run.count {
      position * source.geometry().block_size < file.inode.size()
    }
  }
}

// Counts the paths that each pair shares, so that it's only compared once. Folders are left out.
fn at_same_paths(first: Volume, second: Volume) -> Map<Pair, Int> {
  claim every pair, _ in result { not second.tree.has(pair.1) }

  var shared = Map<Pair, Int>(), waiting: List<Pair> = [(root, root)]
  while waiting.pop() is some((our_folder, their_folder)) {
    for name, theirs in second.tree[their_folder].entries {
      ours = first.tree[our_folder].entries.get(name) else continue
      match (first.tree.has(ours), second.tree.has(theirs)) {
        (true, true) => waiting.push((ours, theirs))
        (false, false) => shared.increment((ours, theirs))
        else => {}
      }
    }
  }

  shared
}
