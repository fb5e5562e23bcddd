// The list of changed paths.
part proofs/changes

import ./clashes { Side }
import ./ext/folder { Name, Tree, entry }
import ./ext/superblock { InodeNumber }
import ./paths { Route, VolumePath, below, follow, spelled }

pub table Reason            | word: Str {
  // It gave way in a clash.
  renamed                   | "renamed"

  // A folder above it gave way.
  carried                   | "carried"

  // It's now one folder with the first volume's at the same path.
  merged                    | "merged"

  // The same, and who can open or change it may now be different.
  merged_access_differs     | "merged-access-differs"

  // It's merged with the same access, but an extended attribute that it had is lost.
  merged_attributes_dropped | "merged-attributes-dropped"

  // It was dropped, and its path leads to the first volume's file, which has the same bytes.
  duplicate                 | "duplicate"

  // It's a symbolic link, and no longer leads to what it did.
  link_leads_elsewhere      | "link-leads-elsewhere"
}

// `side` is the volume that had the path `from`.
pub data Change { reason: Reason, side: Side, from: VolumePath, to: VolumePath }

pub spec fn has_move(changes: [Change], side: Side, from: [u8], to: [u8]) -> Bool {
  any change in changes {
    change.side == side and change.from == from and change.to == to
  }
}

pub spec fn has_duplicate(changes: [Change], path: [u8]) -> Bool {
  any change in changes {
    change.reason == :duplicate
      and change.side == :second
      and change.from == path
      and change.to == path
  }
}

// Whether the move of the inode `top` is listed, and that of every path below it.
pub spec fn has_all_moves(
  changes: [Change],
  side: Side,
  tree: Tree,
  top: InodeNumber,
  from: [u8],
  to: [u8],
) -> Bool {
  every route: Route {
    follow(tree, top, route) is none
      or has_move(changes, side, spelled(from, route), spelled(to, route))
  }
}

// Returns the changes that come of giving the inode `top` a new name.
pub fn of_rename(side: Side, tree: Tree, top: InodeNumber, from: [u8], to: [u8]) -> List<Change> {
  claim has_all_moves(result, side, tree, top, from, to)

  var found: List<Moved> = [
    Moved { number: top, change: Change { reason: :renamed, side, from, to } },
  ]
  var done = 0
  while done < found.size {
    // The entries of each folder that is done have been added.
    invariant every i in 0..done { has_all_inside(found, tree, found[i]) }

    found.append(carried(tree, found[done]))
    done += 1
  }

  prove every route: Route {
    follow(tree, top, route) is none
      or has_move(found.map(moved => moved.change), side, spelled(from, route), spelled(to, route))
  } by {
    reaches_all(found, side, tree, top, from, to, route)
  }

  found.map(moved => moved.change)
}

data Moved { number: InodeNumber, change: Change }

fn carried(tree: Tree, above: Moved) -> List<Moved> {
  claim has_all_inside(result, tree, above)

  entries = tree.get(above.number)?.entries else return []
  Change { side, from, to, .. } = above.change
  entries.map((name, number) => Moved {
    number,
    change: Change {
      reason: :carried,
      side,
      from: paths.child(from, name),
      to: paths.child(to, name),
    },
  })
}

// Returns the new paths of one volume, by the old. A path that isn't there stays as it is.
pub fn moves(changes: [Change], side: Side) -> Map<VolumePath, VolumePath> {
  var found = Map<VolumePath, VolumePath>()
  for change in changes {
    if change.side == side { found[change.from] = change.to }
  }

  found
}

// Returns the paths of one volume whose files were dropped.
pub fn duplicates(changes: [Change], side: Side) -> Set<VolumePath> {
  var found = Set<VolumePath>()
  for change in changes {
    if change.side == side and change.reason == :duplicate { found.add(change.from) }
  }

  found
}

// Returns the folders whose access would change, in the report's order.
pub fn access_changes(changes: [Change]) -> List<VolumePath> {
  claim result.is_empty() == every change in changes { change.reason != :merged_access_differs }

  changes
    .filter(change => change.reason == :merged_access_differs)
    .map(change => change.from)
    .sorted()
}

// Returns a line for each change, in order of the old paths, with tabs between its fields.
pub fn report(changes: [Change]) -> Text {
  claim every change in changes { result.contains(change.line()) }

  in_order = changes.sorted_by(change => change.from[..])
  var text = ""
  for i, change in in_order {
    invariant every done in in_order[..i] { text.contains(done.line()) }

    text.add(change.line())
  }

  text
}

fn Change.line(self) -> Text {
  "{@reason.word}\t{@side.name}\t{paths.shown(@from)}\t{paths.shown(@to)}\n"
}
