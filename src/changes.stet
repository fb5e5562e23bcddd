// The list of changed paths.
import ./clashes { Side }
import ./paths { VolumePath }

pub table Reason        | word: Str {
  // It gave way in a clash.
  renamed               | "renamed"

  // A folder above it gave way.
  carried               | "carried"

  // It's now one folder with the first volume's at the same path.
  merged                | "merged"

  // The same, and the owner, permissions or access control lists that it had are lost.
  merged_access_differs | "merged-access-differs"

  // It's a symbolic link, and no longer leads to what it did.
  link_leads_elsewhere  | "link-leads-elsewhere"
}

// `side` is the volume that had the path `from`.
pub data Change { reason: Reason, side: Side, from: VolumePath, to: VolumePath }

// Returns the new paths of one volume, by the old. A path that isn't there stays as it is.
pub fn moves(changes: [Change], side: Side) -> Map<VolumePath, VolumePath> {
  var found = Map<VolumePath, VolumePath>()
  for change in changes {
    if change.side == side { found[change.from] = change.to }
  }

  found
}

// Returns a line for each change, in order of the old paths, with tabs between its fields.
pub fn report(changes: [Change]) -> Text {
  var text = ""
  for Change { reason, side, from, to } in changes.sorted_by(change => change.from[..]) {
    text.add("{reason.word}\t{side.name}\t{paths.shown(from)}\t{paths.shown(to)}\n")
  }

  text
}
