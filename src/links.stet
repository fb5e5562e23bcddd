// Finds the symbolic links that a merge sends somewhere else. A link's target is its contents, so
// it's never rewritten, and a link to a name that gave way would quietly open the other file.
import ./browse
import ./changes { Change }
import ./clashes { Side }
import ./devices { Devices, View }
import ./ext/folder { Tree }
import ./ext/superblock { InodeNumber, root }
import ./ext/volume { Volume }
import ./joining { Job, Joined }
import ./paths { VolumePath }

const max_links_followed = 40  // As in Linux

type Targets = Map<InodeNumber, VolumePath>

pub fn redirected(job: Job, joined: Joined, pair: Devices) -> List<Change> {
  first_targets = read_targets(pair.only(0), job.first)
  second_targets = read_targets(pair.only(1), job.second)
  var all_targets = copy first_targets
  for number, target in second_targets { all_targets[joined.numbers[number]] = target }

  var found = List<Change>()
  for side in Side.all {
    targets = if side == :first { first_targets } else { second_targets }
    if targets.is_empty() { continue }
    tree = job.volume(side).tree
    moves = changes.moves(joined.changes, side)
    paths.walk(tree, root, "", (from, number) => {
      if not targets.has(number) { return }
      to = if moves.get(from) is some(moved) { moved[..] } else { from }
      (before, after) = (resolve(tree, targets, from), resolve(joined.tree, all_targets, to))
      if not is_same_file(job, joined, side, before, after) {
        found.push(Change { reason: :link_leads_elsewhere, side, from, to })
      }
    })
  }

  found
}

// `before` is one of this side's old numbers. The first's file counts as its duplicate.
fn is_same_file(
  job: Job,
  joined: Joined,
  side: Side,
  before: InodeNumber?,
  after: InodeNumber?,
) -> Bool {
  if side == :second and before is some(was) and after is some(now) {
    return joined.numbers.get(was) == now or job.duplicates.has(now, was)
  }

  before == after
}

fn read_targets(view: View, source: Volume) -> Targets {
  var targets = Targets()
  for number, file in source.files {
    if file.kind != :symlink { continue }
    var target = List<u8>()
    browse.read_contents(view, source, file, piece => target.extend(piece))
    targets[number] = target
  }

  targets
}

// Follows links. A target that starts with a slash is taken to start at the volume's root.
fn resolve(tree: Tree, targets: Targets, path: [u8]) -> InodeNumber? {
  var current: InodeNumber = root, followed = 0
  var waiting = path.split('/').list().reversed()
  while waiting.pop() is some(name) {
    listing = try tree.get(current)
    if name.is_empty() or name == ".".bytes { continue }
    next = if name == "..".bytes { listing.parent } else { try listing.entries.get(name) }
    if targets.get(next) is some(target) {
      followed += 1
      if followed > max_links_followed { return none }
      if target.starts_with("/") { current = root }
      waiting.append(target.split('/').list().reversed())
    } else {
      current = next
    }
  }

  current
}
