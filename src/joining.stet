// Works out the joined volume's inode numbers and folders. Nothing here depends on where blocks
// are.
part proofs/joining

import ./access
import ./changes { Change, Reason, has_all_moves, has_duplicate, has_move }
import ./clashes { Entries, Side }
import ./duplicates { Duplicates }
import ./ext/folder { Folder, Name, Tree, entry, is_tree }
import ./ext/inode { Inode }
import ./ext/superblock { InodeNumber, first_ordinary_inode, root }
import ./ext/volume { Volume }
import ./owners { Table }
import ./paths { Route, VolumePath, below, follow, spelled }

// Whose file keeps a name that both volumes use.
pub type Policy = first | second | newer

// What's to be merged, and how.
pub data Job {
  first: read Volume,
  second: read Volume,
  owners: read Table,
  policy: Policy,
  duplicates: Duplicates = Duplicates {},  // These are to be dropped.
}

pub fn Job.volume(self, side: Side) -> read Volume {
  if side == :first { @first } else { @second }
}

// Whether every name of this inode of the second's is a duplicate.
fn Job.drops(self, number: InodeNumber) -> Bool {
  @duplicates.lost_names.get(number) is some(lost) and lost == @second.files[number].inode.links()
}

pub type Numbers = Map<InodeNumber, InodeNumber>

pub data Joined {
  // The new number for each inode of the second volume. The first's keep their own, and a merged
  // folder has the number of the first's. A file that's dropped under all its names has none.
  numbers: Numbers,
  tree: Tree,
  changes: List<Change> = [],
}

// Folders that the two volumes have at the same path, by their old numbers.
data Match { path: VolumePath, first: InodeNumber, second: InodeNumber }

pub fn join(job: Job) -> Joined {
  proved require is_tree(job.first.tree) and is_tree(job.second.tree)
  proved require job.duplicates.has_no_folder(job.second.tree)

  // Every path of either volume leads to the same inode as before, or else is listed with a new
  // path that does. Only a duplicate's may lead to the first's file instead, and is listed as that.
  claim every side: Side {
    every route: Route { result.keeps(job, side, route) }
  }

  // Folders at the same path become one, and are listed by how they compare.
  claim every route: Route {
    if follow(job.first.tree, root, route) is some(ours)
        and follow(job.second.tree, root, route) is some(theirs)
        and job.first.tree.has(ours)
        and job.second.tree.has(theirs) {
      result.numbers.get(theirs) == ours
        and result.has_listed(job, spelled([], route), ours, theirs)
    }
  }

  // Two inodes only become one if they're folders, one from each volume.
  claim are_distinct(result.numbers)
  claim every number, _ in job.second.files {
    if result.numbers.get(number) is some(given) {
      not job.first.files.has(given) or (job.first.tree.has(given) and job.second.tree.has(number))
    } else {
      job.drops(number)
    }
  }

  matches = matching_folders(job.first.tree, job.second.tree)
  var joined = side_by_side(job, new_numbers(job, matches))
  for done, found in matches {
    invariant follow_matches(joined.numbers, job, matches) and are_distinct(joined.numbers)
    invariant joined.has_unmatched(job, :first, matches)
      and joined.has_unmatched(job, :second, matches)
    invariant every earlier in matches[..done] {
      joined.has_merged(job, :first, earlier) and joined.has_merged(job, :second, earlier)
    }

    invariant every earlier in matches[..done] {
      joined.has_listed(job, earlier.path, earlier.first, earlier.second)
    }

    spec before = joined
    joined.merge_folders(job, found)
    proof merging_one(before, joined, job, :first, matches, found)
    proof merging_one(before, joined, job, :second, matches, found)
  }

  prove every side: Side {
    every route: Route { joined.keeps(job, side, route) }
  } by {
    keeps_all(joined, job, side, matches)
  }

  prove every route: Route { are_one(joined, job, matches[0], route) } by {
    matched_below(joined, job, matches, matches[0], route)
  }

  joined
}

spec fn Joined.keeps(self, job: Job, side: Side, route: Route) -> Bool {
  old_number = follow(job.tree(side), root, route) else return true
  if side == :second and @has_replaced(job, root, [], route, old_number) { return true }
  number = @new_number(side, old_number)
  @has_number(side, old_number)
    and (follow(@tree, root, route) == number or any moved: Route {
      follow(@tree, root, moved) == number
        and has_move(@changes, side, spelled([], route), spelled([], moved))
    })
}

// The route starts in the first's folder `top`, which is at `path`.
spec fn Joined.has_replaced(
  self,
  job: Job,
  top: InodeNumber,
  path: [u8],
  route: Route,
  theirs: InodeNumber,
) -> Bool {
  follow(job.first.tree, top, route) is some(ours)
    and job.duplicates.has(ours, theirs)
    and follow(@tree, top, route) == ours
    and has_duplicate(@changes, spelled(path, route))
}

spec fn Joined.has_listed(
  self,
  job: Job,
  path: [u8],
  ours: InodeNumber,
  theirs: InodeNumber,
) -> Bool {
  any change in @changes {
    change.from == path and change.reason == merge_reason(job, ours, theirs)
  }
}

spec fn Job.tree(self, side: Side) -> Tree {
  if side == :first { @first.tree } else { @second.tree }
}

spec fn Joined.has_number(self, side: Side, number: InodeNumber) -> Bool {
  side == :first or @numbers.has(number)
}

// No inode has the number 0.
spec fn Joined.new_number(self, side: Side, number: InodeNumber) -> InodeNumber {
  if side == :first { number } else { @numbers.get(number) else 0 }
}

spec fn are_distinct(numbers: Numbers) -> Bool {
  every a, given in numbers {
    every b, other in numbers { a == b or given != other }
  }
}

fn matching_folders(first: Tree, second: Tree) -> List<Match> {
  proved require is_tree(first) and is_tree(second)
  claim are_sound(result, first, second) and are_complete(result, first, second)

  var matches: List<Match> = [Match { path: [], first: root, second: root }], done = 0
  while done < matches.size {
    invariant are_sound(matches, first, second) and matches.size > 0 and matches[0].is_root()
    invariant done <= matches.size
      and every i in 0..done { has_all_inside(matches, first, second, matches[i]) }

    inside = matches_inside(first, second, matches[done])
    proof adding_matches(first, second, matches, done, inside)
    matches.append(inside)
    done += 1
  }

  matches
}

fn matches_inside(first: Tree, second: Tree, above: Match) -> List<Match> {
  claim are_inside(result, first, second, above) and has_all_inside(result, first, second, above)

  var matches = List<Match>()
  entries = second[above.second].entries
  for name, theirs in entries {
    invariant every done: Name {
      if above.has_two_folders(first, second, done) and not _rest.has(done) {
        any inner in matches { above.leads_to(first, second, done, inner) }
      }
    }

    if second.has(theirs)
        and first[above.first].entries.get(name) is some(ours)
        and first.has(ours) {
      found = Match { path: paths.child(above.path, name), first: ours, second: theirs }
      matches.push(found)
    }
  }

  matches
}

fn new_numbers(job: Job, matches: [Match]) -> Numbers {
  proved require are_sound(matches, job.first.tree, job.second.tree)
  proved require job.duplicates.has_no_folder(job.second.tree)
  claim follow_matches(result, job, matches) and are_distinct(result)

  var numbers = Map.of(matches, found => (found.second, found.first))
  prove are_distinct(numbers) and every _, given in numbers { job.first.files.has(given) }
  spec matched = numbers
  staying = job.second.files.keys().filter(number => not job.drops(number))
  renumber(staying, Set.of(job.first.files.keys()), edit numbers)
  prove every number, given in numbers {
    if matched.has(number) {
      matched.get(number) == given and job.first.files.has(given)
    } else {
      not job.first.files.has(given)
    }
  }

  numbers
}

// Gives each inode that has no new number yet the lowest one that's free.
fn renumber(inodes: [InodeNumber], taken: Set<InodeNumber>, edit numbers: Numbers) {
  claim every number in inodes { numbers.has(number) }
  claim every number, given in old numbers { numbers.get(number) == given }

  // A new number is never one of the first volume's, a reserved one, or another file's.
  claim every number, given in numbers {
    (old numbers).has(number) or (given >= first_ordinary_inode and not taken.has(given))
  }

  claim every a, given in numbers {
    every b, other in numbers {
      (old numbers).has(a) or (old numbers).has(b) or a == b or given != other
    }
  }

  var next: InodeNumber = first_ordinary_inode
  for number in inodes {
    invariant next >= first_ordinary_inode
    invariant every done, given in numbers {
      (old numbers).has(done) or (first_ordinary_inode <= given < next and not taken.has(given))
    }

    if numbers.has(number) { continue }
    while taken.has(next) { next += 1 }
    numbers[number] = next
    next += 1
  }
}

// Returns the first volume's folders, and those of the second's that have no match.
fn side_by_side(job: Job, take numbers: Numbers) -> Joined {
  proved require are_distinct(numbers)
  claim identical(result.numbers, numbers)
  claim every number, _ in job.first.tree { result.has_folder(job, :first, number) }
  claim every number, _ in job.second.tree {
    job.first.tree.has(result.new_number(:second, number))
      or result.has_folder(job, :second, number)
  }

  var joined = Joined { numbers, tree: job.first.tree }
  folders = job.second.tree
  for number, folder in folders {
    invariant every ours, _ in job.first.tree {
      joined.tree.has(ours) and joined.has_folder(job, :first, ours)
    }

    invariant every theirs, _ in folders {
      given = joined.new_number(:second, theirs)
      job.first.tree.has(given)
        or if _rest.has(theirs) {
          not joined.numbers.has(theirs) or not joined.tree.has(given)
        } else {
          joined.has_folder(job, :second, theirs)
        }
    }

    _ = joined.tree.get_or_insert_by(joined.numbers[number], () => Folder {
      parent: joined.numbers[folder.parent],
      entries: renumbered(folder.entries, joined.numbers),
    })
  }

  joined
}

fn renumbered(entries: Entries, numbers: Numbers) -> Entries {
  claim every name: Name { result.has(name) == entries.has(name) }
  claim every name, target in entries {
    numbers.has(target) and result.get(name) == numbers.get(target)
  }

  var result = copy entries
  for _, edit target in result { target = numbers[target] }
  result
}

fn Joined.merge_folders(edit self, job: Job, found: Match) {
  claim @has_merged(job, :first, found) and @has_merged(job, :second, found)
  claim @has_listed(job, found.path, found.first, found.second)
  claim @extends(old self, found.first)

  reason = merge_reason(job, found.first, found.second)
  @changes.push(Change { reason, side: :second, from: found.path, to: found.path })

  ours = job.first.tree[found.first].entries
  var theirs = copy job.second.tree[found.second].entries
  @changes.append(drop_duplicates(job.duplicates, ours, edit theirs, found.path))
  @combine_entries(job, found, theirs)
}

// `theirs` are those of the second's entries that stay.
fn Joined.combine_entries(edit self, job: Job, found: Match, theirs: Entries) {
  proved require every name, inner in theirs { entry(job.second.tree, found.second, name) == inner }
  claim @has_merged(job, :first, found)
  claim every name, inner in theirs { @has_entry(job, :second, found, name, inner) }
  claim every name: Name {
    if not theirs.has(name) and entry(job.first.tree, found.first, name) is some(inner) {
      entry(@tree, found.first, name) == inner
    }
  }

  claim @extends(old self, found.first)

  ours = job.first.tree[found.first].entries
  var combined = clashes.combine(ours, renumbered(theirs, @numbers), name => {
    keeper(job.policy, job.first.files[ours[name]].inode, job.second.files[theirs[name]].inode)
  })

  @tree[found.first].entries = take combined.entries
  @changes.append(list_renames(:first, job.first.tree, ours, found.path, combined.new_in_first))
  @changes.append(
    list_renames(:second, job.second.tree, theirs, found.path, combined.new_in_second)
  )
}

// The entries are those of the two folders at `path`.
fn drop_duplicates(
  dropped: Duplicates,
  ours: Entries,
  edit theirs: Entries,
  path: [u8],
) -> List<Change> {
  claim every name: Name {
    if (old theirs).get(name) is some(number) and is_duplicate(dropped, ours, name, number) {
      not theirs.has(name) and has_duplicate(result, below(path, name))
    } else {
      theirs.get(name) == (old theirs).get(name)
    }
  }

  listed = theirs.filter_map((name, number) => {
    if not is_duplicate(dropped, ours, name, number) { return none }
    inner = paths.child(path, name)
    Change { reason: :duplicate, side: :second, from: inner, to: inner }
  })

  theirs.retain((name, number) => not is_duplicate(dropped, ours, name, number))
  listed
}

fn is_duplicate(dropped: Duplicates, ours: Entries, name: Name, theirs: InodeNumber) -> Bool {
  ours.get(name) is some(kept) and dropped.has(kept, theirs)
}

// `entries` are those of the folder at `path`.
fn list_renames(
  side: Side,
  tree: Tree,
  entries: Entries,
  path: [u8],
  new_names: Map<Name, Name>,
) -> List<Change> {
  claim every name, new_name in new_names {
    entries.get(name) is some(top)
      and has_all_moves(result, side, tree, top, below(path, name), below(path, new_name))
  }

  var listed = List<Change>()
  for name, new_name in new_names {
    (from, to) = (paths.child(path, name), paths.child(path, new_name))
    listed.append(changes.of_rename(side, tree, entries[name], from, to))
  }

  listed
}

fn keeper(policy: Policy, ours: Inode, theirs: Inode) -> Side {
  match policy {
    :first => :first
    :second => :second
    :newer => if theirs.modified() > ours.modified() { :second } else { :first }
  }
}

fn merge_reason(job: Job, ours: InodeNumber, theirs: InodeNumber) -> Reason {
  access.compare(
    access.profile(job.first, job.first.files[ours].inode),
    access.profile(job.second, job.second.files[theirs].inode).translated(job.owners),
  )
}
