// The terms and lemmas that joining's proofs use between one step and the next.
part of joining

spec fn Match.is_root(self) -> Bool { @first == root and @second == root and @path.is_empty() }

// Whether the name leads to a folder in both volumes.
spec fn Match.has_two_folders(self, first: Tree, second: Tree, name: Name) -> Bool {
  entry(first, @first, name) is some(ours)
    and entry(second, @second, name) is some(theirs)
    and first.has(ours)
    and second.has(theirs)
}

spec fn Match.leads_to(self, first: Tree, second: Tree, name: Name, inner: Match) -> Bool {
  entry(first, @first, name) == inner.first
    and entry(second, @second, name) == inner.second
    and inner.path == below(@path, name)
}

// Each match is of two folders, and is the roots' or is in another. No folder is in two matches.
spec fn are_sound(matches: [Match], first: Tree, second: Tree) -> Bool {
  every found in matches {
    first.has(found.first)
      and second.has(found.second)
      and (found.is_root() or any above in matches {
        any name: Name { above.leads_to(first, second, name, found) }
      })
      and every other in matches {
        other == found or (other.first != found.first and other.second != found.second)
      }
  }
}

spec fn has_all_inside(matches: [Match], first: Tree, second: Tree, above: Match) -> Bool {
  every name: Name {
    if above.has_two_folders(first, second, name) {
      any inner in matches { above.leads_to(first, second, name, inner) }
    }
  }
}

spec fn are_complete(matches: [Match], first: Tree, second: Tree) -> Bool {
  matches.size > 0
    and matches[0].is_root()
    and every above in matches { has_all_inside(matches, first, second, above) }
}

// A matched folder has its partner's number, and nothing else has one of the first volume's.
spec fn follow_matches(numbers: Numbers, job: Job, matches: [Match]) -> Bool {
  (every found in matches { numbers.get(found.second) == found.first })
    and (every number, _ in job.second.files { numbers.has(number) or job.drops(number) })
    and (every number, _ in job.second.tree { numbers.has(number) })
    and every number, given in numbers {
      not job.first.files.has(given) or any found in matches { found.second == number }
    }
}

spec fn are_inside(matches: [Match], first: Tree, second: Tree, above: Match) -> Bool {
  every inner in matches {
    first.has(inner.first)
      and second.has(inner.second)
      and any name: Name { above.leads_to(first, second, name, inner) }
  }
}

// A folder has only one entry that leads to it, so a second match of it is the same match.
proof fn adding_matches(first: Tree, second: Tree, matches: [Match], done: Int, inside: [Match]) {
  require is_tree(first) and is_tree(second) and are_sound(matches, first, second)
  require 0 <= done < matches.size and are_inside(inside, first, second, matches[done])
  claim are_sound(matches + inside, first, second)
}

spec fn Match.number(self, side: Side) -> InodeNumber {
  if side == :first { @first } else { @second }
}

spec fn is_matched(matches: [Match], side: Side, number: InodeNumber) -> Bool {
  any found in matches { found.number(side) == number }
}

// Whether each entry of this old folder is still there, under the same name.
spec fn Joined.has_folder(self, job: Job, side: Side, number: InodeNumber) -> Bool {
  every name: Name {
    if entry(job.tree(side), number, name) is some(inner) {
      @has_number(side, inner)
        and entry(@tree, @new_number(side, number), name) == @new_number(side, inner)
    }
  }
}

spec fn Joined.has_unmatched(self, job: Job, side: Side, matches: [Match]) -> Bool {
  every number, _ in job.tree(side) {
    is_matched(matches, side, number) or @has_folder(job, side, number)
  }
}

// Whether each entry of a matched folder is kept, or else has been dropped as a duplicate.
spec fn Joined.has_merged(self, job: Job, side: Side, found: Match) -> Bool {
  every name: Name {
    if entry(job.tree(side), found.number(side), name) is some(inner) {
      @has_entry(job, side, found, name, inner)
        or (side == :second and @has_dropped(job, found, name, inner))
    }
  }
}

// Whether the entry is still there, or else clashed and has been renamed.
spec fn Joined.has_entry(
  self,
  job: Job,
  side: Side,
  found: Match,
  name: Name,
  inner: InodeNumber,
) -> Bool {
  @has_number(side, inner)
    and (entry(@tree, found.first, name) == @new_number(side, inner)
      or (found.has_clash(job, @numbers, name)
        and any new_name: Name { @has_renamed(job, side, found, name, new_name) }))
}

spec fn Joined.has_dropped(self, job: Job, found: Match, name: Name, theirs: InodeNumber) -> Bool {
  entry(job.first.tree, found.first, name) is some(ours)
    and job.duplicates.has(ours, theirs)
    and entry(@tree, found.first, name) == ours
    and has_duplicate(@changes, below(found.path, name))
}

spec fn Joined.has_renamed(
  self,
  job: Job,
  side: Side,
  found: Match,
  name: Name,
  new_name: Name,
) -> Bool {
  inner = entry(job.tree(side), found.number(side), name) else return false
  (from, to) = (below(found.path, name), below(found.path, new_name))
  entry(@tree, found.first, new_name) == @new_number(side, inner)
    and has_all_moves(@changes, side, job.tree(side), inner, from, to)
}

spec fn Match.has_clash(self, job: Job, numbers: Numbers, name: Name) -> Bool {
  entry(job.second.tree, @second, name) is some(theirs)
    and entry(job.first.tree, @first, name) != numbers.get(theirs)
}

// Whether it's `before` with more changes listed, and other entries in at most this one folder.
spec fn Joined.extends(self, before: Joined, changed: InodeNumber) -> Bool {
  identical(@numbers, before.numbers)
    and (every change in before.changes { @changes.has(change) })
    and every number: InodeNumber {
      every name: Name {
        number == changed or entry(@tree, number, name) == entry(before.tree, number, name)
      }
    }
}

// Merging one match undoes nothing that's been done for another folder.
proof fn merging_one(
  before: Joined,
  after: Joined,
  job: Job,
  side: Side,
  matches: [Match],
  found: Match,
) {
  require after.extends(before, found.first) and matches.has(found)
  require are_sound(matches, job.first.tree, job.second.tree)
  require follow_matches(before.numbers, job, matches) and before.has_unmatched(job, side, matches)
  claim after.has_unmatched(job, side, matches)
  claim every other in matches {
    if other != found and before.has_merged(job, side, other) { after.has_merged(job, side, other) }
  }

  prove every other in matches {
    every name: Name {
      every new_name: Name {
        if other != found and before.has_renamed(job, side, other, name, new_name) {
          after.has_renamed(job, side, other, name, new_name)
        }
      }
    }
  }
}

spec fn Joined.is_finished(self, job: Job, side: Side, matches: [Match]) -> Bool {
  is_tree(job.tree(side))
    and job.duplicates.has_no_folder(job.second.tree)
    and are_sound(matches, job.first.tree, job.second.tree)
    and follow_matches(@numbers, job, matches)
    and @has_unmatched(job, side, matches)
    and every found in matches { @has_merged(job, side, found) }
}

// The one entry that leads to a matched folder is in another.
proof fn matched_above(
  job: Job,
  side: Side,
  matches: [Match],
  top: InodeNumber,
  name: Name,
  inner: Match,
) {
  require is_tree(job.tree(side)) and are_sound(matches, job.first.tree, job.second.tree)
  require matches.has(inner) and entry(job.tree(side), top, name) == inner.number(side)
  claim any above in matches {
    above.number(side) == top and above.leads_to(job.first.tree, job.second.tree, name, inner)
  }
}

// Nothing changes below an inode that has no match.
proof fn kept_below_unmatched(
  joined: Joined,
  job: Job,
  side: Side,
  matches: [Match],
  top: InodeNumber,
  route: Route,
) {
  require joined.is_finished(job, side, matches) and not is_matched(matches, side, top)
  require joined.has_number(side, top)
  claim if follow(job.tree(side), top, route) is some(number) {
    joined.has_number(side, number)
      and follow(joined.tree, joined.new_number(side, top), route)
        == joined.new_number(side, number)
  }

  if route is :step(name, rest) and entry(job.tree(side), top, name) is some(inner) {
    if matches.first_where(found => found.number(side) == inner) is some(found) {
      matched_above(job, side, matches, top, name, found)
    } else {
      kept_below_unmatched(joined, job, side, matches, inner, rest)
    }
  }
}

// This is `Joined.keeps` for a route that starts at a match.
spec fn Joined.keeps_below(self, job: Job, side: Side, top: Match, route: Route) -> Bool {
  old_number = follow(job.tree(side), top.number(side), route) else return true
  if side == :second and @has_replaced(job, top.first, top.path, route, old_number) { return true }
  number = @new_number(side, old_number)
  @has_number(side, old_number)
    and (follow(@tree, top.first, route) == number
      or any moved: Route { @has_moved(side, top, route, moved, number) })
}

spec fn Joined.has_moved(
  self,
  side: Side,
  top: Match,
  route: Route,
  moved: Route,
  number: InodeNumber,
) -> Bool {
  follow(@tree, top.first, moved) == number
    and has_move(@changes, side, spelled(top.path, route), spelled(top.path, moved))
}

// A route goes through matches, then by one entry that may have been renamed, and then through
// folders that haven't changed.
proof fn kept_below_match(
  joined: Joined,
  job: Job,
  side: Side,
  matches: [Match],
  top: Match,
  route: Route,
) {
  require joined.is_finished(job, side, matches) and matches.has(top)
  claim joined.keeps_below(job, side, top, route)

  if route is :step(name, rest)
      and entry(job.tree(side), top.number(side), name) is some(inner)
      and follow(job.tree(side), inner, rest) is some(old_number) {
    number = joined.new_number(side, old_number)
    if matches.first_where(found => found.number(side) == inner) is some(found) {
      matched_above(job, side, matches, top.number(side), name, found)
      prove top.leads_to(job.first.tree, job.second.tree, name, found)
      prove entry(joined.tree, top.first, name) == found.first
      kept_below_match(joined, job, side, matches, found, rest)
      prove every moved: Route {
        if joined.has_moved(side, found, rest, moved, number) {
          joined.has_moved(side, top, route, :step(name, moved), number)
        }
      }

      prove if joined.has_replaced(job, found.first, found.path, rest, old_number) {
        joined.has_replaced(job, top.first, top.path, route, old_number)
      }

      prove joined.keeps_below(job, side, top, route)
    } else if side == :second and joined.has_dropped(job, top, name, inner) {
      prove rest is :end
      prove joined.has_replaced(job, top.first, top.path, route, old_number)
    } else {
      prove joined.has_entry(job, side, top, name, inner)
      kept_below_unmatched(joined, job, side, matches, inner, rest)
      prove every new_name: Name {
        if joined.has_renamed(job, side, top, name, new_name) {
          joined.has_moved(side, top, route, :step(new_name, rest), number)
        }
      }
    }
  }
}

proof fn keeps_all(joined: Joined, job: Job, side: Side, matches: [Match]) {
  require joined.is_finished(job, side, matches) and matches.size > 0 and matches[0].is_root()
  claim every route: Route { joined.keeps(job, side, route) } by {
    kept_below_match(joined, job, side, matches, matches[0], route)
  }
}

spec fn are_one(joined: Joined, job: Job, top: Match, route: Route) -> Bool {
  ours = follow(job.first.tree, top.first, route) else return true
  theirs = follow(job.second.tree, top.second, route) else return true
  not job.first.tree.has(ours)
    or not job.second.tree.has(theirs)
    or (joined.numbers.get(theirs) == ours
      and joined.has_listed(job, spelled(top.path, route), ours, theirs))
}

proof fn matched_below(joined: Joined, job: Job, matches: [Match], top: Match, route: Route) {
  require are_complete(matches, job.first.tree, job.second.tree)
  require follow_matches(joined.numbers, job, matches) and matches.has(top)
  require every found in matches {
    joined.has_listed(job, found.path, found.first, found.second)
  }

  claim are_one(joined, job, top, route)

  if route is :step(name, rest)
      and matches.first_where(found => top.leads_to(job.first.tree, job.second.tree, name, found))
        is some(inner) {
    matched_below(joined, job, matches, inner, rest)
  }
}
