// The terms and lemmas that joining's proofs use between one step and the next.
part of joining

spec fn Match.is_root(self) -> Bool { @first == root and @second == root and @path.is_empty() }

// Whether the name leads to a folder in both volumes.
spec fn Match.has_two_folders(self, first: Tree, second: Tree, name: Name) -> Bool {
  entry(first, @first, name) is some(ours)
    and entry(second, @second, name) is some(theirs)
    and first.has(ours)
    and second.has(theirs)
}

spec fn Match.leads_to(self, first: Tree, second: Tree, name: Name, inner: Match) -> Bool {
  entry(first, @first, name) == inner.first
    and entry(second, @second, name) == inner.second
    and inner.path == below(@path, name)
}

// Each match is of two folders, and is the roots' or is in another. No folder is in two matches.
spec fn are_sound(matches: [Match], first: Tree, second: Tree) -> Bool {
  every found in matches {
    first.has(found.first)
      and second.has(found.second)
      and (found.is_root() or any above in matches {
        any name: Name { above.leads_to(first, second, name, found) }
      })
      and every other in matches {
        other == found or (other.first != found.first and other.second != found.second)
      }
  }
}

spec fn has_all_inside(matches: [Match], first: Tree, second: Tree, above: Match) -> Bool {
  every name: Name {
    if above.has_two_folders(first, second, name) {
      any inner in matches { above.leads_to(first, second, name, inner) }
    }
  }
}

spec fn are_complete(matches: [Match], first: Tree, second: Tree) -> Bool {
  matches.size > 0
    and matches[0].is_root()
    and every above in matches { has_all_inside(matches, first, second, above) }
}

// A matched folder has its partner's number, and nothing else has one of the first volume's.
spec fn follow_matches(numbers: Numbers, job: Job, matches: [Match]) -> Bool {
  (every found in matches { numbers.get(found.second) == found.first })
    and (every number, _ in job.second.files { numbers.has(number) })
    and every number, given in numbers {
      not job.first.files.has(given) or any found in matches { found.second == number }
    }
}

spec fn are_inside(matches: [Match], first: Tree, second: Tree, above: Match) -> Bool {
  every inner in matches {
    first.has(inner.first)
      and second.has(inner.second)
      and any name: Name { above.leads_to(first, second, name, inner) }
  }
}

// A folder has only one entry that leads to it, so a second match of it is the same match.
proof fn adding_matches(first: Tree, second: Tree, matches: [Match], done: Int, inside: [Match]) {
  require is_tree(first) and is_tree(second) and are_sound(matches, first, second)
  require 0 <= done < matches.size and are_inside(inside, first, second, matches[done])
  claim are_sound(matches + inside, first, second)
}
