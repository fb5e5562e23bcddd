// Paths on a volume, which are bytes and start with a slash.
import ./ext/folder { Name, Tree, entry }
import ./ext/superblock { InodeNumber, root }

pub type VolumePath = List<u8>

pub fn child(folder: [u8], name: [u8]) -> VolumePath {
  claim result == below(folder, name)

  concat([folder, "/", name])
}

pub spec fn below(folder: [u8], name: [u8]) -> [u8] { folder + ['/'] + name }

// A path as claims see it, which is the names that lead down from some folder.
pub spec type Route = end | step(Name, Route)

pub spec fn follow(tree: Tree, top: InodeNumber, route: Route) -> InodeNumber? {
  :step(name, rest) = route else return top
  follow(tree, try entry(tree, top, name), rest)
}

// Returns the path that a route has, if it starts in the folder at `above`.
pub spec fn spelled(above: [u8], route: Route) -> [u8] {
  :step(name, rest) = route else return above
  spelled(below(above, name), rest)
}

// Visits all that's below a folder, each folder before what's in it. The root's own path is empty.
pub fn walk<E>(tree: Tree, top: InodeNumber, path: [u8], visit: fn([u8], InodeNumber) fails E) {
  var waiting: List<(InodeNumber, VolumePath)> = [(top, copy path)]
  while waiting.pop() is some((number, above)) {
    folder = tree.get(number) else continue
    for name, target in folder.entries {
      inner = child(above, name)
      visit(inner, target)
      if tree.has(target) { waiting.push((target, inner)) }
    }
  }
}

// Follows no symbolic links.
pub fn find(tree: Tree, path: [u8]) -> InodeNumber? {
  var number: InodeNumber = root
  for name in path.split('/') {
    if not name.is_empty() { number = try (try tree.get(number)).entries.get(name) }
  }

  number
}

// Writes a backslash, a control character or a byte that isn't UTF-8 as \xNN, so that a path fits
// in one field of a line and no two paths look the same.
pub fn escaped(path: [u8]) -> Text {
  var text = "", at = 0
  while at < path.size {
    if path.decode_char(at) is some((char, size)) and is_plain(char) {
      text.push_char(char)
      at += size
    } else {
      text.add("\\x{path[at].hex(2)}")
      at += 1
    }
  }

  text
}

// The same, but with a slash for the root.
pub fn shown(path: [u8]) -> Text {
  if path.is_empty() { "/" } else { escaped(path) }
}

fn is_plain(char: Char) -> Bool {
  char >= ' ' and char != '\\' and not char.is_unsafe_to_print()
}

// Returns none if a backslash doesn't start an escape.
pub fn unescaped(text: [u8]) -> VolumePath? {
  var path = List<u8>(), rest = text
  loop {
    (plain, after) = rest.cut('\\')
    path.extend(plain)
    escape = after else return path
    ['x', high, low, ..] = escape else return none
    path.push(u8((try high.to_digit(16)) * 16 + (try low.to_digit(16))))
    rest = escape[3..]
  }
}

expect escaped("/عقد/reçu 1.pdf") == "/عقد/reçu 1.pdf"
expect escaped(['a', '\t', '\n', '\\', 0xe9]) == `a\x09\x0a\x5c\xe9`
expect unescaped(each(`a\`, `\x1`, `\n00`, `\xzz`)) is none

test "a path can be recovered from its escaped form" (path: List<u8>) {
  expect unescaped(escaped(path)) == path
}
