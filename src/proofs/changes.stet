// Why `of_rename` leaves out no path.
part of changes

spec fn is_among(found: [Moved], side: Side, number: InodeNumber, from: [u8], to: [u8]) -> Bool {
  any moved in found {
    moved.number == number
      and moved.change.side == side
      and moved.change.from == from
      and moved.change.to == to
  }
}

spec fn has_all_inside(found: [Moved], tree: Tree, above: Moved) -> Bool {
  every name: Name {
    if entry(tree, above.number, name) is some(inner) {
      is_among(
        found,
        above.change.side,
        inner,
        below(above.change.from, name),
        below(above.change.to, name),
      )
    }
  }
}

// A list that has the entries of each of its folders has all that's below them.
proof fn reaches_all(
  found: [Moved],
  side: Side,
  tree: Tree,
  top: InodeNumber,
  from: [u8],
  to: [u8],
  route: Route,
) {
  require is_among(found, side, top, from, to)
  require every above in found { has_all_inside(found, tree, above) }
  claim if follow(tree, top, route) is some(number) {
    is_among(found, side, number, spelled(from, route), spelled(to, route))
  }

  if route is :step(name, rest) and entry(tree, top, name) is some(inner) {
    reaches_all(found, side, tree, inner, below(from, name), below(to, name), rest)
  }
}
