import system { FakeDisk }
import ./samples { Attribute, Item, Shape, access_list, file, image, user_attribute, volume_of }

with Fs, Disk, FileInfo, FileControl = FakeDisk.new()

fn join_items(
  ours: [Item],
  theirs: [Item],
  policy: Policy = :first,
  dropped: Duplicates = Duplicates {},
) -> Joined {
  first = volume_of(image(ours, Shape { inode_size: 256 }))
  second = volume_of(image(theirs, Shape { inode_size: 256 }))
  table = owners.parse("user 0 0\ngroup 0 0\nuser 5 6\nuser 6 7")
  join(Job { first, second, owners: table, policy, duplicates: dropped })
}

fn report_lines(joined: Joined) -> List<Text> {
  changes.report(joined.changes).lines().map(line => line.replace("\t", " "))
}

test "matching folders become one, and the second's other inodes get free numbers" {
  joined = join_items([file("/d/e/a", "")], [file("/d/e/b", ""), file("/d/f/c", "")])
  expect joined.numbers == Map.of_pairs([(2, 2), (11, 11), (12, 12), (13, 14), (14, 15), (15, 16)])
  expect ["/d/e/a", "/d/e/b", "/d/f/c"].map(path => paths.find(joined.tree, path)) == [13, 14, 16]
  expect joined.tree[15].parent == 11
  expect report_lines(joined)
    == ["merged second / /", "merged second /d /d", "merged second /d/e /d/e"]
}

test "a folder that gives way to a file takes all its paths along" {
  joined = join_items([file("/x/y/z", "")], [file("/x", "")], :second)
  expect report_lines(joined) == [
    "merged second / /",
    "renamed first /x /x.from-first",
    "carried first /x/y /x.from-first/y",
    "carried first /x/y/z /x.from-first/y/z",
  ]
}

test "the newer file keeps the name, and the first's wins a tie" {
  (modified, loser) = each((4, "second"), (5, "second"), (6, "first"))
  joined = join_items(
    [Item { ..file("/a", ""), modified: 5 }],
    [Item { ..file("/a", ""), modified: u32(modified) }],
    :newer,
  )
  expect report_lines(joined)[1] == "renamed {loser} /a /a.from-{loser}"
}

// The file at /a on both volumes
fn one_duplicate() -> Duplicates {
  Duplicates { pairs: Set.of([(11, 11)]), lost_names: Map.of_pairs([(11, 1)]) }
}

test "a duplicate leaves the first's file at its path, whatever the policy, and takes no number" {
  theirs = [Item { ..file("/a", ""), modified: 9 }, file("/b", "")]
  joined = join_items([file("/a", "")], theirs, each(Policy.all), one_duplicate())
  expect joined.numbers == Map.of_pairs([(2, 2), (12, 12)])
  expect joined.tree[root].entries.size == 2 and paths.find(joined.tree, "/a") == 11
  expect report_lines(joined) == ["merged second / /", "duplicate second /a /a"]
}

test "a duplicate's other names stay, and clash as any do" {
  theirs = [file("/a", ""), Item { path: "/b", content: :hard_link("/a") }]
  joined = join_items([file("/a", ""), file("/b", "other")], theirs, :first, one_duplicate())
  expect ["/a", "/b", "/b.from-second"].map(path => paths.find(joined.tree, path)) == [11, 12, 13]
  expect report_lines(joined)[1..] == ["duplicate second /a /a", "renamed second /b /b.from-second"]
}

test "a merged folder is flagged if its translated owner isn't the first's" {
  (user, word) = each((5, "merged"), (6, "merged-access-differs"))
  joined = join_items(
    [Item { path: "/d", content: :folder, user: 6 }],
    [Item { path: "/d", content: :folder, user: u32(user) }],
  )
  expect report_lines(joined)[1] == "{word} second /d /d"
}

fn plain() -> Item { Item { path: "/d", content: :folder } }
fn having(attributes: [Attribute]) -> Item { Item { ..plain(), in_block: attributes } }
fn listed_as(ours: Item, theirs: Item) -> Reason { join_items([ours], [theirs]).changes[1].reason }

fn label(name: Str, value: Str) -> Attribute {
  Attribute { ..user_attribute(name, value), kind: 6 }
}

test "a merged folder is flagged if its permissions, locks, labels or lists differ" {
  (one, other) = each(
    (plain(), Item { ..plain(), permissions: 0o700 }),
    (plain(), Item { ..plain(), permissions: 0o1755 }),
    (plain(), Item { ..plain(), flags: 0x10 }),
    (plain(), Item { ..plain(), flags: 0x20 }),
    (plain(), having([label("selinux", "")])),
    (plain(), having([Attribute { ..label("security.x", "hr"), kind: 0 }])),
    (plain(), having([user_attribute("note", "x"), label("SMACK64", "hr")])),
    (having([label("selinux", "hr")]), having([label("selinux", "all")])),
    (plain(), having([access_list([(0, 4)], [])])),
    (having([access_list([(6, 4)], [])]), having([access_list([(6, 4)], [])])),
  )
  expect listed_as(one, other) == :merged_access_differs
  expect listed_as(other, one) == :merged_access_differs
}

test "a merged folder isn't flagged for inode flags that have nothing to do with access" {
  expect listed_as(plain(), Item { ..plain(), flags: each(0x8, 0x40, 0x80, 0x1000) }) == :merged
}

test "a folder is listed as dropping attributes only if the first's lacks one of them" {
  note = Attribute { ..user_attribute(each("note", "security.x"), "x"), kind: each(1, 4, 7) }
  for ours in [
    plain(),
    having([Attribute { ..note, value: [] }]),
    having([Attribute { ..note, kind: 8 }]),
  ] {
    expect listed_as(ours, having([note])) == :merged_attributes_dropped
  }

  expect listed_as(having([note]), plain()) == :merged
  expect listed_as(having([user_attribute("more", ""), note]), having([note])) == :merged
}

fn all_kinds(users: [(u32, u32)]) -> List<Attribute> {
  list = access_list(users, [])
  [list, Attribute { ..list, kind: 3 }, label("a", "1"), label("b", "2"), user_attribute("a", "3")]
}

test "where attributes are stored, and in what order, makes no difference" {
  var theirs = all_kinds([(0, 4), (5, 6)])
  theirs.swap(each(0..5), each(0..5))
  moved = Item { ..plain(), in_inode: theirs[..1], in_block: theirs[1..] }
  expect listed_as(having(all_kinds(each([(0, 4), (6, 6)], [(6, 6), (0, 4)]))), moved) == :merged
}
