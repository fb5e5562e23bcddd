import system { FakeDisk }
import ./samples { Item, file, image, volume_of }

with Fs, Disk, FileInfo, FileControl = FakeDisk.new()

fn join_items(ours: [Item], theirs: [Item], policy: Policy = :first) -> Joined {
  first = volume_of(image(ours))
  second = volume_of(image(theirs))
  table = owners.parse("user 0 0\ngroup 0 0\nuser 5 6\nuser 6 7")
  join(Job { first, second, owners: table, policy })
}

fn report_lines(joined: Joined) -> List<Text> {
  changes.report(joined.changes).lines().map(line => line.replace("\t", " "))
}

test "matching folders become one, and the second's other inodes get free numbers" {
  joined = join_items([file("/d/e/a", "")], [file("/d/e/b", ""), file("/d/f/c", "")])
  expect joined.numbers == Map.of_pairs([(2, 2), (11, 11), (12, 12), (13, 14), (14, 15), (15, 16)])
  expect ["/d/e/a", "/d/e/b", "/d/f/c"].map(path => paths.find(joined.tree, path)) == [13, 14, 16]
  expect joined.tree[15].parent == 11
  expect report_lines(joined)
    == ["merged second / /", "merged second /d /d", "merged second /d/e /d/e"]
}

test "a folder that gives way to a file takes all its paths along" {
  joined = join_items([file("/x/y/z", "")], [file("/x", "")], :second)
  expect report_lines(joined) == [
    "merged second / /",
    "renamed first /x /x.from-first",
    "carried first /x/y /x.from-first/y",
    "carried first /x/y/z /x.from-first/y/z",
  ]
}

test "the newer file keeps the name, and the first's wins a tie" {
  (modified, loser) = each((4, "second"), (5, "second"), (6, "first"))
  joined = join_items(
    [Item { ..file("/a", ""), modified: 5 }],
    [Item { ..file("/a", ""), modified: u32(modified) }],
    :newer,
  )
  expect report_lines(joined)[1] == "renamed {loser} /a /a.from-{loser}"
}

test "a merged folder is flagged if its translated owner isn't the first's" {
  (user, word) = each((5, "merged"), (6, "merged-access-differs"))
  joined = join_items(
    [Item { path: "/d", content: :folder, user: 6 }],
    [Item { path: "/d", content: :folder, user: u32(user) }],
  )
  expect report_lines(joined)[1] == "{word} second /d /d"
}
