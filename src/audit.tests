import io
import system { FakeDisk }
import ./owners
import ./planning
import ./samples { Item, Shape, access_list, file, image, user_attribute }

with Fs, Disk, FileInfo, FileControl = FakeDisk.new()

// Audits a plan after `spoil` has had its way with it.
fn findings_of(ours: [u8], theirs: [u8], spoil: fn(edit Patch, edit List<Change>)) -> Text {
  io.save("a", ours)
  io.save("b", theirs)
  opened = devices.open(["a", "b"], :look)
  first = volume.read(opened.only(0))
  second = volume.read(opened.only(1))
  table = owners.parse("user 0 5\ngroup 0 6\nuser 1 72\nuser 2 71\ngroup 1 73")
  job = Job { first, second, owners: table, policy: :first }
  var joined = joining.join(job)
  var planned = planning.plan(job, joined, opened)
  spoil(edit planned, edit joined.changes)
  match check(job, joined.changes, planned, opened) {
    :sound(_) => "none"
    :unsound(message) => message
  }
}

// In block 6, the first volume's /a starts at byte 256, and the second's /a and /b follow it.
fn findings(spoil: fn(edit Patch, edit List<Change>)) -> Text {
  findings_of(image([file("/a", "one")]), image([file("/a", "two"), file("/b", "six")]), spoil)
}

test "a right plan passes" {
  expect findings((edit _, edit _) => {}) == "none"
}

test "a list of changes that's wrong is caught" {
  expect findings((edit _, edit listed) => listed.truncate(1)) == "/a would be another file"
  expect findings((edit _, edit listed) => listed[1].to.push('x')) == "/a would be lost"
}

test "a wrong inode is caught" {
  expect findings((edit planned, edit _) => planned.blocks[6][384 + 2] = 0)
    == "/a would have the wrong owner, permissions or time"
  expect findings((edit planned, edit _) => planned.blocks[6][256 + 4] = 2)
    == "/a would have other contents"
  expect findings((edit planned, edit _) => planned.blocks[6].swap(384 + 40, 512 + 40))
    == "/a would have other contents"
  expect findings((edit planned, edit _) => planned.blocks[6][384 + 40] -= 64)
    == "it's damaged: block 9 is used twice (run e2fsck)"
}

// The second volume has one file, with attributes in its inode and in a block. `right` is replaced
// by `wrong` in the one block of the plan that has it.
fn findings_with(right: [u8], wrong: [u8]) -> Text {
  item = Item {
    ..file("/a", ""),
    in_inode: [user_attribute("case", "4217")],
    in_block: [access_list([(1, 4), (2, 6)], [(1, 4)]), user_attribute("branch", "Rabat")],
  }

  findings_of(image([]), image([item], Shape { inode_size: 256 }), (edit planned, edit _) => {
    expect planned.blocks.count((_, bytes) => bytes.contains(right)) == 1
    for _, edit bytes in planned.blocks { bytes = bytes.replace(right, wrong) }
  })
}

test "a wrong name or value of an extended attribute is caught" {
  (right, wrong) =
    each(("case", "vase"), ("4217", "4218"), ("branch", "brunch"), ("Rabat", "Sabat"))
  expect findings_with(right, right) == "none"
  expect findings_with(right, wrong) == "/a would have other extended attributes"
}
