import io
import system { FakeDisk }
import ./owners
import ./planning
import ./samples { file, image }

with Fs, Disk, FileInfo, FileControl = FakeDisk.new()

// Audits a plan after `spoil` has had its way with it. In block 6, the first volume's /a starts at
// byte 256, and the second's /a and /b follow it.
fn findings(spoil: fn(edit Patch, edit List<Change>)) -> Text {
  io.save("a", image([file("/a", "one")]))
  io.save("b", image([file("/a", "two"), file("/b", "six")]))
  opened = devices.open(["a", "b"], :look)
  first = volume.read(opened.only(0))
  second = volume.read(opened.only(1))
  table = owners.parse("user 0 5\ngroup 0 6")
  job = Job { first, second, owners: table, policy: :first }
  var joined = joining.join(job)
  var planned = planning.plan(job, joined, opened)
  spoil(edit planned, edit joined.changes)
  match check(job, joined.changes, planned, opened) {
    :sound(_) => "none"
    :unsound(message) => message
  }
}

test "a right plan passes" {
  expect findings((edit _, edit _) => {}) == "none"
}

test "a list of changes that's wrong is caught" {
  expect findings((edit _, edit listed) => listed.truncate(1)) == "/a would be another file"
  expect findings((edit _, edit listed) => listed[1].to.push('x')) == "/a would be lost"
}

test "a wrong inode is caught" {
  expect findings((edit planned, edit _) => planned.blocks[6][384 + 2] = 0)
    == "/a would have the wrong owner, permissions or time"
  expect findings((edit planned, edit _) => planned.blocks[6][256 + 4] = 2)
    == "/a would have other contents"
  expect findings((edit planned, edit _) => planned.blocks[6].swap(384 + 40, 512 + 40))
    == "/a would have other contents"
  expect findings((edit planned, edit _) => planned.blocks[6][384 + 40] -= 64)
    == "it's damaged: block 9 is used twice (run e2fsck)"
}
