import io
import system { FakeDisk }
import ./owners
import ./samples { Item, file, image }

with Fs, Disk, FileInfo, FileControl = FakeDisk.new()

fn link(path: Str, target: Str) -> Item { Item { path, content: :symlink(target) } }

fn redirected_paths(ours: [Item], theirs: [Item]) -> List<Text> {
  io.save("a", image(ours))
  io.save("b", image(theirs))
  pair = devices.open(["a", "b"], :look)
  first = volume.read(pair.only(0))
  second = volume.read(pair.only(1))
  table = owners.parse("user 0 0\ngroup 0 0")
  job = Job { first, second, owners: table, policy: :first }
  redirected(job, joining.join(job), pair).map(change => paths.escaped(change.to))
}

test "a link to a name that gave way is reported, however it gets there" {
  target = each("loan", "/d/loan", "../d/./loan", "../up/loan", "./".repeat(40) + "loan")
  items = [file("/d/loan", ""), link("/up", "d")]
  expect redirected_paths(items + [link("/d/ours", target)], items + [link("/d/theirs", target)])
    == ["/d/theirs"]
}

test "so is one that led nowhere, and now opens the other volume's file" {
  expect redirected_paths([link("/ours", "secret")], [file("/secret", "")]) == ["/ours"]
}

test "a link that moves with its target, or leads nowhere either way, isn't" {
  theirs = [file("/x/a", ""), link("/x/b", "a"), link("/loop", "loop"), link("/lost", "x/c")]
  expect redirected_paths([file("/x", "")], theirs) == []
}
