import system { FakeDisk }
import ./samples { Item, file, image, pair_of }

with Fs, Disk, FileInfo, FileControl = FakeDisk.new()

fn link(path: Str, target: Str) -> Item { Item { path, content: :symlink(target) } }

fn redirected_paths(ours: [Item], theirs: [Item], drops_duplicates: Bool = false) -> List<Text> {
  pair = pair_of(image(ours), image(theirs))
  job = pair.job(drops_duplicates)
  redirected(job, joining.join(job), pair.devices).map(change => paths.escaped(change.to))
}

test "a link to a name that gave way is reported, however it gets there" {
  target = each("loan", "/d/loan", "../d/./loan", "../up/loan", "./".repeat(40) + "loan")
  items = [file("/d/loan", ""), link("/up", "d")]
  expect redirected_paths(items + [link("/d/ours", target)], items + [link("/d/theirs", target)])
    == ["/d/theirs"]
}

test "a link that led nowhere is reported if it now opens the other volume's file" {
  expect redirected_paths([link("/ours", "secret")], [file("/secret", "")]) == ["/ours"]
}

test "a link that moves with its target, or leads nowhere either way, isn't reported" {
  theirs = [file("/x/a", ""), link("/x/b", "a"), link("/loop", "loop"), link("/lost", "x/c")]
  expect redirected_paths([file("/x", "")], theirs) == []
}

test "a link that led to a duplicate, by any of its names, isn't reported" {
  ours = [file("/form", "blank"), link("/t", "form")]
  again = Item { path: "/again", content: :hard_link("/form") }
  other_names: List<Item> = each([], [again, link("/u", "again")])
  theirs = ours + other_names + [link("/v", "t")]
  expect redirected_paths(ours, theirs, drops_duplicates: true) == []
}

test "a link that led to a duplicate is reported if it now leads to another file, or to none" {
  ours = [file("/form", "blank"), file("/twin", "blank"), link("/t", each("twin", "nowhere"))]
  theirs = [file("/form", "blank"), link("/t", "form"), link("/v", "t")]
  expect redirected_paths(ours, theirs, drops_duplicates: true) == ["/v"]
}
