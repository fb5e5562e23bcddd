import system { FakeDisk }
import ./samples { Item, image, volume_of }

with Fs, Disk, FileInfo, FileControl = FakeDisk.new()

fn user(number: u32) -> Id { Id { role: :user, number } }
fn group(number: u32) -> Id { Id { role: :group, number } }

test "users and groups are translated separately, and only once" {
  table = parse("# Rabat\r\nuser 1 2\n\n  user\t2 1  # swapped\ngroup 1 70000\nuser 1 2")
  expect table.translate_owner(Owner { user: 1, group: 1 }) == Owner { user: 2, group: 70_000 }
  expect table.translate(user(2)) == user(1)
}

test "a line that can't be understood is refused" {
  line = each("1 2", "user 1", "user 1 2 3", "owner 1 2", "user -1 2", "user 1 4294967295")
  expect parse("user 0 0\n{line}") fails Problem.bad_line(2)
  expect parse("user 5 6\nuser 5 7") fails Problem.contradiction(2, user(5))
}

test "every missing owner is named" {
  source = volume_of(image([
    Item { path: "/a", content: :file(""), user: 9, group: 9 },
    Item { path: "/b", content: :symlink("a"), user: 70_000, group: 0 },
  ]))

  expect parse("user 9 1\ngroup 0 0").check(source) fails Problem.missing([
    user(0),
    user(70_000),
    group(9),
  ])
  parse("user 0 0\nuser 9 1\nuser 70000 1\ngroup 0 0\ngroup 9 9").check(source)
}

test "an access control list can't name anyone twice" {
  table = parse("user 1 5\nuser 2 5\ngroup 1 5")
  var missing = Set<Id>()
  table.check_list([user(1), group(1), user(3)], edit missing)
  expect missing.keys() == [user(3)]
  expect table.check_list([user(1), user(2)], edit missing) fails Problem.named_twice(user(5))
}
