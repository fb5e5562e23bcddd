import system { FakeDisk }
import ./samples { Attribute, Item, Shape, access_list, file, image, pair_of, user_attribute }

with Fs, Disk, FileInfo, FileControl = FakeDisk.new()

// Each volume's items get inodes from 11 up.
fn find_among(ours: [Item], theirs: [Item]) -> Duplicates {
  shape = Shape { inode_size: 256 }
  table = "user 0 0\ngroup 0 0\nuser 5 6\nuser 6 7\ngroup 6 7"
  pair = pair_of(image(ours, shape), image(theirs, shape.as_ext4()), table)
  find(pair.first, pair.second, pair.table, pair.devices)
}

fn is_duplicate(ours: Item, theirs: Item) -> Bool {
  not find_among([ours], [theirs]).pairs.is_empty()
}

fn form() -> Item { file("/d/form", "blank") }
fn having(attributes: [Attribute]) -> Item { Item { ..form(), in_block: attributes } }

test "a duplicate has the same path and bytes, and may have other times" {
  expect is_duplicate(form(), Item { ..form(), modified: 9 })
  expect is_duplicate(file("/e", ""), file("/e", ""))
  expect not is_duplicate(form(), file("/d/form", each("blanK", "blan", "blank\0")))
  expect not is_duplicate(form(), file(each("/form", "/d/other", "/e/form"), "blank"))
}

test "only regular files are duplicates" {
  link = Item { path: "/x", content: :symlink("blank") }
  folder = Item { path: "/x", content: :folder }
  (one, other) =
    each((link, link), (folder, folder), (link, file("/x", "blank")), (folder, file("/x", "")))
  expect not is_duplicate(one, other) and not is_duplicate(other, one)
}

test "owners are compared once they're translated" {
  expect is_duplicate(Item { ..form(), user: 6 }, Item { ..form(), user: 5 })
  expect is_duplicate(having([access_list([(6, 4)], [])]), having([access_list([(5, 4)], [])]))
}

test "files whose access differs are both kept" {
  (one, other) = each(
    (Item { ..form(), user: 6 }, Item { ..form(), user: 6 }),
    (Item { ..form(), group: 6 }, Item { ..form(), group: 6 }),
    (form(), Item { ..form(), permissions: 0o4755 }),
    (form(), Item { ..form(), flags: 0x10 }),
    (form(), Item { ..form(), flags: 0x20 }),
    (form(), having([access_list([(0, 4)], [])])),
    (form(), having([Attribute { ..user_attribute("selinux", "hr"), kind: 6 }])),
  )
  expect not is_duplicate(one, other) and not is_duplicate(other, one)
}

test "the first's has to have every attribute of the second's, and may have more" {
  note = user_attribute("note", "x")
  expect not is_duplicate(each(form(), having([user_attribute("note", "y")])), having([note]))
  expect is_duplicate(having([note]), each(form(), Item { ..form(), in_inode: [note] }))
}

test "each name of a file with hard links counts by itself" {
  names = ["/b", "/c", "/d", "/e"].map(path => Item { path, content: :hard_link("/a") })
  ours = [file("/a", "same"), names[0], file("/c", "same"), file("/d", "other")]
  found = find_among(ours, [file("/a", "same")] + names)
  expect found.pairs == Set.of([(11, 11), (12, 11)]) and found.lost_names == Map.of_pairs([(11, 3)])
}
