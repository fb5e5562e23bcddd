import system { FakeDisk }
import ./duplicates { Duplicates }
import ./ext/folder { Folder }
import ./offsets { InodeField }
import ./planning
import ./samples { Item, Shape, access_list, file, image, pair_of, user_attribute }

with Fs, Disk, FileInfo, FileControl = FakeDisk.new()

// Audits a plan after `spoil` has had its way with it.
fn findings_of(
  ours: [u8],
  theirs: [u8],
  spoil: fn(edit Patch, edit List<Change>),
  dropped: Duplicates = Duplicates {},
) -> Text {
  pair = pair_of(ours, theirs, "user 0 5\ngroup 0 6\nuser 1 72\nuser 2 71\ngroup 1 73")
  var job = pair.job()
  job.duplicates = dropped
  var joined = joining.join(job)
  var planned = planning.plan(job, joined, pair.devices)
  spoil(edit planned, edit joined.changes)
  match check(job, joined.changes, planned, pair.devices) {
    :sound(_) => "none"
    :unsound(message) => message
  }
}

// The inode has to be in a block that the plan writes.
fn set_field(edit planned: Patch, number: Int, field: InodeField, byte: u8) {
  edit bytes = planned.blocks[offsets.inode_block(number)]
  bytes.grow_to(1024, 0)
  bytes[offsets.in_inode_block(number, field)] = byte
}

// The first volume's /a has inode 11, and the second's /a and /b get 12 and 13.
fn findings(spoil: fn(edit Patch, edit List<Change>)) -> Text {
  findings_of(image([file("/a", "one")]), image([file("/a", "two"), file("/b", "six")]), spoil)
}

test "a right plan passes" {
  expect findings((edit _, edit _) => {}) == "none"
}

test "a list of changes that's wrong is caught" {
  expect findings((edit _, edit listed) => listed.truncate(1)) == "/a would be another file"
  expect findings((edit _, edit listed) => listed[1].to.push('x')) == "/a would be lost"
  expect findings((edit _, edit listed) => listed.remove_range(0, 1)) == "/ would be another file"

  unknown = Change { reason: :renamed, side: :first, from: ['/', 'b'], to: ['/', 'a'] }
  expect findings((edit _, edit listed) => listed.push(unknown)) == "/b is listed, but wasn't there"
}

test "folders are only merged if they had the same path" {
  folders = image([Item { path: "/d", content: :folder }, Item { path: "/e", content: :folder }])
  expect findings_of(folders, folders, (edit _, edit listed) => listed[1].to = ['/', 'e'])
    == "/d would be another file"
}

test "a wrong inode is caught" {
  expect findings((edit planned, edit _) => set_field(edit planned, 12, :user, 0))
    == "/a would have the wrong owner, permissions or time"
  expect findings((edit planned, edit _) => set_field(edit planned, 11, :size, 2))
    == "/a would have other contents"

  // The second's /a is in block 73, and its /b is in block 74.
  swapped = findings((edit planned, edit _) => {
    set_field(edit planned, 12, :first_address, 74)
    set_field(edit planned, 13, :first_address, 73)
  })

  expect swapped == "/a would have other contents"
  expect findings((edit planned, edit _) => set_field(edit planned, 12, :first_address, 73 - 64))
    == "it's damaged: block 9 is used twice (run e2fsck)"
}

test "a wrong owner, mode, time or flag is caught, in the root or in either volume's file" {
  (number, path) = each((2, "/"), (11, "/a"), (13, "/b"))
  field: InodeField = each(
    :mode, :user, :accessed, :changed, :modified, :group, :flags, :generation, :user_high,
    :group_high,
  )
  found = findings((edit planned, edit _) => {
    // The root's block has no other change, so it isn't in the plan.
    stored = Fs.files["a"][offsets.inode_table..][..1024]
    edit bytes = planned.blocks.get_or_insert(offsets.inode_block(number), stored)
    bytes.grow_to(1024, 0)
    bytes[offsets.in_inode_block(number, field)] ^= 1
  })

  expect found == "{path} would have the wrong owner, permissions or time"
}

// Gives the root folder, which is block 10, one more entry.
fn add_to_root(edit planned: Patch, extra: Int) {
  names = [("a", 11), ("a.from-second", 12), ("b", 13), ("extra", extra)]
  entries = Map.of(names, ((name, number)) => (copy name.bytes, InodeNumber(number)))
  planned.blocks[10] = folder.encode(root, Folder { parent: root, entries }, 1024, _ => :file)[0]
}

test "an extra name or an extra file is caught" {
  with_name = findings((edit planned, edit _) => {
    add_to_root(edit planned, 13)
    set_field(edit planned, 13, :links, 2)
  })

  with_file = findings((edit planned, edit _) => {
    add_to_root(edit planned, 14)
    planned.blocks[offsets.inode_bitmap / 1024][1] |= 0x20  // This is inode 14's bit.
    set_field(edit planned, 14, :kind, 0x80)
    set_field(edit planned, 14, :links, 1)
  })

  expect with_name == "/b would have more or fewer names"
  expect with_file == "there would be an extra file"
}

// The second volume has one file, with attributes in its inode and in a block. `right` is replaced
// by `wrong` in the one block of the plan that has it.
fn findings_with(right: [u8], wrong: [u8]) -> Text {
  item = Item {
    ..file("/a", ""),
    in_inode: [user_attribute("case", "4217")],
    in_block: [access_list([(1, 4), (2, 6)], [(1, 4)]), user_attribute("branch", "Rabat")],
  }

  findings_of(image([]), image([item], Shape { inode_size: 256 }), (edit planned, edit _) => {
    for _, edit bytes in planned.blocks { bytes.grow_to(1024, 0) }
    expect planned.blocks.count((_, bytes) => bytes.contains(right)) == 1
    for _, edit bytes in planned.blocks { bytes = bytes.replace(right, wrong) }
  })
}

test "a wrong name or value of an extended attribute is caught" {
  (right, wrong) =
    each(("case", "vase"), ("4217", "4218"), ("branch", "brunch"), ("Rabat", "Sabat"))
  expect findings_with(right, right) == "none"
  expect findings_with(right, wrong) == "/a would have other extended attributes"
}

fn rules(words: [Int]) -> List<u8> { words.flat_map(word => concat([u32(word).le_bytes()])) }

test "a wrong access control list is caught" {
  right = rules([0x6_0002, 71, 0x4_0002, 72, 0x4_0008, 73])
  wrong = each(
    [0x4_0002, 1, 0x6_0002, 2, 0x4_0008, 1],     // not translated
    [0x4_0002, 72, 0x6_0002, 71, 0x4_0008, 73],  // out of order
    [0x4_0002, 71, 0x6_0002, 72, 0x4_0008, 73],  // the users have each other's permissions
    [0x6_0002, 71, 0x4_0002, 72, 0x4_0008, 72],  // the group was looked up as a user
  )
  expect findings_with(right, rules(wrong)) == "/a would have the wrong owner, permissions or time"
}

test "an attribute's wrong hash is caught" {
  entry = rules([5, 0xa243_551e])  // The size and the hash of user.branch
  expect findings_with(entry, rules([5, 1]))
    == "/a would have a hash that hides damage, or is wrong"
}

test "a reserved block that would count as written is caught" {
  theirs = image([Item { ..file("/r", "secret"), unwritten: [0] }], Shape { has_extents: true })
  found = findings_of(image([]), theirs, (edit planned, edit _) => {
    set_field(edit planned, 11, :first_unwritten_bit, 0)
  })

  expect found == "/r would have other contents"
}

test "a feature or a journal that would be lost is caught" {
  theirs = image([], Shape { read_only_features: samples.dir_nlink, journal_blocks: 2 })
  at = offsets.SuperblockField.read_only_features.at
  expect findings_of(image([]), theirs, (edit planned, edit _) => planned.superblock[at] = 0)
    == "dir_nlink would be lost"

  header = Fs.files["b"][offsets.volume_journal_header..][..24]
  expect findings_of(image([]), theirs, (edit planned, edit _) => planned.blocks[73] = copy header)
    == "the journal would be lost"
}

// The plan takes the second's first item for a duplicate of the first's, whether it is or not.
fn findings_dropping(
  ours: [Item],
  theirs: [Item],
  spoil: fn(edit Patch, edit List<Change>),
) -> Text {
  dropped = Duplicates { pairs: Set.of([(11, 11)]), lost_names: Map.of_pairs([(11, 1)]) }
  findings_of(image(ours), image(theirs), spoil, dropped)
}

fn their_form() -> Item {
  Item {
    ..file("/a", "one"),
    in_block: [access_list([(1, 4), (2, 6)], []), user_attribute("a", "")],
  }
}

fn our_form() -> Item {
  in_block = [user_attribute("a", ""), access_list([(72, 4), (71, 6)], [])]
  Item { ..file("/a", "one"), user: 5, group: 6, modified: 9, in_block }
}

const not_duplicate = "/a would be dropped, but isn't a duplicate"

test "a file that's dropped for one that can't replace it is caught" {
  expect findings_dropping([our_form()], [their_form()], (edit _, edit _) => {}) == "none"
  ours = each(
    Item { ..our_form(), content: :file("four") },
    Item { ..our_form(), content: :symlink("one") },
    Item { ..our_form(), user: 0 },
    Item { ..our_form(), group: 0 },
    Item { ..our_form(), permissions: 0o700 },
    Item { ..our_form(), in_block: our_form().in_block[..1] },
    Item { ..our_form(), in_block: our_form().in_block[1..] },
    Item { ..our_form(), in_block: their_form().in_block },
  )
  expect findings_dropping([ours], [their_form()], (edit _, edit _) => {}) == not_duplicate
}

test "a duplicate that's listed wrongly is caught" {
  ours = [our_form(), Item { ..our_form(), path: "/b" }]
  theirs = [their_form(), Item { path: "/c", content: :hard_link("/a") }]
  expect findings_dropping(ours, theirs, (edit _, edit _) => {}) == "none"
  expect findings_dropping(ours, theirs, (edit _, edit listed) => listed.truncate(1))
    == "/a would be another file"
  expect findings_dropping(ours, theirs, (edit _, edit listed) => listed[1].to = ['/', 'b'])
    == not_duplicate
  expect findings_dropping(ours, theirs, (edit _, edit listed) => listed[1].side = :first)
    == not_duplicate

  wrong = Change { reason: :duplicate, side: :second, from: ['/', 'c'], to: ['/', 'c'] }
  expect findings_dropping(ours, theirs, (edit _, edit listed) => listed.push(wrong))
    == "/c would be dropped, but isn't a duplicate"
}
