// These tests run the real main on a simulated machine.
import server/scenarios {
  CommandResult, check_concurrent, power_loss, read_file, read_file_bytes, run_command, write_file,
}
import sim
import ./samples { Item, Shape, file, image, long_text }

fn first_image() -> List<u8> {
  image([
    Item { path: "/docs/loan.pdf", content: :file("first loan"), user: 7, group: 8, modified: 5 },
    file("/docs/long", long_text),
    Item { path: "/latest", content: :symlink("docs/long") },
    file("/tab\there", ""),
  ])
}

fn second_image() -> List<u8> {
  image(
    [
      Item {
        path: "/docs/loan.pdf",
        content: :file("second loan"),
        user: 7,
        group: 8,
        modified: 6,
      },
      file("/scans/long", long_text),
    ],
    Shape { blocks: 50, id: 2 },
  )
}

const merge_command = "merge a b --owners owners --report report"

// Runs a test's commands on a machine that has the volumes a and b, and a table of owners.
fn with_tool(scene: fn()) {
  scenarios.run(main, autostart: false, () => {
    write_file("a", first_image())
    write_file("b", second_image())
    write_file("owners", "user 0 0\ngroup 0 0\nuser 7 70\ngroup 8 80\n")
    scene()
  })
}

fn refusal(message: Str) -> CommandResult {
  CommandResult { exit_code: 1, stderr: "volmerge: {message}\n" }
}

test "list shows each path" with scenarios {
  with_tool(() => {
    expect run_command("list a").stdout.lines() == [
      "folder\t0755\t0:0\t1024\t/docs",
      "file\t0755\t7:8\t10\t/docs/loan.pdf",
      "file\t0755\t0:0\t13890\t/docs/long",
      "symlink\t0755\t0:0\t9\t/latest",
      "file\t0755\t0:0\t0\t/tab\\x09here",
    ]
  })
}

test "cat prints a file, even across two devices" with scenarios {
  with_tool(() => {
    write_file("head", first_image()[..15_000])
    write_file("tail", first_image()[15_000..])
    expect run_command("cat /docs/long head tail") == CommandResult { stdout: long_text }
    expect run_command("cat /latest a") == CommandResult { stdout: "docs/long" }
    expect run_command("cat /docs a") == refusal("/docs: it's a folder")
    expect run_command("cat /docs/long/x a") == refusal("/docs/long/x: no such file")
  })
}

test "a device that can't be used is named" with scenarios {
  with_tool(() => {
    write_file("blank", List.filled(4096, u8(0)))
    expect run_command("list blank")
      == refusal("blank: it doesn't hold an ext2 volume, or an ext3 or ext4 one")
    expect run_command("list missing") == refusal("missing: no such file or folder")
    expect run_command("list a ./a") == refusal("a and ./a are the same device")
  })
}

test "so is one that's empty, too short, missing or given twice" with scenarios {
  with_tool(() => {
    (text, command, named) = each(
      ("", "list j.img", "j.img"),
      ("no\n", "cat /ledger j.img", "j.img"),
      ("no\n", "list j.img gone.img", "gone.img"),
      ("no\n", "merge j.img j.img --owners owners --report changes.tsv", "j.img"),
    )
    write_file("j.img", text)
    done = run_command(command)
    expect done.exit_code == 1 and done.stdout == "" and done.stderr.contains(named)
  })
}

fn expect_untouched() {
  expect read_file_bytes("a") == first_image() and read_file_bytes("b") == second_image()
  expect read_file("report") is none
}

const expected_report = "merged\tsecond\t/\t/\n"
  + "merged\tsecond\t/docs\t/docs\n"
  + "renamed\tsecond\t/docs/loan.pdf\t/docs/loan.from-second.pdf\n"

fn expect_joined() {
  expect read_file("report") == expected_report
  expect run_command("list a b").stdout.lines() == [
    "folder\t0755\t0:0\t1024\t/docs",
    "file\t0755\t70:80\t11\t/docs/loan.from-second.pdf",
    "file\t0755\t7:8\t10\t/docs/loan.pdf",
    "file\t0755\t0:0\t13890\t/docs/long",
    "symlink\t0755\t0:0\t9\t/latest",
    "folder\t0755\t0:0\t1024\t/scans",
    "file\t0755\t0:0\t13890\t/scans/long",
    "file\t0755\t0:0\t0\t/tab\\x09here",
  ]
  expect run_command("cat /docs/loan.from-second.pdf a b").stdout == "second loan"
  expect run_command("cat /scans/long a b").stdout == long_text
}

test "a merge makes one volume, and running it again changes nothing" with scenarios {
  with_tool(() => {
    expect run_command(merge_command) == CommandResult {
      stderr: "joined: 9 files and folders, 30 data blocks left in place, 17 bookkeeping blocks rewritten\n",
    }

    expect run_command(merge_command)
      == CommandResult { stderr: "these volumes were already joined\n" }
    expect_joined()
    expect run_command("list b")
      == refusal("b: it's the second device of a merge, and only makes sense after the first")
    expect run_command("list a").stderr.contains("is it part of a joined one?")
  })
}

test "plan prints the changes for the chosen policy, and writes nothing" with scenarios {
  with_tool(() => {
    expect run_command("plan a b --owners owners").stdout == expected_report
    expect run_command("plan a b --owners owners --keep-name {each("second", "newer")}").stdout
      .ends_with("renamed\tfirst\t/docs/loan.pdf\t/docs/loan.from-first.pdf\n")
    expect_untouched()
  })
}

test "a missing owner stops the merge before any write" with scenarios {
  with_tool(() => {
    write_file("owners", "user 0 0\ngroup 0 0\n")
    expect run_command(merge_command)
      == refusal("owners: the table has no line for user 7, group 8")
    expect_untouched()
  })
}

test "so does a report that can't be saved, or that would replace an input" with scenarios {
  with_tool(() => {
    input = each("a", "b", "owners")
    expect run_command("merge a b --owners owners --report {input}")
      == refusal("the report would replace {input}")
    expect run_command("merge a b --owners owners --report nowhere/report").exit_code == 1
    expect_untouched()
  })
}

test "whatever fails, running the merge again finishes it" with scenarios {
  with_tool(() => {
    var exit_code = 0
    simulate(() => { exit_code = run_command(merge_command).exit_code })
    if exit_code == 1 {
      expect read_file_bytes("a") == first_image() and read_file_bytes("b") == second_image()
    }

    expect run_command(merge_command).exit_code == 0
    power_loss()
    expect_joined()
  })
}

table Concurrent | arguments: Str {
  merge          | merge_command
  swapped        | "merge b a --owners owners --report report"
  list           | "list a b"
}

test "two commands at once act as if one ran after the other" (other: Concurrent) with scenarios {
  with_tool(() => check_concurrent(merge_command, other.arguments, busy: ["busy"]))
}

// Merges while a program that ignores locks changes one byte, before this file operation of the
// merge. Also returns whether the merge got that far.
fn merge_with_change(operation: Size, device: Str, at: Size) -> (CommandResult, Bool) {
  (merged, change) = sim.pause_at_file_operation(
    operation,
    1m,
    () => run_command(merge_command),
    _ => scenarios.main_host().edit_disk(disk => disk.files[device][at] ^= 1),
  )

  (merged, change is not none)
}

test "a device that changes after it's been read is named" with scenarios {
  with_tool(() => {
    // This is /docs/long's pointer block.
    (merged, _) = merge_with_change(21, "a", 24 * 1024)
    expect merged == refusal("a: it changed while it was being read (is it mounted?)")
  })
}

test "whenever either device changes, a merge succeeds or names it and writes nothing"
    with scenarios {
  with_tool(() => {
    operation = each(1..=100)
    (device, other) = each(("a", "b"), ("b", "a"))

    // A bitmap, an unused inode's count of links, and a pointer block
    at = each(3 * 1024, 8 * 1024 + 26, 24 * 1024)
    untouched = read_file_bytes(other)
    var changed = read_file_bytes(device) else panic("with_tool wrote it")
    changed[at] ^= 1

    (merged, was_changed) = merge_with_change(operation, device, at)
    if operation == 100 { expect not was_changed }  // So no operation is left out.
    if merged.exit_code != 0 {
      expect was_changed and merged.exit_code == 1
      expect merged.stderr.starts_with("volmerge: {device}: ")
      expect read_file_bytes(device) == changed and read_file_bytes(other) == untouched
      expect read_file("report") is none
    }
  })
}

// All of these have the same id and shape, and one group even when they're joined.
fn twin(item: Item) -> List<u8> { image([item], Shape { blocks_per_group: 256 }) }

fn join(first: Str, second: Str) {
  expect run_command("merge {first} {second} --owners owners --report report").exit_code == 0
}

const every_command: List<Text> = [
  "cat /x",
  "list",
  "plan --owners owners",
  "merge --owners owners --report report",
]

fn expect_all_refuse(first: Str, second: Str, message: Str) {
  names = [first, second, "report"]
  before = names.map(name => read_file_bytes(name))
  for command in every_command {
    expect run_command("{command} {first} {second}") == refusal(message)
  }

  expect names.map(name => read_file_bytes(name)) == before
}

const not_belonging = "it doesn't belong with the first device, which was joined with another"

test "a joined first device only works with its own second, however alike another is"
    with scenarios {
  with_tool(() => {
    (ours, theirs) = (file("/w", "www"), file("/x", "xxx"))
    write_file("a", twin(ours))
    write_file("b", twin(theirs))
    join("a", "b")

    // The other pair's bookkeeping differs in just one thing, on either volume.
    other = file("/x", "zzz")
    (c, d) = each(
      (ours, file("/z", "zzz")),
      (ours, file("/x", "zzzz")),
      (ours, Item { ..other, modified: 1 }),
      (ours, Item { ..other, user: 7 }),
      (file("/y", "yyy"), other),
      (Item { ..ours, modified: 1 }, other),
    )
    write_file("c", twin(c))
    write_file("d", twin(d))
    join("c", "d")

    expect_all_refuse("a", "d", "d: {not_belonging}")
    expect_all_refuse("c", "b", "b: {not_belonging}")
    expect run_command("cat /x a b") == CommandResult { stdout: "xxx" }
  })
}

fn bytes_of(name: Str) -> List<u8> { read_file_bytes(name) else panic("{name} is missing") }

test "nor does it work with a device that was never a second" with scenarios {
  with_tool(() => {
    join("a", "b")
    write_file(
      "d",
      each(
        second_image(),
        image([], Shape { id: 3, blocks: 20 }),
        image([], Shape { id: 3, blocks: 200 }),
        bytes_of("a"),
        List.filled(64 * 1024, u8(0)),
        List.filled(3, u8(0)),
        List<u8>(),
      ),
    )
    expect_all_refuse("a", "d", "d: {not_belonging}")
  })
}

test "the right devices can be copied, put in one image or split elsewhere" with scenarios {
  with_tool(() => {
    join("a", "b")
    whole = bytes_of("a") + bytes_of("b")
    at = each(100, 15_000, 64 * 1024, 65 * 1024 + 150, 100_000, whole.size)
    write_file("head", whole[..at])
    write_file("tail", whole[at..])
    expect run_command("cat /scans/long head tail") == CommandResult { stdout: long_text }
  })
}

test "the wrong devices are refused in one image too, even as a volume to merge" with scenarios {
  with_tool(() => {
    join("a", "b")
    write_file("crossed", bytes_of("a") + second_image())
    write_file("c", image([]))
    message = "crossed: it holds a joined volume's first device, but not the second that belongs"
    expect run_command("list crossed") == refusal(message)
    expect_all_refuse("crossed", "c", message)
    expect run_command("merge c crossed --owners owners --report report") == refusal(message)
  })
}

test "a copy of the second from when it had only been marked doesn't belong" with scenarios {
  with_tool(() => {
    join("a", "b")
    write_file("d", bytes_of("b")[..2048] + second_image()[2048..])
    expect_all_refuse("a", "d", "d: {not_belonging}")
  })
}

test "the right second isn't blamed if the first has changed its size" with scenarios {
  with_tool(() => {
    join("a", "b")
    write_file("a", (bytes_of("a") + List.filled(100_000, u8(0)))[..each(60, 65, 150) * 1024])
    expect_all_refuse(
      "a",
      "b",
      "a: it had 65536 bytes when the merge began, and has to keep that size",
    )
  })
}

test "the wrong second is named even if the first wasn't unmounted cleanly" with scenarios {
  with_tool(() => {
    join("a", "b")
    scenarios.main_host().edit_disk(disk => disk.files["a"][1024 + 58] = 0)
    write_file("d", second_image())
    expect_all_refuse("a", "d", "d: {not_belonging}")
  })
}

test "a seam is found where earlier builds put it, until a later merge replaces it" with scenarios {
  with_tool(() => {
    join("a", "b")
    var first = bytes_of("a")
    for i in 0..24 { first.swap(1024 + 268 + i, 1024 + 996 + i) }
    write_file("a", first)
    expect_joined()
    write_file("d", second_image())
    expect_all_refuse("a", "d", "d: {not_belonging}")

    write_file("both", bytes_of("a") + bytes_of("b"))
    write_file("c", image([file("/c", "six")]))
    join("both", "c")
    expect run_command("cat /c both c") == CommandResult { stdout: "six" }
    expect_all_refuse("both", "d", "d: {not_belonging}")
  })
}

// Joins two samples as the earliest builds did, with no seam, no merge id and no inode for the
// marker.
fn join_as_before(first: Str, second: Str) {
  join(first, second)
  var whole = bytes_of(first) + bytes_of(second)
  for (at, size) in [(1024 + 996, 24), (65 * 1024 + 180, 8), (5 * 1024 + 4 * 128, 128)] {
    whole[at..at + size].fill(0)
  }

  whole[67 * 1024] ^= 1  // The marker's bit, in the second group's bitmap
  write_file(first, whole[..64 * 1024])
  write_file(second, whole[64 * 1024..])
}

test "a pair that an earlier build joined works, even once its marker is gone" with scenarios {
  with_tool(() => {
    join_as_before("a", "b")
    expect run_command(merge_command)
      == CommandResult { stderr: "these volumes were already joined\n" }
    expect_joined()

    scenarios.main_host().edit_disk(disk => disk.files["b"][1024..2048].fill('x'))
    expect_joined()
  })
}

test "it's never asked for a size, since it might be the volume that was resized" with scenarios {
  with_tool(() => {
    join_as_before("a", "b")
    (first_growth, volume_growth) = each((1, 0), (0, 7), (1, 7))
    var first = bytes_of("a") + List.filled(first_growth * 1024, u8(0))
    first.store_le32(1024 + 4, u32(114 + volume_growth))
    for block in 114..114 + volume_growth {
      scenarios.main_host().edit_disk(disk => {
        disk.files["b"].grow_by(1024, 0)
        disk.files["b"][3 * 1024 + (block - 65) / 8] ^= u8(1) << ((block - 65) % 8)
      })
    }

    write_file("a", first)
    expect run_command(merge_command)
      == if first_growth == 0 {
        CommandResult { stderr: "these volumes were already joined\n" }
      } else {
        refusal("a: either it or the joined volume has changed its size since the merge")
      }
  })
}

test "its first is refused with a volume, or with the second of a first with another id"
    with scenarios {
  with_tool(() => {
    join_as_before("a", "b")
    write_file("c", image([], Shape { id: 3 }))
    write_file("d", second_image())
    expect_all_refuse("a", "d", "d: {not_belonging}")
    join_as_before("c", "d")
    expect_all_refuse("a", "d", "d: {not_belonging}")
  })
}

const accepting = "{merge_command} --accept-access-changes"
const asking = "the merge needs --accept-access-changes, since it would change who can open"

fn with_folders(names: [Text], permissions: u16) -> List<u8> {
  image(names.map(path => Item { path, content: :folder, permissions }))
}

// These folders are public on the first volume, and private on the second.
fn write_differing(names: [Text]) {
  write_file("a", with_folders(names, 0o755))
  write_file("b", with_folders(names, 0o700))
}

test "a merge asks before it changes who can open a folder" with scenarios {
  with_tool(() => {
    write_differing(["/hr"])
    write_file("report", "older")
    before = (bytes_of("a"), bytes_of("b"))
    expect run_command(merge_command) == refusal("{asking} 1 folder: /hr")
    expect (bytes_of("a"), bytes_of("b")) == before and read_file("report") == "older"

    listed = "merged\tsecond\t/\t/\nmerged-access-differs\tsecond\t/hr\t/hr\n"
    accepted = run_command("plan a b --owners owners --accept-access-changes")
    expect accepted.exit_code == 0 and accepted.stdout == listed
    expect run_command("plan a b --owners owners")
      == CommandResult { stdout: listed, stderr: "{accepted.stderr}{asking} 1 folder: /hr\n" }

    expect run_command(accepting).exit_code == 0
    expect run_command(merge_command).exit_code == 0
    expect read_file("report") == listed
    expect run_command("list a b").stdout == "folder\t0755\t0:0\t1024\t/hr\n"
  })
}

test "it counts the root too, and names the first ten in the list's order" with scenarios {
  with_tool(() => {
    write_differing(["/z", "/y", "/b/2", "/b/1", "/b-", "/c\t", "/d", "/e", "/f", "/a"])
    write_file("owners", "user 0 1\ngroup 0 0\n")
    expect run_command(merge_command) == refusal(
      "{asking} 12 folders, starting with: /, /a, /b, /b-, /b/1, /b/2, /c\\x09, /d, /e, /f"
    )
  })
}

test "any other refusal comes first" with scenarios {
  with_tool(() => {
    full = image([file("/d/big", "x".repeat(52 * 1024))])
    for device in ["a", "b"] { write_file(device, full) }
    write_file("owners", "user 0 1\n")
    expect run_command(merge_command) == refusal("owners: the table has no line for group 0")
    write_file("owners", "user 0 1\ngroup 0 0\n")
    expect run_command(merge_command).stderr.starts_with("volmerge: the merge's journal needs")
  })
}

test "a rerun only asks again if it has to begin afresh" with scenarios {
  with_tool(() => {
    write_differing(["/hr"])
    old_superblock = copy bytes_of("a")[1024..2048]
    simulate(() => { _ = run_command(accepting) })
    if bytes_of("a")[1024..2048] == old_superblock {
      expect run_command(merge_command) == refusal("{asking} 1 folder: /hr")
    } else {
      expect run_command(merge_command).exit_code == 0
    }
  })
}

test "only merge and plan take the option, and it stands in for no other" with scenarios {
  with_tool(() => {
    for device in ["a.img", "b.img"] { write_file(device, "no\n") }
    (command, exit_code, named) = each(
      ("merge a.img b.img --owners owners --report report", 1, "a.img"),
      ("plan a.img b.img --owners owners", 1, "a.img"),
      ("merge a.img b.img --owners owners", 2, "--report"),
      ("list a.img", 2, "--accept-access-changes"),
    )
    done = run_command("{command} --accept-access-changes")
    expect done.exit_code == exit_code and done.stdout == "" and done.stderr.contains(named)
  })
}

// Only the start of a superblock, which isn't marked clean.
fn with_features(compatible: u32, incompatible: u32, read_only: u32) -> List<u8> {
  var bytes = List.filled(2048, u8('.'))
  bytes[1024..1280].fill(0)
  for (at, value) in [(56, u32(0xef53)), (76, 1), (84, 11), (88, 256)] {
    bytes.store_le32(1024 + at, value)
  }

  for i, word in [compatible, incompatible, read_only] { bytes.store_le32(1024 + 92 + i * 4, word) }
  bytes
}

test "every command names a feature that isn't supported" with scenarios {
  with_tool(() => {
    (incompatible, read_only, named) = each(
      (0x1_0042, 0, "the feature encrypt"),
      (0x2_0042, 0, "the feature casefold"),
      (0x42, 0x200, "the feature bigalloc"),
      (0x442, 0, "the feature ea_inode"),
      (0x3_0042, 0, "the set of features encrypt, casefold"),
      (0x42, 0x2_0000, "the feature FEATURE_R17 (0x20000)"),
    )
    write_file("a", with_features(0, u32(incompatible), u32(read_only)))
    expect_all_refuse("a", "b", "a: it has {named}, which isn't supported")
  })
}

test "that comes ahead of a wrong second device too" with scenarios {
  with_tool(() => {
    join("a", "b")
    scenarios.main_host().edit_disk(disk => disk.files["a"][1024 + 101] = 1)
    write_file("d", second_image())
    expect_all_refuse("a", "d", "a: it has the feature quota, which isn't supported")
  })
}

const not_replayed =
  "it's mounted, or its journal has changes still to be replayed (unmount it, and run e2fsck)"

test "needs_recovery is refused with advice, and isn't called unsupported" with scenarios {
  with_tool(() => {
    write_file("a", with_features(4, 6, 0))
    expect_all_refuse("a", "b", "a: {not_replayed}")
  })
}

test "every command refuses a journal with changes, even on a joined volume" with scenarios {
  with_tool(() => {
    write_file("b", image([], Shape { journal_blocks: 4 }))
    join("a", "b")
    scenarios.main_host().edit_disk(disk => disk.files["b"][9 * 1024 + 31] = 1)
    expect_all_refuse("a", "b", "a: {not_replayed}")
  })
}

test "space that's only reserved reads as zeros, before and after a merge" with scenarios {
  with_tool(() => {
    device = each("a", "b")
    unwritten: List<Int> = each([0], [13], [1, 2, 7])
    write_file(device, image([Item { ..file("/r", long_text), unwritten }], Shape {
      has_extents: true,
    }))

    var expected = copy long_text.bytes
    for block in unwritten {
      expected[block * 1024..min((block + 1) * 1024, expected.size)].fill(0)
    }

    expect run_command("cat /r {device}").stdout.bytes == expected
    expect run_command(merge_command).stderr.contains(" 29 data blocks ")
    expect run_command("cat /r a b").stdout.bytes == expected
  })
}

const dropping = "{merge_command} --drop-duplicates"

// The second's files are newer. Its /forms/b.pdf differs in the last byte.
fn write_forms(second: Shape = Shape {}) {
  a = file("/forms/a.pdf", long_text)
  write_file("a", image([a, file("/forms/b.pdf", "form 1")]))
  newer = [a, file("/forms/b.pdf", "form 2")].map(item => Item { ..item, modified: 1 })
  write_file("b", image(newer, Shape { ..second, id: 2 }))
}

const forms_report = "merged\tsecond\t/\t/\n"
  + "merged\tsecond\t/forms\t/forms\n"
  + "duplicate\tsecond\t/forms/a.pdf\t/forms/a.pdf\n"
  + "renamed\tsecond\t/forms/b.pdf\t/forms/b.from-second.pdf\n"

fn expect_one_copy() {
  expect read_file("report") == forms_report
  expect run_command("list a b").stdout.lines().size == 4
  expect run_command("cat /forms/a.pdf a b").stdout == long_text
  expect run_command("cat /forms/b.pdf a b").stdout == "form 1"
  expect run_command("cat /forms/b.from-second.pdf a b").stdout == "form 2"
}

test "--drop-duplicates keeps one copy, and the summary counts only that" with scenarios {
  with_tool(() => {
    write_forms()
    expect run_command("plan a b --owners owners").stderr.contains(" 6 files and folders, 30 data ")
    expect run_command("plan a b --owners owners --drop-duplicates").stdout == forms_report
    expect run_command(dropping).stderr.starts_with("joined: 5 files and folders, 16 data blocks ")
    expect_one_copy()
  })
}

test "a duplicate's owner still has to be in the table" with scenarios {
  with_tool(() => {
    for device in ["a", "b"] {
      write_file(device, image([Item { ..file("/a", ""), user: 9 }]))
    }

    expect run_command(dropping) == refusal("owners: the table has no line for user 9")
  })
}

test "whatever fails while duplicates are dropped, running the merge again finishes it"
    with scenarios {
  with_tool(() => {
    is_ext4 = each(false, true)
    write_forms(if is_ext4 { Shape {}.as_ext4() } else { Shape {} })
    before = (bytes_of("a"), bytes_of("b"))

    // This fault stops in the middle of the superblock's sector, which a merge assumes that no
    // device does. With checksums, every command then refuses the volume as damaged.
    left_out: List<sim.FaultKind> = if is_ext4 { [:cut_short] } else { [] }
    var exit_code = 0
    simulate(except: left_out, () => { exit_code = run_command(dropping).exit_code })
    if exit_code == 1 { expect (bytes_of("a"), bytes_of("b")) == before }

    expect run_command(dropping).exit_code == 0
    power_loss()
    expect_one_copy()
  })
}

test "pairs that differ only in which files were duplicates can't be crossed" with scenarios {
  with_tool(() => {
    for (first, second, x, y) in [("a", "b", "one", "six"), ("c", "d", "ten", "two")] {
      shape = Shape { blocks_per_group: 256 }
      write_file(first, image([file("/x", "one"), file("/y", "two")], shape))
      write_file(second, image([file("/x", x), file("/y", y)], shape))
      command = "merge {first} {second} --owners owners --report report --drop-duplicates"
      expect run_command(command).exit_code == 0
    }

    expect_all_refuse("a", "d", "d: {not_belonging}")
  })
}

test "only merge and plan take --drop-duplicates" with scenarios {
  with_tool(() => {
    for device in ["a.img", "b.img"] { write_file(device, "no\n") }
    (command, exit_code, named) = each(
      ("merge a.img b.img --owners owners --report changes.tsv --drop-duplicates", 1, "a.img"),
      (
        "plan a.img b.img --drop-duplicates --owners owners --keep-name newer --accept-access-changes",
        1,
        "a.img",
      ),
      ("list a.img --drop-duplicates", 2, "--drop-duplicates"),
      ("cat /forms/a.pdf a.img b.img --drop-duplicates", 2, "--drop-duplicates"),
    )
    done = run_command(command)
    expect done.exit_code == exit_code and done.stdout == "" and done.stderr.contains(named)
  })
}

test "a report that would replace an input is refused before any device is read" with scenarios {
  with_tool(() => {
    for device in ["a.img", "b.img"] { write_file(device, "no\n") }
    (report, input) = each(("owners", "owners"), ("./b.img", "b.img"))
    before = bytes_of(input)
    expect run_command("merge a.img b.img --owners owners --report {report}")
      == refusal("the report would replace {input}")
    expect bytes_of(input) == before
  })
}

test "an option that's missing, wrong or for another command is named" with scenarios {
  with_tool(() => {
    (command, named) = each(
      ("merge a b --owners owners --report report --keep-name older", "--keep-name"),
      ("merge a b --report report", "--owners"),
      ("plan a b --owners owners --report report", "--report"),
    )
    done = run_command(command)
    expect done.exit_code == 2 and done.stdout == "" and done.stderr.contains(named)
    expect_untouched()
  })
}

test "every command refuses a volume of revision 0" with scenarios {
  with_tool(() => {
    var first = with_features(0, 0x42, 0)
    first[1024 + 76] = 0
    write_file("a", first)
    expect_all_refuse("a", "b", "a: it has a revision other than 1, which isn't supported")
  })
}
