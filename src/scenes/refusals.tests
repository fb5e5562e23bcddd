// Devices, owners and reports that a command can't use. Crossed devices are in crossed.tests.
import server/scenarios { run_command, write_file }
import ../main {
  bytes_of, expect_all_refuse, expect_untouched, join, merge_command, refusal, second_image,
  with_tool,
}
import ../offsets
import ../samples { Shape, file, image }

with scenarios

test "a device that can't be used is named" {
  with_tool(() => {
    write_file("blank", List.filled(4096, u8(0)))
    expect run_command("list blank")
      == refusal("blank: it doesn't hold an ext2 volume, or an ext3 or ext4 one")
    expect run_command("list missing") == refusal("missing: no such file or folder")
    expect run_command("list a ./a") == refusal("a and ./a are the same device")
  })
}

test "a device that's empty, too short, missing or given twice is named" {
  with_tool(() => {
    (text, command, named) = each(
      ("", "list j.img", "j.img"),
      ("no\n", "cat /ledger j.img", "j.img"),
      ("no\n", "list j.img gone.img", "gone.img"),
      ("no\n", "merge j.img j.img --owners owners --report changes.tsv", "j.img"),
    )
    write_file("j.img", text)
    done = run_command(command)
    expect done.exit_code == 1 and done.stdout == "" and done.stderr.contains(named)
  })
}

test "a missing owner stops the merge before any write" {
  with_tool(() => {
    write_file("owners", "user 0 0\ngroup 0 0\n")
    expect run_command(merge_command)
      == refusal("owners: the table has no line for user 7, group 8")
    expect_untouched()
  })
}

test "a report that can't be saved, or would replace an input, stops the merge before any write" {
  with_tool(() => {
    input = each("a", "b", "owners")
    expect run_command("merge a b --owners owners --report {input}")
      == refusal("the report would replace {input}")
    expect run_command("merge a b --owners owners --report nowhere/report").exit_code == 1
    expect_untouched()
  })
}

test "a report that would replace an input is refused before any device is read" {
  with_tool(() => {
    for device in ["a.img", "b.img"] { write_file(device, "no\n") }
    (report, input) = each(("owners", "owners"), ("./b.img", "b.img"))
    before = bytes_of(input)
    expect run_command("merge a.img b.img --owners owners --report {report}")
      == refusal("the report would replace {input}")
    expect bytes_of(input) == before
  })
}

// Only the start of a superblock, which isn't marked clean.
fn with_features(compatible: u32, incompatible: u32, read_only: u32) -> List<u8> {
  var bytes = List.filled(offsets.superblock_end, u8('.'))
  bytes[offsets.superblock_start..offsets.superblock_start + 256].fill(0)
  fields: List<(offsets.SuperblockField, u32)> = [
    (:magic, 0xef53),
    (:revision, 1),
    (:first_inode, 11),
    (:inode_size, 256),
    (:compatible_features, compatible),
    (:incompatible_features, incompatible),
    (:read_only_features, read_only),
  ]

  for (field, value) in fields { bytes.store_le32(offsets.superblock(field), value) }
  bytes
}

test "every command names a feature that isn't supported" {
  with_tool(() => {
    (incompatible, read_only, named) = each(
      (0x1_0042, 0, "the feature encrypt"),
      (0x2_0042, 0, "the feature casefold"),
      (0x42, 0x200, "the feature bigalloc"),
      (0x442, 0, "the feature ea_inode"),
      (0x3_0042, 0, "the set of features encrypt, casefold"),
      (0x42, 0x2_0000, "the feature FEATURE_R17 (0x20000)"),
    )
    write_file("a", with_features(0, u32(incompatible), u32(read_only)))
    expect_all_refuse("a", "b", "a: it has {named}, which isn't supported")
  })
}

test "a feature that isn't supported is named ahead of a wrong second device" {
  with_tool(() => {
    join("a", "b")
    quota_byte = offsets.superblock(:read_only_features) + 1
    scenarios.main_host().edit_disk(disk => disk.files["a"][quota_byte] = 1)
    write_file("d", second_image())
    expect_all_refuse("a", "d", "a: it has the feature quota, which isn't supported")
  })
}

test "every command refuses a volume of revision 0" {
  with_tool(() => {
    var first = with_features(0, 0x42, 0)
    first[offsets.superblock(:revision)] = 0
    write_file("a", first)
    expect_all_refuse("a", "b", "a: it has a revision other than 1, which isn't supported")
  })
}

const not_replayed =
  "it's mounted, or its journal has changes still to be replayed (unmount it, and run e2fsck)"

test "needs_recovery is refused with advice, and isn't called unsupported" {
  with_tool(() => {
    write_file("a", with_features(4, 6, 0))
    expect_all_refuse("a", "b", "a: {not_replayed}")
  })
}

test "every command refuses a journal with changes, even on a joined volume" {
  with_tool(() => {
    write_file("b", image([], Shape { journal_blocks: 4 }))
    join("a", "b")
    scenarios.main_host()
      .edit_disk(disk => disk.files["b"][offsets.volume_journal(:first_change)] = 1)
    expect_all_refuse("a", "b", "a: {not_replayed}")
  })
}
