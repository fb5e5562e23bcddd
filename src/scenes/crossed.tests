// A joined volume's first device only works with its own second, and at its own size.
import server/scenarios { CommandResult, run_command, write_file }
import ../main {
  bytes_of, expect_all_refuse, join, not_belonging, refusal, second_image, with_tool,
}
import ../offsets
import ../samples { Item, Shape, file, image, long_text }

with scenarios

// All of these have the same id and shape, and one group even when they're joined.
fn twin(item: Item) -> List<u8> { image([item], Shape { blocks_per_group: 256 }) }

test "a joined first device only works with its own second, however alike another is" {
  with_tool(() => {
    (ours, theirs) = (file("/w", "www"), file("/x", "xxx"))
    write_file("a", twin(ours))
    write_file("b", twin(theirs))
    join("a", "b")

    // The other pair's bookkeeping differs in just one thing, on either volume.
    other = file("/x", "zzz")
    (c, d) = each(
      (ours, file("/z", "zzz")),
      (ours, file("/x", "zzzz")),
      (ours, Item { ..other, modified: 1 }),
      (ours, Item { ..other, user: 7 }),
      (file("/y", "yyy"), other),
      (Item { ..ours, modified: 1 }, other),
    )
    write_file("c", twin(c))
    write_file("d", twin(d))
    join("c", "d")

    expect_all_refuse("a", "d", "d: {not_belonging}")
    expect_all_refuse("c", "b", "b: {not_belonging}")
    expect run_command("cat /x a b") == CommandResult { stdout: "xxx" }
  })
}

test "pairs that differ only in which files were duplicates can't be crossed" {
  with_tool(() => {
    for (first, second, x, y) in [("a", "b", "one", "six"), ("c", "d", "ten", "two")] {
      shape = Shape { blocks_per_group: 256 }
      write_file(first, image([file("/x", "one"), file("/y", "two")], shape))
      write_file(second, image([file("/x", x), file("/y", y)], shape))
      command = "merge {first} {second} --owners owners --report report --drop-duplicates"
      expect run_command(command).exit_code == 0
    }

    expect_all_refuse("a", "d", "d: {not_belonging}")
  })
}

test "a joined first device is refused with a device that was never a second" {
  with_tool(() => {
    join("a", "b")
    write_file(
      "d",
      each(
        second_image(),
        image([], Shape { id: 3, blocks: 20 }),
        image([], Shape { id: 3, blocks: 200 }),
        bytes_of("a"),
        List.filled(offsets.device_size, u8(0)),
        List.filled(3, u8(0)),
        List<u8>(),
      ),
    )
    expect_all_refuse("a", "d", "d: {not_belonging}")
  })
}

test "a copy of the second from when it had only been marked doesn't belong" {
  with_tool(() => {
    join("a", "b")
    end = offsets.superblock_end
    write_file("d", bytes_of("b")[..end] + second_image()[end..])
    expect_all_refuse("a", "d", "d: {not_belonging}")
  })
}

test "the wrong second is named even if the first wasn't unmounted cleanly" {
  with_tool(() => {
    join("a", "b")
    scenarios.main_host().edit_disk(disk => disk.files["a"][offsets.superblock(:state)] = 0)
    write_file("d", second_image())
    expect_all_refuse("a", "d", "d: {not_belonging}")
  })
}

test "the wrong devices are refused in one image too, even as a volume to merge" {
  with_tool(() => {
    join("a", "b")
    write_file("crossed", bytes_of("a") + second_image())
    write_file("c", image([]))
    message = "crossed: it holds a joined volume's first device, but not the second that belongs"
    expect run_command("list crossed") == refusal(message)
    expect_all_refuse("crossed", "c", message)
    expect run_command("merge c crossed --owners owners --report report") == refusal(message)
  })
}

test "the right devices can be copied, put in one image or split elsewhere" {
  with_tool(() => {
    join("a", "b")
    whole = bytes_of("a") + bytes_of("b")
    inside_marker = offsets.device_size + offsets.superblock(:marker) + 14
    at = each(100, 15_000, offsets.device_size, inside_marker, 100_000, whole.size)
    write_file("head", whole[..at])
    write_file("tail", whole[at..])
    expect run_command("cat /scans/long head tail") == CommandResult { stdout: long_text }
  })
}

test "the right second isn't blamed if the first has changed its size" {
  with_tool(() => {
    join("a", "b")
    write_file("a", (bytes_of("a") + List.filled(100_000, u8(0)))[..each(60, 65, 150) * 1024])
    expect_all_refuse(
      "a",
      "b",
      "a: it had 65536 bytes when the merge began, and has to keep that size",
    )
  })
}
