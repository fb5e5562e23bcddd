// What `merge` and `plan` do, even if the machine fails or something else uses the devices.
import sim
import server/scenarios {
  CommandResult, check_concurrent, power_loss, read_file, read_file_bytes, run_command,
}
import ../main {
  expect_joined, expect_untouched, expected_report, first_image, merge_command, refusal,
  second_image, with_tool,
}
import ../offsets

with scenarios

test "a merge makes one volume, and running it again changes nothing" {
  with_tool(() => {
    expect run_command(merge_command) == CommandResult {
      stderr: "joined: 9 files and folders, 30 data blocks left in place, 17 bookkeeping blocks rewritten\n",
    }

    expect run_command(merge_command)
      == CommandResult { stderr: "these volumes were already joined\n" }
    expect_joined()
    expect run_command("list b")
      == refusal("b: it's the second device of a merge, and only makes sense after the first")
    expect run_command("list a").stderr.contains("is it part of a joined one?")
  })
}

test "plan prints the changes for the chosen policy, and writes nothing" {
  with_tool(() => {
    expect run_command("plan a b --owners owners").stdout == expected_report
    expect run_command("plan a b --owners owners --keep-name {each("second", "newer")}").stdout
      .ends_with("renamed\tfirst\t/docs/loan.pdf\t/docs/loan.from-first.pdf\n")
    expect_untouched()
  })
}

test "whatever fails, running the merge again finishes it" {
  with_tool(() => {
    var exit_code = 0
    simulate(() => { exit_code = run_command(merge_command).exit_code })
    if exit_code == 1 {
      expect read_file_bytes("a") == first_image() and read_file_bytes("b") == second_image()
    }

    expect run_command(merge_command).exit_code == 0
    power_loss()
    expect_joined()
  })
}

table Concurrent | arguments: Str {
  merge          | merge_command
  swapped        | "merge b a --owners owners --report report"
  list           | "list a b"
}

test "two commands at once act as if one ran after the other" (other: Concurrent) {
  with_tool(() => check_concurrent(merge_command, other.arguments, busy: ["busy"]))
}

const pointer_block_at = offsets.block(24)  // This is that of the long file on either volume.

// Merges while a program that ignores locks changes one byte, before this file operation of the
// merge. Also returns whether the merge got that far.
fn merge_with_change(operation: Size, device: Str, at: Size) -> (CommandResult, Bool) {
  (merged, change) = sim.pause_at_file_operation(
    operation,
    1m,
    () => run_command(merge_command),
    _ => scenarios.main_host().edit_disk(disk => disk.files[device][at] ^= 1),
  )

  (merged, change is not none)
}

test "a device that changes after it's been read is named" {
  with_tool(() => {
    (merged, _) = merge_with_change(21, "a", pointer_block_at)
    expect merged == refusal("a: it changed while it was being read (is it mounted?)")
  })
}

test "whenever either device changes, a merge succeeds or names it and writes nothing" {
  with_tool(() => {
    operation = each(1..=100)
    (device, other) = each(("a", "b"), ("b", "a"))
    unused_inode = 25
    at = each(offsets.block_bitmap, offsets.inode(unused_inode, :links), pointer_block_at)
    untouched = read_file_bytes(other)
    var changed = read_file_bytes(device) else panic("with_tool wrote it")
    changed[at] ^= 1

    (merged, was_changed) = merge_with_change(operation, device, at)
    if operation == 100 { expect not was_changed }  // So no operation is left out.
    if merged.exit_code != 0 {
      expect was_changed and merged.exit_code == 1
      expect merged.stderr.starts_with("volmerge: {device}: ")
      expect read_file_bytes(device) == changed and read_file_bytes(other) == untouched
      expect read_file("report") is none
    }
  })
}
