// What --drop-duplicates does.
import sim
import server/scenarios { power_loss, read_file, run_command, write_file }
import ../main { bytes_of, merge_command, refusal, with_tool }
import ../samples { Item, Shape, file, image, long_text }

with scenarios

const dropping = "{merge_command} --drop-duplicates"

// The second's files are newer. Its /forms/b.pdf differs in the last byte.
fn write_forms(second: Shape = Shape {}) {
  a = file("/forms/a.pdf", long_text)
  write_file("a", image([a, file("/forms/b.pdf", "form 1")]))
  newer = [a, file("/forms/b.pdf", "form 2")].map(item => Item { ..item, modified: 1 })
  write_file("b", image(newer, Shape { ..second, id: 2 }))
}

const forms_report = "merged\tsecond\t/\t/\n"
  + "merged\tsecond\t/forms\t/forms\n"
  + "duplicate\tsecond\t/forms/a.pdf\t/forms/a.pdf\n"
  + "renamed\tsecond\t/forms/b.pdf\t/forms/b.from-second.pdf\n"

fn expect_one_copy() {
  expect read_file("report") == forms_report
  expect run_command("list a b").stdout.lines().size == 4
  expect run_command("cat /forms/a.pdf a b").stdout == long_text
  expect run_command("cat /forms/b.pdf a b").stdout == "form 1"
  expect run_command("cat /forms/b.from-second.pdf a b").stdout == "form 2"
}

test "--drop-duplicates keeps one copy, and the summary counts only that" {
  with_tool(() => {
    write_forms()
    expect run_command("plan a b --owners owners").stderr.contains(" 6 files and folders, 30 data ")
    expect run_command("plan a b --owners owners --drop-duplicates").stdout == forms_report
    expect run_command(dropping).stderr.starts_with("joined: 5 files and folders, 16 data blocks ")
    expect_one_copy()
  })
}

test "a duplicate's owner still has to be in the table" {
  with_tool(() => {
    for device in ["a", "b"] {
      write_file(device, image([Item { ..file("/a", ""), user: 9 }]))
    }

    expect run_command(dropping) == refusal("owners: the table has no line for user 9")
  })
}

test "whatever fails while duplicates are dropped, running the merge again finishes it" {
  with_tool(() => {
    is_ext4 = each(false, true)
    write_forms(if is_ext4 { Shape {}.as_ext4() } else { Shape {} })
    before = (bytes_of("a"), bytes_of("b"))

    // This fault stops in the middle of the superblock's sector, which a merge assumes that no
    // device does. With checksums, every command then refuses the volume as damaged.
    left_out: List<sim.FaultKind> = if is_ext4 { [:cut_short] } else { [] }
    var exit_code = 0
    simulate(except: left_out, () => { exit_code = run_command(dropping).exit_code })
    if exit_code == 1 { expect (bytes_of("a"), bytes_of("b")) == before }

    expect run_command(dropping).exit_code == 0
    power_loss()
    expect_one_copy()
  })
}
