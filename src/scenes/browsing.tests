// What `list` and `cat` show.
import server/scenarios { CommandResult, run_command, write_file }
import ../main { first_image, merge_command, refusal, with_tool }
import ../samples { Item, Shape, file, image, long_text }

with scenarios

test "list shows each path" {
  with_tool(() => {
    expect run_command("list a").stdout.lines() == [
      "folder\t0755\t0:0\t1024\t/docs",
      "file\t0755\t7:8\t10\t/docs/loan.pdf",
      "file\t0755\t0:0\t13890\t/docs/long",
      "symlink\t0755\t0:0\t9\t/latest",
      "file\t0755\t0:0\t0\t/tab\\x09here",
    ]
  })
}

test "cat prints a file, even across two devices" {
  with_tool(() => {
    write_file("head", first_image()[..15_000])
    write_file("tail", first_image()[15_000..])
    expect run_command("cat /docs/long head tail") == CommandResult { stdout: long_text }
    expect run_command("cat /latest a") == CommandResult { stdout: "docs/long" }
    expect run_command("cat /docs a") == refusal("/docs: it's a folder")
    expect run_command("cat /docs/long/x a") == refusal("/docs/long/x: no such file")
  })
}

test "space that's only reserved reads as zeros, before and after a merge" {
  with_tool(() => {
    device = each("a", "b")
    unwritten: List<Int> = each([0], [13], [1, 2, 7])
    write_file(device, image([Item { ..file("/r", long_text), unwritten }], Shape {
      has_extents: true,
    }))

    var expected = copy long_text.bytes
    for block in unwritten {
      expected[block * 1024..min((block + 1) * 1024, expected.size)].fill(0)
    }

    expect run_command("cat /r {device}").stdout.bytes == expected
    expect run_command(merge_command).stderr.contains(" 29 data blocks ")
    expect run_command("cat /r a b").stdout.bytes == expected
  })
}
