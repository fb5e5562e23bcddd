// These tests run the real main on a simulated machine.
import server/scenarios { CommandResult, run_command, write_file }
import ./samples { Item, file, image }

const long_text: Text = List.filled_by(3000, i => "{i} ").join("")

fn first_image() -> List<u8> {
  image([
    Item { path: "/docs/loan.pdf", content: :file("first loan"), user: 7, group: 8, modified: 5 },
    file("/docs/long", long_text),
    Item { path: "/latest", content: :symlink("docs/long") },
    file("/tab\there", ""),
  ])
}

// Runs a test's commands on a machine that has the volume a.
fn with_tool(scene: fn()) {
  scenarios.run(main, autostart: false, () => {
    write_file("a", first_image())
    scene()
  })
}

fn refusal(message: Str) -> CommandResult {
  CommandResult { exit_code: 1, stderr: "volmerge: {message}\n" }
}

test "list shows each path" with scenarios {
  with_tool(() => {
    expect run_command("list a").stdout.lines() == [
      "folder\t0755\t0:0\t1024\t/docs",
      "file\t0755\t7:8\t10\t/docs/loan.pdf",
      "file\t0755\t0:0\t13890\t/docs/long",
      "symlink\t0755\t0:0\t9\t/latest",
      "file\t0755\t0:0\t0\t/tab\\x09here",
    ]
  })
}

test "cat prints a file, even across two devices" with scenarios {
  with_tool(() => {
    write_file("head", first_image()[..15_000])
    write_file("tail", first_image()[15_000..])
    expect run_command("cat /docs/long head tail") == CommandResult { stdout: long_text }
    expect run_command("cat /latest a") == CommandResult { stdout: "docs/long" }
    expect run_command("cat /docs a") == refusal("/docs: it's a folder")
    expect run_command("cat /docs/long/x a") == refusal("/docs/long/x: no such file")
  })
}

test "a device that can't be used is named" with scenarios {
  with_tool(() => {
    write_file("blank", List.filled(4096, u8(0)))
    expect run_command("list blank") == refusal("blank: it doesn't hold an ext2 volume")
    expect run_command("list missing") == refusal("missing: no such file or folder")
    expect run_command("list a ./a") == refusal("a and ./a are the same device")
  })
}
