// A merge that would change who can open a folder needs --accept-access-changes.
import server/scenarios { CommandResult, read_file, run_command, write_file }
import ../main { bytes_of, merge_command, refusal, with_tool }
import ../offsets
import ../samples { Item, file, image }

with scenarios

const accepting = "{merge_command} --accept-access-changes"
const asking = "the merge needs --accept-access-changes, since it would change who can open"

fn with_folders(names: [Text], permissions: u16) -> List<u8> {
  image(names.map(path => Item { path, content: :folder, permissions }))
}

// These folders are public on the first volume, and private on the second.
fn write_differing(names: [Text]) {
  write_file("a", with_folders(names, 0o755))
  write_file("b", with_folders(names, 0o700))
}

test "a merge asks before it changes who can open a folder" {
  with_tool(() => {
    write_differing(["/hr"])
    write_file("report", "older")
    before = (bytes_of("a"), bytes_of("b"))
    expect run_command(merge_command) == refusal("{asking} 1 folder: /hr")
    expect (bytes_of("a"), bytes_of("b")) == before and read_file("report") == "older"

    listed = "merged\tsecond\t/\t/\nmerged-access-differs\tsecond\t/hr\t/hr\n"
    accepted = run_command("plan a b --owners owners --accept-access-changes")
    expect accepted.exit_code == 0 and accepted.stdout == listed
    expect run_command("plan a b --owners owners")
      == CommandResult { stdout: listed, stderr: "{accepted.stderr}{asking} 1 folder: /hr\n" }

    expect run_command(accepting).exit_code == 0
    expect run_command(merge_command).exit_code == 0
    expect read_file("report") == listed
    expect run_command("list a b").stdout == "folder\t0755\t0:0\t1024\t/hr\n"
  })
}

test "the question about access counts the root, and names ten folders in the list's order" {
  with_tool(() => {
    write_differing(["/z", "/y", "/b/2", "/b/1", "/b-", "/c\t", "/d", "/e", "/f", "/a"])
    write_file("owners", "user 0 1\ngroup 0 0\n")
    expect run_command(merge_command) == refusal(
      "{asking} 12 folders, starting with: /, /a, /b, /b-, /b/1, /b/2, /c\\x09, /d, /e, /f"
    )
  })
}

test "any other refusal comes before the question about access" {
  with_tool(() => {
    full = image([file("/d/big", "x".repeat(52 * 1024))])
    for device in ["a", "b"] { write_file(device, full) }
    write_file("owners", "user 0 1\n")
    expect run_command(merge_command) == refusal("owners: the table has no line for group 0")
    write_file("owners", "user 0 1\ngroup 0 0\n")
    expect run_command(merge_command).stderr.starts_with("volmerge: the merge's journal needs")
  })
}

test "a rerun only asks about access again if it has to begin afresh" {
  with_tool(() => {
    write_differing(["/hr"])
    old_superblock = offsets.superblock_of(bytes_of("a"))
    simulate(() => { _ = run_command(accepting) })
    if offsets.superblock_of(bytes_of("a")) == old_superblock {
      expect run_command(merge_command) == refusal("{asking} 1 folder: /hr")
    } else {
      expect run_command(merge_command).exit_code == 0
    }
  })
}
