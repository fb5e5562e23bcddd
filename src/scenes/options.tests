// Which command takes which option.
import server/scenarios { run_command, write_file }
import ../main { expect_untouched, with_tool }

with scenarios

test "an option that's missing, wrong or for another command is named" {
  with_tool(() => {
    (command, named) = each(
      ("merge a b --owners owners --report report --keep-name older", "--keep-name"),
      ("merge a b --report report", "--owners"),
      ("plan a b --owners owners --report report", "--report"),
    )
    done = run_command(command)
    expect done.exit_code == 2 and done.stdout == "" and done.stderr.contains(named)
    expect_untouched()
  })
}

test "only merge and plan take --accept-access-changes, and it stands in for no other option" {
  with_tool(() => {
    for device in ["a.img", "b.img"] { write_file(device, "no\n") }
    (command, exit_code, named) = each(
      ("merge a.img b.img --owners owners --report report", 1, "a.img"),
      ("plan a.img b.img --owners owners", 1, "a.img"),
      ("merge a.img b.img --owners owners", 2, "--report"),
      ("list a.img", 2, "--accept-access-changes"),
    )
    done = run_command("{command} --accept-access-changes")
    expect done.exit_code == exit_code and done.stdout == "" and done.stderr.contains(named)
  })
}

test "only merge and plan take --drop-duplicates" {
  with_tool(() => {
    for device in ["a.img", "b.img"] { write_file(device, "no\n") }
    (command, exit_code, named) = each(
      ("merge a.img b.img --owners owners --report changes.tsv --drop-duplicates", 1, "a.img"),
      (
        "plan a.img b.img --drop-duplicates --owners owners --keep-name newer --accept-access-changes",
        1,
        "a.img",
      ),
      ("list a.img --drop-duplicates", 2, "--drop-duplicates"),
      ("cat /forms/a.pdf a.img b.img --drop-duplicates", 2, "--drop-duplicates"),
    )
    done = run_command(command)
    expect done.exit_code == exit_code and done.stdout == "" and done.stderr.contains(named)
  })
}
