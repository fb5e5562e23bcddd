// Runs the real main on a simulated machine, for the tests in scenes/.
import server/scenarios { CommandResult, read_file, read_file_bytes, run_command, write_file }
import ./samples { Item, Shape, file, image, long_text }

pub fn first_image() -> List<u8> {
  image([
    Item { path: "/docs/loan.pdf", content: :file("first loan"), user: 7, group: 8, modified: 5 },
    file("/docs/long", long_text),
    Item { path: "/latest", content: :symlink("docs/long") },
    file("/tab\there", ""),
  ])
}

pub fn second_image() -> List<u8> {
  image(
    [
      Item {
        path: "/docs/loan.pdf",
        content: :file("second loan"),
        user: 7,
        group: 8,
        modified: 6,
      },
      file("/scans/long", long_text),
    ],
    Shape { blocks: 50, id: 2 },
  )
}

pub const merge_command = "merge a b --owners owners --report report"

// Runs a test's commands on a machine that has the volumes a and b, and a table of owners.
pub fn with_tool(scene: fn()) {
  scenarios.run(main, autostart: false, () => {
    write_file("a", first_image())
    write_file("b", second_image())
    write_file("owners", "user 0 0\ngroup 0 0\nuser 7 70\ngroup 8 80\n")
    scene()
  })
}

pub fn bytes_of(name: Str) -> List<u8> { read_file_bytes(name) else panic("{name} is missing") }

pub fn refusal(message: Str) -> CommandResult {
  CommandResult { exit_code: 1, stderr: "volmerge: {message}\n" }
}

pub fn expect_untouched() {
  expect read_file_bytes("a") == first_image() and read_file_bytes("b") == second_image()
  expect read_file("report") is none
}

pub const expected_report = "merged\tsecond\t/\t/\n"
  + "merged\tsecond\t/docs\t/docs\n"
  + "renamed\tsecond\t/docs/loan.pdf\t/docs/loan.from-second.pdf\n"

pub fn expect_joined() {
  expect read_file("report") == expected_report
  expect run_command("list a b").stdout.lines() == [
    "folder\t0755\t0:0\t1024\t/docs",
    "file\t0755\t70:80\t11\t/docs/loan.from-second.pdf",
    "file\t0755\t7:8\t10\t/docs/loan.pdf",
    "file\t0755\t0:0\t13890\t/docs/long",
    "symlink\t0755\t0:0\t9\t/latest",
    "folder\t0755\t0:0\t1024\t/scans",
    "file\t0755\t0:0\t13890\t/scans/long",
    "file\t0755\t0:0\t0\t/tab\\x09here",
  ]
  expect run_command("cat /docs/loan.from-second.pdf a b").stdout == "second loan"
  expect run_command("cat /scans/long a b").stdout == long_text
}

pub fn join(first: Str, second: Str) {
  expect run_command("merge {first} {second} --owners owners --report report").exit_code == 0
}

const every_command: List<Text> = [
  "cat /x",
  "list",
  "plan --owners owners",
  "merge --owners owners --report report",
]

pub fn expect_all_refuse(first: Str, second: Str, message: Str) {
  names = [first, second, "report"]
  before = names.map(name => read_file_bytes(name))
  for command in every_command {
    expect run_command("{command} {first} {second}") == refusal(message)
  }

  expect names.map(name => read_file_bytes(name)) == before
}

pub const not_belonging = "it doesn't belong with the first device, which was joined with another"
