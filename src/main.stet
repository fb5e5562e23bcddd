// The command line.
import cli
import io
import system
import ./audit
import ./browse
import ./changes { Change }
import ./clashes { Side }
import ./commit { Transaction }
import ./devices { Access, Devices, Unusable }
import ./ext/volume
import ./joining { Policy }
import ./layout
import ./marker
import ./merge_journal
import ./merging { Prepared }
import ./opening
import ./owners
import ./patch { Patch }
import ./paths

const max_folders_named = 10

// The other commands only look.
claim never uses files except [files.read, io.open_to_write, io.File.lock, merge]

// Joins two ext2, ext3 or ext4 volumes into one, without moving what's in their files.
data Options { command: Command }

type Command =
  | merge(first: cli.File, second: cli.File, MergeOptions)  // join two volumes, in place
  // print the paths that a merge would change
  | plan(first: cli.File, second: cli.File, PlanOptions)
  | list(devices: DeviceFiles)             // list a volume, given its devices in order
  | cat(path: Text, devices: DeviceFiles)  // print one of its files

data MergeOptions {
  owners: cli.File,             // the table of the second volume's owners
  keep_name: Policy = :first,   // whose file keeps a name that both volumes use
  drop_duplicates: Bool,        // keep only the first's copy of a file that both have at one path
  report: cli.File,             // where to save the list of changed paths
  accept_access_changes: Bool,  // go on even if that changes who can open a folder
}

data PlanOptions {
  owners: cli.File,             // the table of the second volume's owners
  keep_name: Policy = :first,   // whose file keeps a name that both volumes use
  drop_duplicates: Bool,        // keep only the first's copy of a file that both have at one path
  accept_access_changes: Bool,  // plan a merge that has this option
}

type DeviceFiles = List<cli.File> where it.size > 0

fn Command.device(self, index: Size) -> cli.File {
  match self {
    :merge(first, second, _) | :plan(first, second, _) => [first, second][index]
    :list(files) | :cat(_, files) => files[index]
  }
}

Options is cli.Cli { command as "COMMAND" }
MergeOptions is cli.Cli { keep_name as "--keep-name" }
PlanOptions is cli.Cli { keep_name as "--keep-name" }

// The command can't be carried out, and no device has been changed.
type Refusal { message: Text }

// A write to a device failed.
type Unfinished { cause: io.Error }

fn open_devices(files: [cli.File], access: Access) -> Devices {
  for i, file in files {
    for earlier in files[..i] {
      if io.is_same_file(earlier.path(), file.path()) {
        fail Refusal { message: "{earlier} and {file} are the same device" }
      }
    }
  }

  devices.open(files.map(file => file.path()), access)
}

fn merge(first: cli.File, second: cli.File, options: MergeOptions) {
  // A new merge writes nothing until the owners have passed their check, and the report is saved.
  claim before Devices.write(_, _, _) {
    (owners.Table.check returned _ and io.save returned _)
      or any merging.progress returned progress { progress is not :not_started }
  }

  // Each way to write is only for the state that the devices were found in.
  claim before start_merge(_, _) { merging.progress returned :not_started }
  claim before commit.confirm(_) { merging.progress returned :finished }
  claim before resume_merge(_, raw, resumed) {
    any merging.progress returned :interrupted(marked, loaded) {
      raw == marked and identical(loaded, resumed)
    }
  }

  // It doesn't hide a failed write, and has no other way to change a file.
  claim if succeeds { commit.finish returned _ or commit.confirm returned _ }
  claim devices.open.calls.size <= 1
  claim never uses Devices.write except [start_merge, resume_merge, commit.confirm]
  claim never uses files except [files.read, devices.open, io.save, Devices.write, Devices.sync]

  for input in [first, second, options.owners] {
    if io.is_same_file(options.report.path(), input.path()) {
      fail Refusal { message: "the report would replace {input}" }
    }
  }

  pair = open_devices([first, second], :change)
  outcome = match merging.progress(pair) {
    :not_started => "joined: {start_merge(pair, options)}"
    :interrupted(marked_superblock, loaded) => {
      resume_merge(pair, marked_superblock, loaded)
      "finished an interrupted merge, with the options and the report of the run that began it"
    }
    :finished => {
      _ = opening.read_whole(pair)
      commit.confirm(pair) catch cause { fail Unfinished { cause } }
      "these volumes were already joined"
    }
  }

  io.print_error(outcome)
}

// Returns a summary.
fn start_merge(pair: Devices, options: MergeOptions) -> Text {
  claim before io.save(_, _, _) { owners.Table.check returned _ }
  claim before Devices.write(_, _, _) { owners.Table.check returned _ and io.save returned _ }

  // Nothing is written over a data block of either volume.
  claim before Devices.write(_, at, bytes) { spares_old_volume(:first, 0, at, bytes.size) }
  claim before Devices.write(_, at, bytes) {
    spares_old_volume(:second, pair.first_size(), at, bytes.size)
  }

  // No change that's waiting in either volume's journal is lost.
  claim before io.save(_, _, _) { was_replayed(:first) and was_replayed(:second) }
  claim before Devices.write(_, _, _) { was_replayed(:first) and was_replayed(:second) }

  // What it writes is what was prepared. That passed the audit, with the very list that was saved.
  claim never uses Devices.write except [Transaction.write]
  claim before Transaction.write(transaction, _) {
    is_audited_and_reported(transaction.safe.patch, options.report.path())
      and any merging.prepare returned prepared { identical(prepared.transaction, transaction) }
  }

  // Unless that's accepted, a merge that would change a folder's access writes nothing.
  claim before io.save(_, _, _) { options.accept_access_changes or keeps_access() }
  claim before Devices.write(_, _, _) { options.accept_access_changes or keeps_access() }
  claim merging.prepare.calls.size <= 1

  // Duplicates are only dropped with the flag.
  claim before merging.prepare(_, _, _, drops) { drops == options.drop_duplicates }

  prepared = prepare(pair, options.owners, options.keep_name, options.drop_duplicates)
  if not options.accept_access_changes and access_question(prepared.changes) is some(message) {
    fail Refusal { message }
  }

  // The old paths can't be worked out afterward, so the list is saved first.
  io.save(options.report.path(), changes.report(prepared.changes))
  if prepared.warning is some(warning) { io.print_error(warning) }
  prepared.transaction.write(pair) catch cause { fail Unfinished { cause } }
  prepared.summary
}

// Returns none if no folder's access would change.
fn access_question(listed: [Change]) -> Text? {
  folders = changes.access_changes(listed)
  if folders.is_empty() { return none }
  named = folders.first_items(max_folders_named).map(path => paths.shown(path)).join(", ")
  "the merge needs --accept-access-changes, since it would change who can open "
    + "{folders.size.with_noun("folder", "folders")}"
    + if folders.size > max_folders_named { ", starting with: {named}" } else { ": {named}" }
}

fn resume_merge(pair: Devices, marked_superblock: marker.Raw, take loaded: Patch) {
  proved require marker.read(marked_superblock) is not none

  // It writes the journal's patch, and over no data block of the volume that this makes.
  claim never uses Devices.write except [commit.finish]
  claim before commit.finish(_, raw, safe) {
    raw == marked_superblock and identical(safe.patch, loaded)
  }

  claim before Devices.write(_, at, bytes) {
    any volume.read returned joined { joined.is_spared(0, at, bytes.size) }
  }

  safe = merging.resume(pair, loaded)
  commit.finish(pair, marked_superblock, safe) catch cause { fail Unfinished { cause } }
}

spec fn spares_old_volume(side: Side, start: Int, at: Int, size: Int) -> Bool {
  any opening.read_side(_, asked) returned found {
    asked == side and found.is_spared(start, at, size)
  }
}

spec fn was_replayed(side: Side) -> Bool {
  any opening.read_side(_, asked) returned found { asked == side and found.has_nothing_to_replay() }
}

spec fn keeps_access() -> Bool {
  any merging.prepare returned prepared {
    every change in prepared.changes { change.reason != :merged_access_differs }
  }
}

spec fn is_audited_and_reported(planned: Patch, report_path: Path) -> Bool {
  any audit.check(_, listed, audited, _) returned :sound(_) {
    identical(audited, planned) and any changes.report(shown) returned text {
      shown == listed
        and any io.save(path, saved, _) returned _ { path == report_path and saved == text.bytes }
    }
  }
}

fn plan(first: cli.File, second: cli.File, options: PlanOptions) {
  pair = open_devices([first, second], :look)
  progress = merging.progress(pair)
  if progress is :finished { _ = opening.read_whole(pair) }
  if progress is not :not_started {
    fail Refusal { message: "a merge of these volumes has already been run" }
  }

  prepared = prepare(pair, options.owners, options.keep_name, options.drop_duplicates)
  io.with_stdout(add => add(changes.report(prepared.changes)))
  if prepared.warning is some(warning) { io.print_error(warning) }
  io.print_error("a merge would give: {prepared.summary}")
  if not options.accept_access_changes and access_question(prepared.changes) is some(message) {
    io.print_error(message)
  }
}

fn prepare(pair: Devices, table: cli.File, policy: Policy, drops_duplicates: Bool) -> Prepared {
  merging.prepare(
    pair,
    owners.parse(io.read_text(table.path())),
    policy,
    drops_duplicates,
  ) catch failure {
    match failure {
      owners.Problem(problem) => fail Refusal { message: "{table}: {problem}" }
      layout.Misfit(problem) => fail Refusal { message: "{problem}" }
      merge_journal.TooFewFreeBlocks(problem) => fail Refusal { message: "{problem}" }
      else => fail failure
    }
  }
}

fn list(files: DeviceFiles) {
  opened = open_devices(files, :look)
  lines = browse.listing(opening.read_whole(opened))
  io.with_stdout(add => {
    for line in lines { add("{line}\n") }
  })
}

fn cat(path: Str, files: DeviceFiles) {
  opened = open_devices(files, :look)
  source = opening.read_whole(opened)
  wanted = paths.unescaped(path) else fail Refusal { message: `write a backslash as \x5c` }
  number = paths.find(source.tree, wanted) else fail Refusal { message: "{path}: no such file" }
  file = source.files[number]
  if file.kind is not :file | :symlink {
    fail Refusal { message: "{path}: it's a {file.kind.name}" }
  }

  io.with_stdout(add => browse.read_contents(opened.joined(), source, file, add))
}

fn run(command: Command) {
  match command {
    :merge(first, second, options) => merge(first, second, options)
    :plan(first, second, options) => plan(first, second, options)
    :list(files) => list(files)
    :cat(path, files) => cat(path, files)
  }
}

fn report(exit_code: u8, message: Str) -> u8 {
  io.report(exit_code, "volmerge: {system.unquoted_line(message)}")
}

fn main() -> u8 {
  options = cli.read<Options>("volmerge") catch e { return cli.report(e) }
  run(options.command) catch failure {
    return match failure {
      Refusal(refusal) => report(1, refusal.message)
      Unusable(problem) => report(1, "{options.command.device(problem.device)}: {problem.reason}")
      io.Error(error) => report(1, error.unquoted())
      Unfinished(stop) =>
        report(3, "{stop.cause.unquoted()} (run the same merge again to finish it)")
    }
  }

  0
}
