// The command line.
import cli
import io
import system
import ./browse
import ./devices { Access, Devices, View }
import ./ext2/fault { Fault }
import ./ext2/volume { Volume }
import ./paths

// Joins two ext2 volumes into one, without moving what's in their files.
data Options { command: Command }

type Command =
  | list(devices: DeviceFiles)             // list a volume, given its devices in order
  | cat(path: Text, devices: DeviceFiles)  // print one of its files

type DeviceFiles = List<cli.File> where it.size > 0

Options is cli.Cli { command as "COMMAND" }

// The command can't be carried out, and nothing has been written.
type Refusal { message: Text }

fn open_devices(files: [cli.File], access: Access) -> Devices {
  for i, file in files {
    for earlier in files[..i] {
      if io.is_same_file(earlier.path(), file.path()) {
        fail Refusal { message: "{earlier} and {file} are the same device" }
      }
    }
  }

  devices.open(files.map(file => file.path()), access)
}

fn read_volume(view: View, name: cli.File) -> Volume {
  volume.read(view) catch Fault(fault) { fail Refusal { message: "{name}: {fault}" } }
}

fn list(files: DeviceFiles) {
  opened = open_devices(files, :look)
  lines = browse.listing(read_volume(opened.joined(), files[0]))
  io.with_stdout(add => {
    for line in lines { add("{line}\n") }
  })
}

fn cat(path: Str, files: DeviceFiles) {
  opened = open_devices(files, :look)
  source = read_volume(opened.joined(), files[0])
  wanted = paths.unescaped(path) else fail Refusal { message: `write a backslash as \x5c` }
  number = paths.find(source.tree, wanted) else fail Refusal { message: "{path}: no such file" }
  file = source.files[number]
  if file.kind is not :file | :symlink {
    fail Refusal { message: "{path}: it's a {file.kind.name}" }
  }

  io.with_stdout(add => browse.read_contents(opened.joined(), source, file, add))
}

fn run(command: Command) {
  match command {
    :list(files) => list(files)
    :cat(path, files) => cat(path, files)
  }
}

fn report(exit_code: u8, message: Str) -> u8 {
  io.report(exit_code, "volmerge: {system.unquoted_line(message)}")
}

fn main() -> u8 {
  options = cli.read<Options>("volmerge") catch e { return cli.report(e) }
  run(options.command) catch failure {
    return match failure {
      Refusal(refusal) => report(1, refusal.message)
      io.Error(error) => report(1, error.unquoted())
    }
  }

  0
}
