// Shows what's on a volume, so that a joined one can be looked at without mounting it.
import ./devices { View }
import ./ext/inode { Owner }
import ./ext/superblock { root }
import ./ext/volume { File, Volume }
import ./paths

const piece_size = 1 << 20

// Returns a line for each path, sorted, with the file's kind, permissions, owner and size.
pub fn listing(source: Volume) -> List<Text> {
  var found = List<(Text, Int)>()
  paths.walk(source.tree, root, "", (path, number) => found.push((paths.escaped(path), number)))
  found.sort_by(((path, _)) => path[..])
  found.map(((path, number)) => {
    File { inode, kind, .. } = source.files[number]
    Owner { user, group } = inode.owner()
    "{kind.name}\t{inode.permissions().to_radix(8, 4)}\t{user}:{group}\t{inode.size()}\t{path}"
  })
}

// Passes on a file's bytes, or a symbolic link's target, a piece at a time.
pub fn read_contents<E>(view: View, source: Volume, file: File, add: fn([u8]) fails E) {
  require file.kind is :file | :symlink

  // All that it takes from the devices is in blocks that the file has written.
  claim before View.read(_, at, count) {
    any run in file.map.runs {
      run.is_written
        and run.start * source.geometry().block_size <= at
        and at + count <= (run.start + run.count) * source.geometry().block_size
    }
  } except [add]

  size = Int(file.inode.size())
  if not file.inode.has_block_map() {
    add(file.inode.slot_bytes()[..size])
    return
  }

  block_size = source.geometry().block_size
  var done = 0
  for run in file.map.runs {
    if not run.is_written { continue }
    start = min(run.position * block_size, size)
    add_zeros(start - done, add)
    done = min(start + run.count * block_size, size)
    for at in start..done by piece_size {
      add(view.read(run.start * block_size + at - start, min(piece_size, done - at)))
    }
  }

  add_zeros(size - done, add)
}

fn add_zeros<E>(count: Size, add: fn([u8]) fails E) {
  zeros = List.filled(min(count, piece_size), u8(0))
  for at in 0..count by piece_size { add(zeros[..min(piece_size, count - at)]) }
}
