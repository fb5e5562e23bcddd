// Combines the entries of two folders, and settles the names that both have.
import ./ext/folder { Name, max_name_size }
import ./ext/superblock { InodeNumber }

pub type Side = first | second

pub type Entries = Map<Name, InodeNumber>

// The new names are by the old ones, and are only for the entries that had to give way.
pub data Combined {
  entries: Entries,
  new_in_first: Map<Name, Name> = Map(),
  new_in_second: Map<Name, Name> = Map(),
}

// Two entries clash unless they lead to the same inode, as merged folders do. `keeper` says whose
// entry then keeps the name.
pub fn combine(first: Entries, second: Entries, keeper: fn(Name) -> Side) -> Combined {
  // Every entry of both folders is kept, under its old name or the new one that's given for it.
  claim every name, number in first { is_kept(result.entries, result.new_in_first, name, number) }
  claim every name, number in second { is_kept(result.entries, result.new_in_second, name, number) }

  // Only a clash makes an entry change its name.
  claim every name, _ in result.new_in_first { is_clash(first, second, name) }
  claim every name, _ in result.new_in_second { is_clash(first, second, name) }

  var combined = Combined { entries: first }, last_number = 1
  for name, incoming in second {
    invariant every own, number in first {
      is_kept(combined.entries, combined.new_in_first, own, number)
    }

    invariant every own, number in second {
      _rest.has(own) or is_kept(combined.entries, combined.new_in_second, own, number)
    }

    invariant every own, new_name in combined.new_in_first {
      is_clash(first, second, own) and not _rest.has(own) and not second.has(new_name)
    }

    invariant every own, new_name in combined.new_in_second {
      is_clash(first, second, own) and not _rest.has(own) and not second.has(new_name)
    }

    present = first.get(name) else incoming
    if present == incoming {
      combined.entries[name] = incoming
    } else if keeper(name) == :first {
      new_name = unused_name(name, :second, combined.entries, second, edit last_number)
      combined.entries[new_name] = incoming
      combined.new_in_second[name] = new_name
    } else {
      new_name = unused_name(name, :first, combined.entries, second, edit last_number)
      combined.entries[new_name] = present
      combined.entries[name] = incoming
      combined.new_in_first[name] = new_name
    }
  }

  combined
}

spec fn is_kept(
  entries: Entries,
  new_names: Map<Name, Name>,
  name: Name,
  number: InodeNumber,
) -> Bool {
  if new_names.has(name) {
    entries.get(new_names[name]) == number
  } else {
    entries.get(name) == number
  }
}

spec fn is_clash(first: Entries, second: Entries, name: Name) -> Bool {
  first.has(name) and second.has(name) and first[name] != second[name]
}

// Turns loan.pdf into loan.from-second.pdf, or if that's taken, loan.from-second-2.pdf. The numbers
// run on through a folder, so that many long names which are cut to one stem don't each start at 2.
fn unused_name(
  name: [u8],
  side: Side,
  taken: Entries,
  coming: Entries,
  edit last_number: Int,
) -> Name {
  claim not taken.has(result) and not coming.has(result)
  claim result.size <= max_name_size

  var candidate = marked(name, ".from-{side.name}")
  while taken.has(candidate) or coming.has(candidate) {
    last_number += 1
    candidate = marked(name, ".from-{side.name}-{last_number}")
  }

  candidate
}

// Puts the mark before the name's extension, and shortens the rest if there's no room.
fn marked(name: [u8], mark: [u8]) -> Name {
  require mark.size < max_name_size
  claim result.size <= max_name_size

  room = max_name_size - mark.size
  extension_at = if name.find_last('.') is some(dot) and dot > 0 and name.size - dot < room {
    dot
  } else {
    name.size
  }

  stem = name[..extension_at]
  extension = name[extension_at..]
  if name.size <= room { return concat([stem, mark, extension]) }
  concat([stem[..room - extension.size].trim_partial_char(), mark, extension])
}
