// Compares the access and attributes of two folders that become one, or of a file and its
// duplicate. The first's apply to both afterward.
import ./changes { Reason }
import ./ext/attributes { AccessList, Other }
import ./ext/inode { Inode, Owner }
import ./ext/volume { Volume }
import ./owners { Table }

// All that's compared of one folder or file, with the joined volume's owner numbers.
pub data Profile {
  owner: Owner,
  permissions: u16,
  lock_flags: u32,
  lists: List<AccessList>,
  others: List<Other>,
  has_right_hashes: Bool,  // If it hasn't, there's no knowing who was meant to have access.
}

pub fn profile(source: Volume, inode: Inode) -> Profile {
  Profile {
    owner: inode.owner(),
    permissions: inode.permissions(),
    lock_flags: inode.lock_flags(),
    lists: source.access_lists(inode).map(list => list.in_order()),
    others: source.other_attributes(inode),
    has_right_hashes: source.has_right_hashes(inode),
  }
}

pub fn Profile.translated(self, table: Table) -> Profile {
  Profile {
    ..self,
    owner: table.translate_owner(@owner),
    lists: @lists.map(list => list.translated(id => table.translate(id))),
  }
}

// Returns what to list the second's folder as.
pub fn compare(ours: Profile, theirs: Profile) -> Reason {
  // Unless it's flagged, nobody gains or loses any access.
  claim result == :merged_access_differs
    or (ours.has_right_hashes
      and theirs.has_right_hashes
      and ours.owner == theirs.owner
      and ours.permissions == theirs.permissions
      and ours.lock_flags == theirs.lock_flags
      and ours.has_controls_of(theirs)
      and theirs.has_controls_of(ours))

  // A folder that's listed as plain `merged` has lost no extended attribute.
  claim if result == :merged {
    (every list in theirs.lists { ours.lists.has(list) })
      and every other in theirs.others { ours.others.has(other) }
  }

  claim if result == :merged_attributes_dropped {
    any other in theirs.others { not ours.others.has(other) }
  }

  if not ours.has_same_access(theirs) { return :merged_access_differs }
  if ours.has_attributes_of(theirs) { :merged } else { :merged_attributes_dropped }
}

// Whether the first's file can take the place of the second's, with the same access and no
// attribute lost. Their bytes aren't looked at here.
pub fn Profile.can_stand_in_for(self, theirs: Profile) -> Bool {
  // It's the same test that a plain `merged` folder has passed.
  claim result == (compare(self, theirs) == :merged)

  @has_same_access(theirs) and @has_attributes_of(theirs)
}

fn Profile.has_attributes_of(self, theirs: Profile) -> Bool {
  theirs.others.all(other => @others.has(other))
}

spec fn Profile.has_controls_of(self, other: Profile) -> Bool {
  (every list in other.lists { @lists.has(list) })
    and every label in other.others { not label.is_security() or @others.has(label) }
}

// Attributes may be stored in any order.
fn Profile.has_same_access(self, other: Profile) -> Bool {
  @has_right_hashes
    and other.has_right_hashes
    and @owner == other.owner
    and @permissions == other.permissions
    and @lock_flags == other.lock_flags
    and @lists.sorted_by(list => list.is_default) == other.lists.sorted_by(list => list.is_default)
    and @labels() == other.labels()
}

fn Profile.labels(self) -> List<Other> {
  @others.filter(other => other.is_security()).sorted_by(label => label.name[..])
}
