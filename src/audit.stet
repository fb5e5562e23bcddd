// Checks a planned merge before anything is written. It reads the volume that the plan would make,
// as strictly as any other, and looks for each old file at the path that the list of changes gives.
// So a slip in the planner stops the merge and harms no volume.
import ./changes { Change }
import ./clashes { Side }
import ./devices { Devices }
import ./ext/attributes { AccessList, Id }
import ./ext/block_map { Run }
import ./ext/fault { Fault }
import ./ext/inode { Inode }
import ./ext/superblock { Block, Feature, InodeNumber, root }
import ./ext/volume { File, Volume }
import ./joining { Job }
import ./owners { Table }
import ./patch { Patch }
import ./paths { VolumePath }

// The joined volume, or what's wrong with it.
pub type Verdict = sound(Volume) | unsound(Text)

type Finding { message: Text }

pub fn check(job: Job, listed: [Change], patch: Patch, devices: Devices) -> Verdict {
  claim if succeeds and result is :sound(joined) { is_as_well_protected(job, joined) }

  after = volume.read(devices.preview(patch)) catch Fault(fault) { return :unsound("{fault}") }
  check_protection(job, after) catch finding { return :unsound(finding.message) }
  compare(job, listed, devices.start_of(1) / patch.block_size, after) catch finding {
    return :unsound(finding.message)
  }

  :sound(after)
}

spec fn is_as_well_protected(job: Job, after: Volume) -> Bool {
  (after.journal is not none or (job.first.journal is none and job.second.journal is none))
    and (after.superblock.has(:metadata_csum)
      or not (job.first.superblock.has(:metadata_csum)
        or job.second.superblock.has(:metadata_csum)))
}

fn check_protection(job: Job, after: Volume) {
  claim if succeeds { is_as_well_protected(job, after) }

  if after.journal?.header != (job.first.journal else job.second.journal)?.header {
    fail Finding { message: "the journal would be lost" }
  }

  for feature in [Feature.metadata_csum, :extent, :huge_file, :dir_nlink] {
    had = job.first.superblock.has(feature) or job.second.superblock.has(feature)
    if had and not after.superblock.has(feature) {
      fail Finding { message: "{feature.name} would be lost" }
    }
  }
}

// The old inode that each new one stands for. A merged folder stands for the first volume's.
type Origins = Map<InodeNumber, (Side, InodeNumber)>

fn compare(job: Job, listed: [Change], second_offset: Block, after: Volume) {
  var origins: Origins = Map()
  for side in Side.all {
    before = job.volume(side)
    dropped = changes.duplicates(listed, side)
    comparison = Comparison {
      job,
      side,
      before,
      after,
      offset: if side == :first { 0 } else { second_offset },
      moves: changes.moves(listed, side),
      lost_names: count_names(before, dropped),
      dropped,
    }

    visit_paths(before, (path, old_number) => comparison.check_path(path, old_number, edit origins))
    for path, _ in comparison.moves {
      if paths.find(before.tree, path) is none { fail finding(path, "is listed, but wasn't there") }
    }
  }

  if origins.size != after.files.size { fail Finding { message: "there would be an extra file" } }
}

// Returns how many of these paths lead to each inode.
fn count_names(source: Volume, names: Set<VolumePath>) -> Map<InodeNumber, Int> {
  var counts = Map<InodeNumber, Int>()
  for path in names {
    if paths.find(source.tree, path) is some(number) { counts.increment(number) }
  }

  counts
}

// One of the old volumes, the joined one, and what the list of changes says of the old one's paths.
type Comparison {
  job: read Job,
  side: Side,
  before: read Volume,
  after: read Volume,
  offset: Block,  // How far its blocks' addresses are shifted
  moves: Map<VolumePath, VolumePath>,
  dropped: Set<VolumePath>,
  lost_names: Map<InodeNumber, Int>,
}

// An old path, and the inode that it leads to before and after the merge.
type Followed { path: [u8], new_path: [u8], old_number: InodeNumber, number: InodeNumber }

fn Comparison.check_path(self, path: [u8], old_number: InodeNumber, edit origins: Origins) {
  new_path = if @moves.get(path) is some(moved) { moved[..] } else { path }
  number = paths.find(@after.tree, new_path) else fail finding(path, "would be lost")
  followed = Followed { path, new_path, old_number, number }
  if @dropped.has(path) { return @check_duplicate(followed, origins) }

  origin = origins.get_or_insert(number, (@side, old_number))
  if origin == (@side, old_number) {
    @check_file(followed)
  } else {
    @check_merged_folder(followed, origin.0)
  }
}

// The path has to lead to the first's file at the same path, and that has to be as good.
fn Comparison.check_duplicate(self, followed: Followed, origins: Origins) {
  Followed { path, new_path, old_number, number } = followed
  is_replaced = @side == :second
    and new_path == path
    and paths.find(@job.first.tree, path) is some(ours)
    and origins.get(number) == (Side.first, ours)
    and can_replace(@job, @before.files[old_number], @after, @after.files[number])
  if not is_replaced {
    fail finding(path, "would be dropped, but isn't a duplicate")
  }
}

// The new inode already stands for an old one on `other_side`. Only folders may share one.
fn Comparison.check_merged_folder(self, followed: Followed, other_side: Side) {
  Followed { path, new_path, old_number, number } = followed
  is_merged = @before.files[old_number].kind == :folder
    and @after.files[number].kind == :folder
    and other_side != @side
    and @moves.has(path)
    and new_path == path
  if not is_merged { fail finding(path, "would be another file") }
}

// The new inode is this file's or folder's own, so it has to have all that the old one had.
fn Comparison.check_file(self, followed: Followed) {
  Followed { path, old_number, number, .. } = followed
  was = @before.files[old_number]
  now = @after.files[number]
  if not has_same_contents(was, now, @offset) { fail finding(path, "would have other contents") }
  if not has_same_details(@job, @side, was.inode, @after, now.inode) {
    fail finding(path, "would have the wrong owner, permissions or time")
  }

  if @before.other_attributes(was.inode) != @after.other_attributes(now.inode) {
    fail finding(path, "would have other extended attributes")
  }

  if @before.has_right_hashes(was.inode) != @after.has_right_hashes(now.inode) {
    fail finding(path, "would have a hash that hides damage, or is wrong")
  }

  names = Int(was.inode.links()) - (@lost_names.get(old_number) else 0)
  if was.kind != :folder and now.inode.links() != names {
    fail finding(path, "would have more or fewer names")
  }
}

fn visit_paths<E>(source: Volume, visit: fn([u8], InodeNumber) fails E) {
  visit("", root)
  paths.walk(source.tree, root, "", visit)
}

fn finding(path: [u8], what: Str) -> Finding { Finding { message: "{paths.shown(path)} {what}" } }

fn has_same_contents(was: File, now: File, offset: Block) -> Bool {
  if was.kind != now.kind { return false }
  if was.kind == :folder { return true }
  if was.inode.size() != now.inode.size() { return false }
  if not was.inode.has_block_map() { return was.inode.slot_bytes() == now.inode.slot_bytes() }
  was.map.runs
      == now.map.runs.filter_map(run => Run { ..run, start: try Block.of(run.start - offset) })
    and was.map.runs.size == now.map.runs.size
}

// This looks owners up for itself. If it used the planner's translation, it would share any slip.
fn has_same_details(job: Job, side: Side, was: Inode, after: Volume, now: Inode) -> Bool {
  if not was.has_same_fixed_fields(now) { return false }
  old_lists = job.volume(side).access_lists(was)
  new_lists = after.access_lists(now)
  if side == :first { return now.owner() == was.owner() and new_lists == old_lists }

  if new_lists.size != old_lists.size { return false }
  for i, list in old_lists {
    if not is_translation(job.owners, list, new_lists[i]) { return false }
  }

  has_translated_owner(job.owners, was, now)
}

fn has_translated_owner(table: Table, was: Inode, now: Inode) -> Bool {
  table.numbers.get(Id { role: :user, number: was.owner().user }) == now.owner().user
    and table.numbers.get(Id { role: :group, number: was.owner().group }) == now.owner().group
}

// `was` is a duplicate. Its bytes aren't compared again, since that would read both files twice.
fn can_replace(job: Job, was: File, after: Volume, now: File) -> Bool {
  new_lists = after.access_lists(now.inode).map(list => list.in_order())
  new_others = after.other_attributes(now.inode)
  was.kind == :file
    and now.kind == :file
    and was.inode.size() == now.inode.size()
    and was.inode.permissions() == now.inode.permissions()
    and has_translated_owner(job.owners, was.inode, now.inode)
    and job.second.access_lists(was.inode).all(list => {
      new_lists.any(kept => is_translation(job.owners, list, kept))
    })
    and job.second.other_attributes(was.inode).all(other => new_others.has(other))
}

// POSIX keeps a list's rules in order of their tags, and then of their numbers.
fn is_translation(table: Table, was: AccessList, now: AccessList) -> Bool {
  expected = was.rules
    .map(rule => (rule.tag, rule.id.map(id => table.numbers[id]), rule.permissions))
    .sorted_by(((tag, number, _)) => (tag, number else 0))
  now.is_default == was.is_default
    and now.rules.map(rule => (rule.tag, rule.id?.number, rule.permissions)) == expected
}
