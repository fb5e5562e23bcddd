// Checks a planned merge before anything is written. It reads the volume that the plan would make,
// as strictly as any other, and looks for each old file at the path that the list of changes gives.
// So a slip in the planner stops the merge and harms no volume.
import ./changes { Change }
import ./clashes { Side }
import ./devices { Devices }
import ./ext2/block_map { Run }
import ./ext2/fault { Fault }
import ./ext2/superblock { Block, InodeNumber, root }
import ./ext2/volume { File, Volume }
import ./joining { Job }
import ./patch { Patch }
import ./paths

// The joined volume, or what's wrong with it.
pub type Verdict = sound(Volume) | unsound(Text)

type Finding { message: Text }

pub fn check(job: Job, listed: [Change], patch: Patch, devices: Devices) -> Verdict {
  after = volume.read(devices.preview(patch)) catch Fault(fault) { return :unsound("{fault}") }
  compare(job, listed, devices.start_of(1) / patch.block_size, after) catch finding {
    return :unsound(finding.message)
  }

  :sound(after)
}

fn compare(job: Job, listed: [Change], offset: Block, after: Volume) {
  // The old inode that each new one stands for. Only a merged folder may stand for two.
  var origins = Map<InodeNumber, (Side, InodeNumber)>()
  origins[root] = (:first, root)
  for side in Side.all {
    before = job.volume(side)
    moves = changes.moves(listed, side)
    paths.walk(before.tree, root, "", (path, old_number) => {
      new_path = if moves.get(path) is some(moved) { moved[..] } else { path }
      number = paths.find(after.tree, new_path) else fail finding(path, "would be lost")
      was = before.files[old_number]
      now = after.files[number]
      origin = origins.get_or_insert(number, (side, old_number))
      if origin != (side, old_number) {
        is_merged = was.kind == :folder and now.kind == :folder and moves.has(path)
        if not is_merged { fail finding(path, "would be another file") }
      } else if not has_same_contents(was, now, if side == :first { 0 } else { offset }) {
        fail finding(path, "would have other contents")
      } else if not has_same_details(job, side, was, after, now) {
        fail finding(path, "would have the wrong owner, permissions or time")
      } else if before.other_attributes(was.inode) != after.other_attributes(now.inode) {
        fail finding(path, "would have other extended attributes")
      }
    })
  }

  if origins.size != after.files.size { fail Finding { message: "there would be an extra file" } }
}

fn finding(path: [u8], what: Str) -> Finding { Finding { message: "{paths.escaped(path)} {what}" } }

fn has_same_contents(was: File, now: File, offset: Block) -> Bool {
  if was.kind != now.kind { return false }
  if was.kind == :folder { return true }
  if was.inode.size() != now.inode.size() { return false }
  if not was.inode.has_block_map() { return was.inode.slot_bytes() == now.inode.slot_bytes() }
  was.map.runs
      == now.map.runs.filter_map(run => Run { ..run, start: try Block.of(run.start - offset) })
    and was.map.runs.size == now.map.runs.size
}

fn has_same_details(job: Job, side: Side, was: File, after: Volume, now: File) -> Bool {
  var owner = was.inode.owner(), lists = job.volume(side).access_lists(was.inode)
  if side == :second {
    owner = job.owners.translate_owner(owner)
    lists = lists.map(list => list.translated(id => job.owners.translate(id)))
  }

  now.inode.owner() == owner
    and after.access_lists(now.inode) == lists
    and now.inode.permissions() == was.inode.permissions()
    and now.inode.modified() == was.inode.modified()
}
