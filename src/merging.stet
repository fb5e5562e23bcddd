// The steps of a merge, from two devices to a transaction that's ready to be written.
import ./audit
import ./changes { Change }
import ./clashes { Side }
import ./commit { SafePatch, Transaction }
import ./devices { Devices, Unusable }
import ./duplicates
import ./ext/fault { Fault }
import ./ext/superblock
import ./ext/volume { Volume }
import ./joining { Job, Policy }
import ./links
import ./marker { Raw }
import ./merge_journal
import ./opening { read_side }
import ./owners { Table }
import ./pairing
import ./patch { Patch }
import ./planning
import ./sides { raw_superblock, unusable }
import ./space { joined_blocks }

// How far an earlier run got with these devices.
pub type Progress = not_started | interrupted(marked_superblock: Raw, Patch) | finished

pub data Prepared { transaction: Transaction, changes: List<Change>, summary: Text, warning: Text? }

// Fails if the devices don't belong together.
pub fn progress(pair: Devices) -> Progress {
  // A first device that's marked may be half overwritten, so it's never planned for afresh.
  claim if succeeds {
    any raw_superblock(_, side) returned raw {
      side == :first and (marker.read(raw) is not none) == (result is :interrupted(..))
    }
  }

  // An interrupted merge goes on with the journal that the first's marker leads to.
  claim if succeeds and result is :interrupted(raw, found) {
    marker.read(raw) is some(note) and any merge_journal.load(_, location) returned some(loaded) {
      location == note.journal and identical(loaded, found)
    }
  }

  first = raw_superblock(pair, :first)
  ours = marker.read(first) else {
    return if pairing.are_joined(pair, first) { :finished } else { :not_started }
  }

  pairing.check_markers(pair, ours)
  found = merge_journal.load(pair, ours.journal) else fail unusable(
    :first,
    "the journal of its unfinished merge is damaged, or the device's size has changed",
  )

  pairing.check_first_size(pair, found.superblock)
  :interrupted(first, found)
}

// A right plan fails its audit too, if a program that ignores locks has written to a device.
fn check_unchanged(pair: Devices, side: Side, before: Volume) {
  is_same = (read_side(pair, side) == before) catch Unusable(_) { false }
  if not is_same {
    fail unusable(side, "it changed while it was being read (is it mounted?)")
  }
}

spec fn was_read(job: Job) -> Bool {
  (any read_side(_, side) returned found { side == :first and identical(found, job.first) })
    and any read_side(_, side) returned found { side == :second and identical(found, job.second) }
}

// Does all that can go wrong with a merge, short of writing it. The merge mustn't have started.
pub fn prepare(
  pair: Devices,
  table: Table,
  policy: Policy,
  drops_duplicates: Bool = false,
) -> Prepared {
  // The owners that are checked are the second volume's.
  claim if succeeds {
    any read_side(_, side) returned found {
      side == :second and Table.check(source: found) returned _
    }
  }

  claim if succeeds {
    every side: Side {
      any read_side(_, asked) returned found { asked == side and found.has_nothing_to_replay() }
    }
  }

  // The planner is given the joined tree, and none of that tree's changes is dropped from the list.
  claim if succeeds {
    any joining.join(job) returned joined {
      was_read(job)
        and joined.changes.is_prefix_of(result.changes)
        and any planning.plan(_, given, _) returned _ {
          identical(given.tree, joined.tree) and identical(given.numbers, joined.numbers)
        }
    }
  }

  // No file is dropped unless that was asked for, and it was found to be a duplicate.
  claim before joining.join(job) {
    if drops_duplicates {
      any duplicates.find(ours, theirs, given, _) returned found {
        identical(ours, job.first)
          and identical(theirs, job.second)
          and identical(given, table)
          and identical(found, job.duplicates)
      }
    } else {
      job.duplicates.pairs.is_empty() and job.duplicates.lost_names.is_empty()
    }
  }

  // The very patch and list that are returned passed the audit.
  claim if succeeds {
    any audit.check(job, listed, audited, _) returned :sound(_) {
      was_read(job)
        and identical(audited, result.transaction.safe.patch)
        and listed == result.changes
    }
  }

  // The second's marker will go in its own superblock.
  claim if succeeds { result.transaction.safe.second_start == pair.first_size() }

  // Every data block of both volumes is protected.
  claim if succeeds {
    any read_side(_, side) returned found {
      side == :first and result.transaction.safe.protects_all(found, 0)
    }
  }

  claim if succeeds {
    any read_side(_, side) returned found {
      side == :second and result.transaction.safe.protects_all(found, pair.first_size())
    }
  }

  // The merge's journal is in blocks that are free in both old volumes, and in the joined one.
  claim if succeeds {
    any audit.check(job, _, _, _) returned :sound(after) {
      was_read(job) and every block in result.transaction.journal.blocks {
        not job.first.used_blocks.has(block)
          and not job.second.used_blocks.has(
            block - pair.first_size() / job.second.geometry().block_size
          )
          and not after.used_blocks.has(block)
      }
    }
  }

  first = read_side(pair, :first)
  second = read_side(pair, :second)
  table.check(second)

  var job = Job { first, second, owners: table, policy }
  offset = planning.offset_of_second(job, pair)
  prove offset == pair.first_size() / job.second.geometry().block_size
  if drops_duplicates { job.duplicates = duplicates.find(first, second, table, pair) }
  var joined = joining.join(job)
  joined.changes.append(links.redirected(job, joined, pair))
  planned = planning.plan(job, joined, pair)
  after = match audit.check(job, joined.changes, planned, pair) {
    :sound(found) => found
    :unsound(message) => {
      for side in Side.all { check_unchanged(pair, side, job.volume(side)) }
      panic("the plan failed its audit, so nothing was written: {message}")
    }
  }

  warning = inode_warning(first.free_inodes() + second.free_inodes(), after.free_inodes())

  // This comes before the merge's journal, so that the old volumes are freed before that's encoded.
  safe = protect(planned, first, second, offset)
  var busy = joined_blocks(first.used_blocks, second.used_blocks, offset)
  busy.add_all(after.used_blocks)
  placed = merge_journal.place(
    safe.patch,
    busy,
    after.geometry().first_block(),
    after.geometry().block_count,
  )
  summary = "{after.files.size.with_noun("file or folder", "files and folders")}, "
    + "{after.data_blocks.count().with_noun("data block", "data blocks")} left in place, "
    + "{(safe.patch.blocks.size + 2).with_commas()} bookkeeping blocks rewritten"

  transaction = Transaction(safe, placed)
    else panic("the journal would be in a block that's needed, so nothing was written")
  Prepared { transaction, changes: take joined.changes, summary, warning }
}

fn inode_warning(free_before: Int, free_after: Int) -> Text? {
  if 4 * free_after >= 3 * free_before { return none }
  "warning: the merge leaves {free_after.with_noun("free inode", "free inodes")}, "
    + "where the two volumes had {free_before.with_commas()}"
}

expect inode_warning(4000, 3000) is none and inode_warning(0, 0) is none

expect inode_warning(4001, 3000)
  == "warning: the merge leaves 3,000 free inodes, where the two volumes had 4,001"

fn protect(
  take planned: Patch,
  first: Volume,
  second: Volume,
  offset: superblock.Block,
) -> SafePatch {
  proved require first.geometry().block_size == planned.block_size
  proved require second.geometry().block_size == planned.block_size
  claim identical(result.patch, planned) and result.second_start == offset * planned.block_size
  claim result.protects_all(first, 0) and result.protects_all(second, offset * planned.block_size)

  block_size = planned.block_size
  prove every byte: Int {
    if byte >= offset * block_size {
      (byte - offset * block_size) / block_size + offset == byte / block_size
    }
  }

  SafePatch(
    planned,
    offset * block_size,
    joined_blocks(first.data_blocks, second.data_blocks, offset),
  ) else panic("the plan would write over a data block, so nothing was written")
}

// Checks the patch of an interrupted merge. The old volumes may be half overwritten by now, so the
// data blocks are found by reading the volume that the patch makes.
pub fn resume(pair: Devices, take loaded: Patch) -> SafePatch {
  claim if succeeds {
    identical(result.patch, loaded)
      and any volume.read returned after { result.protects_all(after, 0) }
  }

  after = volume.read(pair.preview(loaded)) catch Fault(fault) {
    fail unusable(:first, "its unfinished merge wouldn't make a sound volume: {fault}")
  }

  if after.geometry().block_size == loaded.block_size
      and SafePatch(loaded, pair.start_of(1), after.data_blocks) is some(safe) {
    return safe
  }

  fail unusable(:first, "its unfinished merge would write over a file or a superblock")
}
