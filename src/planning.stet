// Works out every block that a merge has to write. It reads the devices, and changes nothing.
//
// This file tries layouts until one fits. The steps of each try are in planning/.
part planning/planner, planning/files, planning/maps, planning/volume_journal, planning/groups

import bitset { BitSet }
import ./devices { Devices }
import ./ext/attributes
import ./ext/block_map { BlockMap, Run }
import ./ext/checksum { Sum }
import ./ext/extents
import ./ext/folder
import ./ext/group { Group, Usage }
import ./ext/inode { Inode, Kind, max_links, uncounted_links }
import ./ext/superblock {
  Block, BlockSize, Feature, Geometry, InodeNumber, first_ordinary_inode, journal_inode,
}
import ./ext/volume { File, Volume }
import ./ext/volume_journal
import ./joined_superblock { Free }
import ./joining { Job, Joined }
import ./layout { Fit, Layout, Misfit }
import ./marker
import ./merge_journal { TooFewFreeBlocks }
import ./patch { Patch, Tail, tail_size, without_trailing_zeros }
import ./seams { Seam }
import ./space { Space, joined_blocks }

// Returns the address that the second volume's block 0 gets.
pub fn offset_of_second(job: Job, devices: Devices) -> Block {
  claim if succeeds {
    job.second.geometry().block_size == job.first.geometry().block_size
      and result * job.first.geometry().block_size == devices.first_size()
  }

  block_size = job.first.geometry().block_size
  if job.second.geometry().block_size != block_size {
    fail Misfit.block_sizes_differ(block_size, job.second.geometry().block_size)
  }

  if devices.start_of(1) % block_size != 0 { fail Misfit.partial_block }
  offset = devices.start_of(1) / block_size
  _ = Block.of(offset + job.second.geometry().block_count) else fail Misfit.too_many_blocks
  offset
}

// If the best layout would leave no room for the folders or the merge's journal, it gives up the
// room for the descriptors to grow, and then leaves fewer inodes.
pub fn plan(job: Job, joined: Joined, devices: Devices) -> Patch {
  claim if succeeds { result.block_size == job.first.geometry().block_size }

  offset = offset_of_second(job, devices)
  var shortages = List<TooFewFreeBlocks>()
  for geometry in layout.shapes(
    job.first.geometry(),
    job.second.geometry(),
    offset,
    last_inode(job, joined),
  ) {
    header_room = layout.room_to_grow(geometry, job.first.superblock.header_blocks())
    for fit in [Fit.roomy(header_room), :tight] {
      return plan_shape(job, joined, devices, offset, geometry, fit) catch failure {
        match failure {
          TooFewFreeBlocks(shortage) => shortages.push(shortage)
          Misfit(:no_room) => {}
          else => fail failure
        }

        continue
      }
    }
  }

  least = shortages.min_by(shortage => shortage.needed - shortage.found) else fail Misfit.no_room
  fail least
}

fn last_inode(job: Job, joined: Joined) -> InodeNumber {
  var last: InodeNumber = first_ordinary_inode - 1
  for number, _ in job.first.files { last = max(last, number) }
  for _, number in joined.numbers { last = max(last, number) }
  last
}

fn plan_shape(
  job: Job,
  joined: Joined,
  devices: Devices,
  offset: Block,
  geometry: Geometry,
  fit: Fit,
) -> Patch {
  claim if succeeds { result.block_size == job.first.geometry().block_size }

  var planner = Planner {
    job,
    joined,
    offset,
    block_size: job.first.geometry().block_size,
    descriptors_end: geometry.first_block() + 1 + geometry.descriptor_blocks(),
    seed: joined_superblock.seed(job.first.superblock, job.second.superblock),
    off_limits: joined_blocks(job.first.data_blocks, job.second.data_blocks, offset),
  }

  planner.keep_first()
  planner.carry_second()
  planner.keep_marker()
  planner.keep_volume_journal()
  used_before = joined_blocks(job.first.used_blocks, job.second.used_blocks, offset)
  var space = Space(geometry.first_block(), geometry.block_count, planner.off_limits, used_before)
  found = layout.lay_out(geometry, planner.old_groups(), fit, edit space)
  planner.write_folders(edit space)
  planner.move_volume_journal(edit space)
  planner.erase_old_volumes(space.taken)
  planner.write_tables(found, devices)
  var used_after = copy space.taken
  used_after.remove_all(planner.freed_afterward)
  primary = planner.write_groups(found, used_after)
  planned = Patch {
    block_size: planner.block_size,
    superblock: primary,
    blocks: take planner.blocks,
    tails: take planner.tails,
  }

  merge_journal.check_room(planned, space.spare_count())
  planned
}
