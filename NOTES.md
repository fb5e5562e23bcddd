# Notes

## Rules that must always hold
1. Every file from either volume can still be reached, and has the same bytes. A dropped duplicate's
   path leads to the first's file, which has them.
2. No data block moves, and nothing is ever written over one. That includes reserved ones, and a
   dropped duplicate's.
3. Two files with the same path are both kept, under different names. The one exception is a
   duplicate, with `--drop-duplicates`. Two files that differ in even one byte are always both kept.
4. If an owner is missing from the table, nothing is written.
5. The list of changed paths leaves none out.
6. A crash or a power cut loses nothing. Running the same command again finishes the merge.
7. A path never gives another file's bytes because devices were crossed, within README.md's limit.
8. Unless that's accepted, a merge that would change a folder's access writes nothing.
9. A folder listed as plain `merged` has lost no extended attribute.
10. A merge never hides damage that changes a file's bytes or access, where a size, a hash or a
    checksum shows it. That, or a journal that needs replaying, stops a new merge before any write.
    README.md has the limit for a merge that an earlier build began.
11. Space that a file never wrote never shows what was on the disk before.
12. The joined volume has a journal if either had one, and checksums if either had them.
13. No volume that e2fsck passes is refused for a written block past a file's end, or for a hash.
14. No message asks for a size that the device didn't have.

## Other rules that a user would notice
- A volume is ext2, ext3 or ext4, in an image file. It may have `ext_attr`, `resize_inode`,
  `dir_index`, `sparse_super`, `sparse_super2`, `flex_bg`, `large_file`, `has_journal`, `extent`,
  `huge_file`, `64bit`, `dir_nlink`, `extra_isize`, `uninit_bg`, `metadata_csum`,
  `metadata_csum_seed` and an empty `orphan_file`.
- Any other feature is refused ahead of that volume's other faults, even a wrong second device. Each
  is named, and one with no name is given by its bit, as in `FEATURE_R17 (0x20000)`.
- A group is an owner. The table has to give every user and every group on the second volume,
  including 0, and including those that are only named in an access control list.
- Without `--drop-duplicates`, two files with the same path are both kept, even if they have the same
  bytes.
- A duplicate is a regular file of the second's that has the same path and contents as one of the
  first's, and compares with it as a plain `merged` folder would. So the immutable and append-only
  flags count, and the first's may have more attributes. Times don't count, and nor does whether
  zeros are written, reserved or a hole.
- A file that has a written block past its end is never a duplicate, even if e2fsck passes it.
- Each name of a file with hard links is a duplicate or not by itself. The second's file keeps its
  other names, which no longer share a file with the dropped one, and is only freed if it has none.
- A duplicate's data blocks are free once the merge is done, so they give the merge itself no room.
  They aren't erased. Its owners still have to be in the table.
- A symbolic link that led to a duplicate, by any of its names, isn't listed if it now leads to the
  first's file that took its place.
- Only POSIX access control lists are translated. Any other attribute is carried over as it is.
- Both volumes need the same block size, of at most 4096 bytes, and the first device has to be a
  whole number of blocks. Their sizes, inode sizes and group sizes may differ.
- A volume is refused if it's damaged, has bad blocks, or wasn't unmounted cleanly. A read-only mount
  leaves no trace, so it isn't noticed.
- So is one of revision 0, one made for a system other than Linux, or one without `filetype`.
- So is one whose journal has changes to replay or has recorded an error, whose orphan file isn't
  empty, or whose journal is external or is still the file `/.journal`, which e2fsck hides.
- A wrong checksum counts as damage on any bookkeeping in use, including the journal's superblock and
  the orphan file. Backups, free inodes and what was never initialised aren't checked.
- A file's size counts as damage if a written block starts after the file's end, as e2fsck has it.
- Extended attributes whose values overlap, or run past their inode or block, count as damage. So does
  one with a hash that e2fsck rejects. One that's in an inode may have no hash.
- A merge needs some free blocks for a journal of its own, at most about as many as the bookkeeping
  that changes. A volume's journal isn't used for that. It tries up to four sizes of inode table, and
  takes the first that leaves enough. If none does, it gives the numbers for the one that came
  closest, and writes nothing.
- It's also refused if the group descriptors would grow into a file or a block of attributes, if
  there would be 2^32 blocks or more, or if a merged folder would have more than 64,998 subfolders
  and neither volume has `dir_nlink`. A folder or a journal that's where the descriptors grow is
  moved.
- The joined volume keeps the first's journal, or the second's if the first has none. A journal's
  blocks aren't counted as data blocks, and a file's reserved blocks are.
- It has `metadata_csum`, `extent`, `huge_file`, `dir_nlink` and `extra_isize` if either volume had
  them, and `metadata_csum_seed` if the first had it. `64bit`, `uninit_bg` and `orphan_file` are
  dropped. Each file keeps its kind of block map.
- A folder with more than 64,998 subfolders gives its count of links as 1, as on Linux. A smaller one
  that does so counts as damage unless it has a hash index, as e2fsck has it.
- All of its inode tables are initialised, so a merge clears whatever was in those that weren't.
- The joined volume has the first's label, id and settings. The first's files keep their inode
  numbers. Any space on the first device after its volume becomes free blocks.
- It has about as many inodes as the two had, or fewer if their tables wouldn't fit. It has no resize
  inode, and one backup superblock if any group after the first has room at its start.
- Its inode tables are clear of the blocks that its descriptors would take if it were grown to 32
  times its size, or as far as the first had room for. A merge that's short of space gives that up
  before it gives up any inodes.
- If it has under three quarters of the free inodes that the two had, `plan` and the run that begins
  the merge give both numbers, and go on.
- Afterward, neither device is a volume by itself, and there's no undo.
- The block with the second's old superblock stays in use, since it shows which merge the device is
  from. It belongs to reserved inode 5, and has no path. A resize may move it, and a later merge
  frees it.
- If that block has moved to the first device, a backup superblock on the second shows which merge
  it's from. With neither, a file may make the second look like another volume, and get it refused.
  Both devices in one image work then.
- An image made of crossed devices is refused too, even as a volume to merge.
- Crossed devices are still refused after e2fsck, and after tune2fs adds or removes a journal.
- The first device of a pair that an earlier build joined is refused with a second that's a volume,
  or was marked for a first with another id. If its own id has been changed, give both in one image.
- A file and a folder with the same path clash as two files do. `newer` goes by the time of the last
  change to the contents, and the first volume wins a tie.
- If a new name is taken it gets a number too, as in `a.from-second-2.pdf`. One that would pass 255
  bytes loses the end of its stem.
- A merged folder has the first's owner, permissions, flags, times and extended attributes. The
  second's are dropped.
- Its access differs if the two differ in their translated owner or access control lists, their
  permissions, the immutable or append-only flag, or any `security.` attribute. Where attributes are
  stored, and in what order, doesn't count.
- A merge is only refused for that once it has passed every other check. A report that can't be
  saved is found by saving it, so that comes later.
- The second volume's folders, and the first's that gain entries or move, lose their hash indexes,
  which makes very large ones slower to search. So do all of the first's, if only the second had
  `metadata_csum`. `e2fsck -fD` builds them again.
- A symbolic link's target is never rewritten. In looking for links that lead elsewhere, a target
  that starts with `/` is taken to start at the volume's root, since no option names the mount
  points.
- The table may give two owners the same new number, unless one access control list names both. It
  may not give one owner two numbers.
- A run that finishes an interrupted merge, or finds it done, ignores its options and leaves the
  report alone. The run that began the merge saved that before its first write.
- A joined pair is found done even after its volume is resized, if it's split where it was. The
  earliest builds didn't record that place, so their resized volumes have to end where the devices do.
- A run that finishes an interrupted merge first reads all of the joined volume's bookkeeping. If a
  device has been damaged since, it's refused.
- A wrong size or hash doesn't stop a merge from being finished if it's on a marked device, which
  e2fsck won't repair. It's carried over, and every command refuses the joined volume until e2fsck has
  mended it. If only the second is marked, such a file isn't a duplicate, and a folder with a wrong
  hash that's merged is `merged-access-differs`.
- A second that has only been marked may be merged with a twin of its first, which has the same id.
- If a merge stops with only the second marked, and the first is then joined with another volume,
  that second can only be merged with an image of the joined one.
- Another run that has one of the devices makes this one stop as busy, unless both only look.
- Nothing else may write to a device during a merge. That's only noticed if it spoils the audit.
