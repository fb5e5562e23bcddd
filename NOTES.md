# Notes

## Rules that must always hold
1. Every file from either volume can still be reached, and has the same bytes. Two files with the
   same path are both kept, under different names. The one exception is a duplicate, with
   `--drop-duplicates`, whose path then leads to the first's file. Two files that differ in even one
   byte are never duplicates.
2. No data block moves, and nothing is ever written over one. That includes reserved ones, and a
   dropped duplicate's.
3. If an owner is missing from the table, nothing is written.
4. The list of changed paths leaves none out.
5. A crash or a power cut loses nothing. Running the same command again finishes the merge.
6. A path never gives another file's bytes because devices were crossed, within README.md's limits.
7. No message asks for a size that the device didn't have.
8. Unless that's accepted, a merge that would change a folder's access writes nothing. A folder
   listed as plain `merged` has lost no extended attribute.
9. A merge never hides damage that changes a file's bytes or access, where a size, a hash or a
   checksum shows it. That, or a journal that needs replaying, stops a new merge before any write.
   But no volume that e2fsck passes is refused for a written block past a file's end, or for a hash.
   README.md has the limit for a merge that an earlier build began.
10. Space that a file never wrote never shows what was on the disk before.
11. The joined volume has a journal if either had one, and checksums if either had them.

## Other rules that a user would notice

### Which volumes are taken
- A volume may have `ext_attr`, `resize_inode`, `dir_index`, `sparse_super`, `sparse_super2`,
  `flex_bg`, `large_file`, `has_journal`, `extent`, `huge_file`, `64bit`, `dir_nlink`,
  `extra_isize`, `uninit_bg`, `metadata_csum`, `metadata_csum_seed` and an empty `orphan_file`. Any
  other feature is refused ahead of that volume's other faults, even a wrong second device. Each is
  named, and one with no name is given by its bit, as in `FEATURE_R17 (0x20000)`.
- A volume is refused if it's of revision 0, was made for a system other than Linux, lacks
  `filetype`, has bad blocks or wasn't unmounted cleanly. A read-only mount leaves no trace, so it
  isn't noticed. It's also refused if its orphan file isn't empty, or if its journal has recorded an
  error, is external or is still the file `/.journal`, which e2fsck hides.
- Each of these counts as damage:
  - a wrong checksum on any bookkeeping in use, including the journal's superblock and the orphan
    file. Backups, free inodes and what was never initialised aren't checked.
  - a written block that starts after its file's end.
  - extended attributes whose values overlap, or run past their inode or block. One that's in an
    inode may have no hash.
  - a count of 1 for the links of a folder with at most 64,998 subfolders, unless it has a hash
    index.
- Both volumes need the same block size, of at most 4096 bytes, and the first device has to be a
  whole number of blocks. Their sizes, inode sizes and group sizes may differ.
- A merge needs some free blocks for its own journal, at most about as many as the bookkeeping that
  changes. It tries up to four sizes of inode table, and takes the first that leaves enough. If none
  does, it gives the numbers for the one that came closest, and writes nothing.
- A merge is refused if the group descriptors would grow into a file or a block of attributes, if
  there would be 2^32 blocks or more, or if a merged folder would have more than 64,998 subfolders
  and neither volume has `dir_nlink`. A folder or a volume's journal that's where the descriptors
  grow is moved.
- A run stops as busy if another has one of its devices, unless both only look.

### Owners, names and folders
- The table has to give every user and every group on the second volume. That includes 0, those that
  are only named in an access control list, and a duplicate's. It may give two owners the same new
  number, unless one access control list names both. It may not give one owner two numbers.
- A file and a folder with the same path clash as two files do. `newer` goes by the time of the last
  change to the contents, and the first volume wins a tie.
- If a new name is taken it gets a number too, as in `a.from-second-2.pdf`. One that would pass 255
  bytes loses the end of its stem.
- A merged folder has the first's owner, permissions, flags, times and extended attributes. To see
  whether its access differs, the second's owners are translated first. Where attributes are stored,
  and in what order, doesn't count.
- A merge is only refused for a change of access once it has passed every other check. A report that
  can't be saved is found by saving it, so that comes later.
- A symbolic link's target is never rewritten. In looking for links that lead elsewhere, a target
  that starts with `/` is taken to start at the volume's root.

### Duplicates
- Files are compared by what they read as, so it doesn't count whether zeros are written, reserved
  or a hole. The first's may have more attributes. A file with a written block past its end is never
  a duplicate, even if e2fsck passes it.
- Each name of a file with hard links is a duplicate or not by itself. The second's file keeps its
  other names, which no longer share a file with the dropped one. A symbolic link that led to it, by
  any of its names, isn't listed if it now leads to the first's file that took its place.
- A duplicate's data blocks aren't erased. They're only free once the merge is done, so they give
  the merge itself no room.

### The joined volume
- It has the first's label, UUID and settings. The first's files keep their inode numbers. Any space
  on the first device after its volume becomes free blocks.
- It keeps the first's journal, or the second's if the first has none. A journal's blocks aren't
  counted as data blocks, and a file's reserved blocks are.
- It has `extent`, `huge_file`, `dir_nlink` and `extra_isize` if either volume had them, and
  `metadata_csum_seed` if the first had it. `64bit`, `uninit_bg` and `orphan_file` are dropped. Each
  file keeps its kind of block map.
- It has about as many inodes as the two had, or fewer if their tables wouldn't fit. All of its
  inode tables are initialised, so a merge clears whatever was in those that weren't.
- It has a backup superblock if any group after the first has room at its start.
- Its inode tables are clear of the blocks that its descriptors would take if it were grown to 32
  times its size, or as far as the first had room for. A merge that's short of space gives that up
  before it gives up any inodes.
- A folder with more than 64,998 subfolders gives its count of links as 1, as on Linux.
- The second volume's folders, and the first's that gain entries or move, lose their hash indexes,
  which makes very large ones slower to search. So do all of the first's, if only the second had
  `metadata_csum`. `e2fsck -fD` builds them again.

### Crossed devices, and running a merge again
- Crossed devices are told by the block with the second's marker, which stays in use. It belongs to
  reserved inode 5, has no path, and is freed by a later merge. If a resize moves it to the first
  device, a backup superblock on the second is used instead. With neither, a file may make the right
  second look like another volume and get it refused, but both devices in one image still work. An
  image made of crossed devices is refused too, even as a volume to merge.
- A joined pair is found done even after its volume is resized, if it's split where it was.
- If a merge stops with only the second marked, and the first is then joined with another volume,
  that second can only be merged with an image of the joined one.
- If a wrong size or hash is carried over from a marked device, every command refuses the joined
  volume until e2fsck has mended it. If only the second was marked, such a file isn't a duplicate,
  and a merged folder with a wrong hash is `merged-access-differs`.
