# Reviews

## 2027-01-08, at 1991444

Three bugs. None loses a file or changes its bytes, and none is in `--drop-duplicates`.

### What I tried
- 1,139 merges of random ext2, ext3 and ext4 pairs, with mixed block, inode and group sizes, deleted
  files, holes, reserved space, links and access control lists. Many had been through tune2fs or
  resize2fs. They used every `--keep-name`, with and without `--drop-duplicates`. e2fsck and a reader
  of my own found every path, byte, block address, owner, duplicate and listed link right.
- 5,843 merges with one bit of the bookkeeping flipped. None crashed, or made a sound pair unsound.
- 612 merges stopped at a write or a sync, by SIGKILL, SIGINT or a full disk. Each rerun gave the same
  devices and report as an unbroken merge.
- Two runs at once, a device that's cut short, replaced during the merge or reached by a link, pipes
  as the report, an image inside a volume, and joined volumes that other tools had changed.
- 120,000 files with 52,000 clashes, which took a second, and two volumes of 8,000 GiB.
- I mounted nothing, so the limit about 64,998 subfolders wasn't tried. Nor were earlier builds' pairs.

### Bug 1: a damaged access control list comes out looking sound
Here one flipped bit lets user 500 read a file whose list shut that user out.

```sh
echo secret > s; printf 'user 0 0\ngroup 0 0\nuser 500 700\n' > owners
for i in a b; do mke2fs -q -t ext3 -b 4096 -I 128 $i.img 64M; done
python3 -c 'open("acl","wb").write(bytes.fromhex(
  "02000000 01000600ffffffff 02000000f4010000 04000400ffffffff 10000600ffffffff 20000000ffffffff"))'
debugfs -w b.img -R 'write s s'; debugfs -w b.img -R 'ea_set -f acl s system.posix_acl_access'
python3 -c 'd = bytearray(open("b.img","rb").read())
d[d.index(bytes.fromhex("02000000f4010000")) + 2] = 4; open("b.img","wb").write(d)'
e2fsck -fn b.img   # Extended attribute in inode 12 has a hash (31522855) which is invalid
volmerge merge a.img b.img --owners owners --report r
cat a.img b.img > j.img; e2fsck -fn j.img
```

- **Right:** exit 1, name b.img, advise e2fsck and write nothing. Rule 10 in NOTES.md says that a
  merge never makes damaged bookkeeping look sound, and that a wrong checksum stops it.
- **Seen:** exit 0 with no warning, and e2fsck passes j.img. User 700 may read /s, and nothing now
  shows that the list was damaged. The same happens with 256-byte inodes, if the list is in a block.
  With the damaged volume as the first, the merge also goes ahead, but e2fsck still finds the damage.

### Bug 2: a joined volume that was shrunk and then grown is refused as crossed
Merge two volumes made by `mke2fs -t ext4 -b 4096 NAME 64M`, and then run:

```sh
cat a.img b.img > j.img; e2fsck -fy j.img
resize2fs j.img 48M     # or -M
volmerge list j.img     # works
resize2fs j.img 200M; e2fsck -fn j.img   # passes
volmerge list j.img
```

- **Right:** list it, and let it be merged with a third volume. It's sound and whole, and no devices
  were crossed. Shrinking alone is accepted, and so is growing alone.
- **Seen:** `list`, `cat`, `plan` and `merge` all exit with 1 and say "it holds a joined volume's
  first device, but not the second that belongs". No second device exists that would satisfy them.

### Bug 3: after a large merge, printing a 3-byte file takes over a minute
Make two sparse images by `truncate -s 8000G` and `mke2fs -t ext4 -E lazy_journal_init=1 -d DIR`,
where DIR has only a file x of 3 bytes. Merge them, and run `volmerge cat /x a.img b.img`.

- **Right:** about as long as before the merge, when `cat /x a.img` took 0.3 s. There are two files.
- **Seen:** 68 s for each `cat` or `list`, and `cat` read 126 GiB. The merge took 140 s. With two
  volumes of 1 TiB, `cat` went from 0.05 s to 17 s. Nearly all that was read here was holes in the
  images, so a real disk would be slower.

### For the owner to decide
I saw each of these. README.md or NOTES.md names the first seven as limits.
1. **A write during a merge can be lost without a word.** debugfs added a file to the second device
   between the audit and the first write. The merge exited with 0, and the file was gone.
2. **An interrupted merge has one copy of its journal.** With two bytes of that damaged, the rerun,
   `list` and e2fsck all refused, so no file of either volume could be reached.
3. **A half-written last sector isn't mended by a rerun.** With checksums, the volume is refused as
   damaged. `e2fsck -fy` on both devices in one image mended two volumes of 256 MiB. It couldn't mend
   two of 64 MiB, whose joined volume has no backup superblock.
4. **Access lists that aren't POSIX ones don't count as access.** Folders whose `system.nfs4_acl`
   differed were merged without `--accept-access-changes`, as `merged-attributes-dropped`. Files
   whose lists both named 500 were a `duplicate`, though the table makes the second's 500 another user.
5. **A link through a mount point isn't listed.** The second's link to /mnt/store/x got no line when
   its /x was renamed, though it would now open the first's file.
6. **Crossed devices with identical bookkeeping aren't noticed.** `cat` printed the other pair's bytes.
7. **A second that's only been marked can be merged with an old copy of the first.** That exited with
   0, and the real first was then refused.
8. **Dropping duplicates can tie two documents together.** The first's /p and /q were hard links, and
   the second's were separate files. Both were dropped, so a later edit of /p now changes /q too.
9. **`list` and `cat` ignore a second device that isn't joined yet.** Before a merge, or after one that
   stopped when it had only marked the second, `list a.img b.img` shows the first's files alone and
   exits with 0. `cat` says that a file of the second's doesn't exist.
10. **Milder damage is mended without a word,** though rule 10 reads as if it would be refused. I saw
    that for wrong counts of free blocks and inodes, a wrong file type in a folder's entry, and a bad
    hash index in a folder that's written afresh. It did no harm.

## 2027-01-08, at 79adc5d

A second review of the same code, which looked where the first didn't. Three more bugs, numbered on
from those above. Only the first loses data by itself, and it needs a volume that's already damaged.

### What I tried
- Five earlier builds, whose merges I cut off at each write in turn, and then finished with this one.
  All 1,007 runs came out right by e2fsck and debugfs, and so did 60 merges with a third volume.
- 5,423 merges of tiny, odd-sized and often nearly full volumes, with unusual layouts, in chains of up
  to three. 2,172 were cut off and run again. All were right. The only refusals were for lack of room.
- 4,008 merges with attributes of sizes around each limit, each inode flag on seven kinds of file, and
  odd sizes and times. Every volume that e2fsck passed was joined, and e2fsck passed the result.
- 7,163 uses of resize2fs, tune2fs, e2image and e2fsck on joined volumes, including a repair from a
  backup superblock. Only resize2fs gave trouble.
- A failed or empty read or write at each point of a merge, closed and full outputs, a report that's
  a link or one of the program's own open files, and tables with odd encodings and numbers.
- Two 1 TiB volumes that were nine tenths full, which took 43 s. Folders 900 deep, chains of links,
  and a file with 50,001 names took about a second.
- I mounted nothing either, so no joined volume has been tried on Linux.

Below, `owners` has the lines `user 0 0` and `group 0 0`.

### Bug 4: `--drop-duplicates` drops a longer file whose size is damaged, and hides the damage
The second's ledger is a later version of the first's, and one bit of its size has been lost.

```sh
head -c 12288 /dev/urandom > long; head -c 4096 long > short
for i in a b; do mke2fs -q -t ext3 -b 4096 $i.img 64M; done
debugfs -w a.img -R 'write short ledger'; debugfs -w b.img -R 'write long ledger'
debugfs -w b.img -R 'sif ledger size 4096'
e2fsck -fn b.img   # Inode 12, i_size is 4096, should be 12288
volmerge merge a.img b.img --owners owners --report r --drop-duplicates
cat a.img b.img > j.img; e2fsck -fn j.img
```

- **Right:** exit 1, name b.img, advise e2fsck and write nothing, or at least keep both files. Rule 10
  in NOTES.md says that a merge never makes damaged bookkeeping look sound. `e2fsck -fy` brings back
  all 12,288 bytes before the merge, and also after a merge without the flag.
- **Seen:** exit 0, with /ledger listed as a `duplicate`. The blocks with the only copy of the last
  8,192 bytes are free, and e2fsck passes j.img, so nothing shows that they were lost.

### Bug 5: after a resize, `merge` and `plan` ask for a wrong size of the first device

```sh
for i in a b; do mke2fs -q -t ext4 -b 4096 $i.img 64M; done
volmerge merge a.img b.img --owners owners --report r
cat a.img b.img > j.img; e2fsck -fy j.img; resize2fs j.img 100M
head -c 64M j.img > a.img; tail -c +67108865 j.img > b.img
volmerge list a.img b.img   # works
volmerge merge a.img b.img --owners owners --report r
```

- **Right:** say that they're already joined, as NOTES.md has it for a run that finds the merge done.
  a.img has had 67,108,864 bytes all along.
- **Seen:** exit 1, and "a.img: it had 37748736 bytes when the merge began, and has to keep that
  size". Anyone who obeyed would cut 28 MiB off a sound volume, and in my trial that part held files.
  After growing to 200M instead, it asks for 142,606,336 bytes.

### Bug 6: shrinking alone can get a joined volume refused as crossed
Bug 2 says that shrinking alone is accepted. That isn't always so with blocks of 1024 bytes.

```sh
for i in a b; do mke2fs -q -t ext4 -b 1024 $i.img 64M; done
volmerge merge a.img b.img --owners owners --report r
cat a.img b.img > j.img; e2fsck -fy j.img
resize2fs j.img 70M; e2fsck -fn j.img   # passes
volmerge list j.img
```

- **Right:** list it, and let it be merged again. It's sound, and no devices were crossed.
- **Seen:** all four commands refuse it with bug 2's message. That happened in 30 of 407 shrinks to a
  random size between the first device's and the whole.

### For the owner to decide
11. **Growing a joined volume with resize2fs 1.47.0 can lead to a damaged document.** In 147 of 810
    trials, resize2fs exited with 0 and left a volume that e2fsck failed. In those that I looked into,
    the bitmap was wrong at the last backup superblock, and in most a block in use was marked free.
    - I joined two ext4 volumes of 512 MiB with 4096-byte blocks. The second was made with
      `-O ^resize_inode`, and had 210 files of 2 MiB. I grew the result to 2 GiB, and wrote a file of
      900 MiB with debugfs. That overwrote a block of one of the documents. The second volume alone
      grew without harm.
    - With plain ext3 volumes of 256 and 384 MiB, the block was part of an inode table.
    - I don't count it as this program's bug, since resize2fs does the same to a volume that mke2fs
      made with `sparse_super2`. But every merge turns that feature on, and README.md has no warning.
      `e2fsck -f` finds the fault, if it's run before anything is written.
12. **Attributes that are kept in blocks take far more memory than README.md's figure suggests.** With
    128-byte inodes and one small attribute on each file, 200,000 files took 2.2 GB. At that rate a
    million would take 11 GB, where README.md measured 1.3 GB.
