# volmerge

volmerge joins two populated ext2, ext3 or ext4 volumes into one file system. It's for combining two
stores of documents when there's no third disk to copy them through. Each volume is on a device,
which here is an image file.

The program places the two devices end to end, and rewrites only their bookkeeping, so no file's
data is copied or moved. It shifts the second volume's block addresses, renumbers its files, and
translates its owners by a table that you give. Folders at the same path become one. Two files at
the same path are both kept, and one gets a new name. A report lists every path that changed.

## Running a merge

**A merge has no undo.** Afterward, neither device is a volume by itself. So unmount both volumes,
and run `e2fsck -f` on each. Then run `plan`, which prints what a merge would change and writes
nothing. Nothing else may write to either device while the merge runs.

Build the program with `stet build -o volmerge`. This example also needs e2fsprogs. It starts by
making two small volumes and a table of owners, and checking the volumes.

```sh
mkdir -p rabat/loans casablanca/loans
echo "from Rabat" > rabat/loans/1001.pdf
echo "from Casablanca" > casablanca/loans/1001.pdf
mke2fs -q -t ext4 -d rabat a.img 16M
mke2fs -q -t ext3 -d casablanca b.img 16M
printf 'user %s %s\ngroup %s %s\n' 0 0 0 0 $(id -u) $(id -u) $(id -g) $(id -g) > owners.txt
e2fsck -fp a.img
e2fsck -fp b.img
```

Next, see what a merge would change.

```sh
./volmerge plan a.img b.img --owners owners.txt
```
```text
merged	second	/	/
merged	second	/loans	/loans
renamed	second	/loans/1001.pdf	/loans/1001.from-second.pdf
merged	second	/lost+found	/lost+found
a merge would give: 5 files and folders, 2 data blocks left in place, 24 bookkeeping blocks rewritten
```

Then run the merge, which saves the same list of paths as its report.

```sh
./volmerge merge a.img b.img --owners owners.txt --report changes.tsv
```
```text
joined: 5 files and folders, 2 data blocks left in place, 24 bookkeeping blocks rewritten
```

`list` and `cat` show the joined volume without mounting it. This is what they print if you're root.
Otherwise the files have your own user and group.

```sh
./volmerge list a.img b.img
./volmerge cat /loans/1001.from-second.pdf a.img b.img
```
```text
folder	0755	0:0	1024	/loans
file	0644	0:0	16	/loans/1001.from-second.pdf
file	0644	0:0	11	/loans/1001.pdf
folder	0700	0:0	12288	/lost+found
from Casablanca
```

For a second opinion, run `cat a.img b.img > joined.img && e2fsck -fn joined.img`.

### Options

Both `merge` and `plan` take these, except that only `merge` takes `--report`.

- **`--owners FILE`** is required, and gives the table for the second volume's owners. It has lines
  of `user OLD NEW` and `group OLD NEW`, and `#` starts a comment.
- **`--report FILE`** is required, and says where to save the list of changed paths.
- **`--keep-name first|second|newer`** says whose file keeps a name that both volumes use. The
  default is `first`. The other file gets `.from-first` or `.from-second` before its extension.
- **`--drop-duplicates`** is the one exception to keeping both files that have the same path. If
  both are regular files with the same bytes, and their owners, permissions and attributes agree as
  those of a plain `merged` folder do (see the report, below), only the first's is kept, whatever
  `--keep-name` says. Times don't count. The second's space is free afterward, unless it has another
  name. Dropped duplicates share the first's hard links, so two files that were separate on the
  second may become one. Both commands have to read such files to compare them.
- **`--accept-access-changes`** lets a merge change who can open a folder. Without it, if any folder
  is `merged-access-differs`, `merge` names the first ten and writes nothing, and `plan` says that
  the option is needed.

### The report

Each line has four fields, with tabs between them: what happened, the volume, the old path and the
new path. A backslash, a control character or a byte that isn't UTF-8 is written as `\xNN`.

| What happened | Meaning |
|-|-|
| `renamed` | It gave way in a clash. |
| `carried` | A folder above it gave way. |
| `merged` | This folder is now one with the first volume's. |
| `merged-access-differs` | The same, but its owner, permissions, access control lists, immutable or append-only flag, or `security.` attributes weren't the first's, which now apply. |
| `merged-attributes-dropped` | It's merged with the same access, but had an extended attribute that the first's lacks, or has with another value. |
| `duplicate` | The second's file was dropped, and its path leads to the first's, which has the same bytes. |
| `link-leads-elsewhere` | This symbolic link no longer leads to what it did. |

### Refusals and warnings

Every command refuses a volume that isn't sound, names it and advises e2fsck. That includes a wrong
checksum, a file's size or an attribute's hash that e2fsck rejects, and a journal with changes to
replay. This program never replays or discards those changes. Harmless slips, such as wrong counts
of free blocks, are mended without a word.

Crowded volumes may be left with fewer inodes. If under three quarters of their free ones remain,
`plan` and the run that begins the merge give both numbers on standard error, and go on.

### Exit codes

| Code | Meaning |
|-|-|
| 0 | The command is done. |
| 1 | It was refused, and no device was changed. |
| 2 | The command line is wrong. |
| 3 | A write to a device failed, so the merge has to be run again. |
| 101 | The program crashed, as it does if it finds a mistake in its own plan. |

## How a merge works

1. It reads both volumes, and plans every block that it will write.
2. It checks that plan, by reading the volume that the plan would make and looking there for every
   old file. This check is called the **audit**. Then it saves the report.
3. It copies the planned blocks into free space. This copy is the **merge's journal**, which has
   nothing to do with the journal of an ext3 or ext4 volume.
4. It writes a note called a **marker** in the second device's superblock, and then in the first's.
   A device that has one is **marked**, and other tools won't mount or repair it. A marker says
   where the merge's journal is, and has an **id** for the merge.
5. It writes the new bookkeeping, and last of all replaces the first's marker with the joined
   volume's superblock. That has the same id, and the second keeps its marker, so the two devices
   can be recognised as a pair.

**If a merge is interrupted, run the same command again.** A run that finishes an interrupted merge,
or finds it done, ignores its options and leaves the report alone. So it doesn't need
`--accept-access-changes`.

Two 200 GiB volumes with a million files between them took about 10 seconds and 1.3 GB of memory,
with their bookkeeping in the system's cache. Attributes that are kept in blocks take more: 200,000
files with a block each took 2.2 GB.

## Using the joined volume

The joined volume is both devices, in order, as a linear device-mapper table would present them. It
uses the features flex_bg and sparse_super2, so on Linux it needs the ext4 driver. It has a journal
if either volume had one, and checksums if either had them.

- **The first device has to keep its exact size** once a merge has begun, since that's where the
  second starts.
- **The first device only works with its own second.** With any other, the devices are said to be
  **crossed**. Every command refuses them, and names the wrong one. Copies of the right devices
  work, and so do both in one image.
- **The volume can be resized, but run `e2fsck -f` straight after any resize,** before anything is
  written. If a volume has two backup superblocks, resize2fs 1.47.0 can mark a file's block as free.
  A merge gives it one at most, but resize2fs adds a second when it grows a volume of one or two
  groups.

## Limits

- Crossed devices aren't always told apart if the two pairs' bookkeeping was identical, so that only
  the bytes in their files differed. A volume only has the id of its latest merge.
- Crossed devices are accepted if a resize has left nothing on the second that shows its merge. That
  can happen when a shrink moves the second's marker to the first device, and the volume has no
  backup superblock on the second. Only a second that starts with another volume's superblock is
  then refused, and a change in the first device's size may not be noticed either.
- A joined volume has no resize inode, so resize2fs has to move whatever its group descriptors grow
  into. With 4096-byte blocks, they grow every 16 GiB. Version 1.47.0 can then stop halfway and
  damage a volume that's almost completely full, so free some space first. It can also damage one
  whose inode tables are in the way. They can be if the volume had no room to spare when it was
  joined, or is grown to over 32 times its size.
- `list` and `cat` are slow on a huge joined volume, since they read all of its inode tables. That
  took over a minute for two volumes of 8,000 GiB.
- `list` and `cat` ignore a second device that isn't joined yet, and show only the first's files.
- A folder that's written afresh has no hash index, and Linux only keeps count of more than 64,998
  subfolders in one that has. So run `e2fsck -fD` on a joined volume with such a folder before use.
- Only POSIX access control lists are translated. An owner's number in any other attribute, such as
  an NFSv4 or Samba list, is carried over unchecked.
- No option names the mount points. So a link to `/mnt/store/x` isn't listed when `/x` gives way,
  though it now opens the other file.
- If another program writes to a device during a merge, that's only noticed if it spoils the audit.
- If a merge stops when it has only marked the second device, that can still be merged with a twin
  of the first, which is a volume with the same UUID. The real first is then left out.
- An interrupted merge is refused if a device has been damaged since, as its writes might land on a
  file. e2fsck won't repair a marked device, so that damage has to be mended by hand. A wrong size
  or hash on a marked device doesn't stop the merge, and is left for e2fsck to find.

## Volumes from earlier builds

Volumes that earlier builds of this program joined still open, and merges that they began can still
be finished. Nothing in this section concerns a merge that you begin today.

- **The first builds gave a merge no id,** and didn't record where the second device starts. The
  code calls their volumes "seamless". Crossed devices aren't always told apart then. The first
  device is only refused with a second that's a volume, or was marked for a first with another UUID.
  If its own UUID has been changed, give both devices in one image. Once such a volume is resized,
  `merge` only finds it done if it ends where the devices do.
- **The next builds had ids, but only took ext2.** The code calls their volumes "ext2-only". If one
  of them made a volume's latest merge, giving that volume a journal erases the id.
- **Until resizing was supported, no build prepared a volume for it.** Such a volume may have two
  backup superblocks, so `e2fsck -f` after a resize matters above all here. Its inode tables may be
  where the descriptors grow, so resize2fs 1.47.0 can damage it by growing it.
- **Those same builds didn't check every file's size and attributes' hashes.** Once both devices are
  marked, a merge that one of them began is finished as it was planned. If that plan hid a wrong
  size or hash, it stays hidden.

## What's proved, and what's only tested

The compiler proves some rules for every input. The program checks others each time that it runs,
and the rest are only tested.

### Proved

These are about the volumes as the program has read them. Reading them is only tested, and that
includes picking out each file's blocks, owner, permissions and attributes.
- **Paths.** Each path of either volume still leads to the same file, or else the list of changes
  gives it a new path that does. The one exception is a path that's listed as `duplicate`, which leads
  to the first's file. Folders at the same path become one. In any other clash both files are kept,
  under different names. When two folders are combined, only an entry that clashes is renamed. This
  is all proved of the planned folders, and the audit below checks the blocks that are made from them.
- **Duplicates.** `merge` drops no file without `--drop-duplicates`. With it, a file is only dropped
  if it and the first's are regular files with the same bytes, and compare as plain `merged` folders
  do (see Access). Space that was never written counts as zeros. A dropped file has no written block
  past its end. This assumes that the devices don't change while they're read. That every duplicate
  is found and dropped, and its space freed, is only tested.
- **Access.** Two folders are listed as `merged-access-differs` if they differ in their owners,
  permissions, access control lists, immutable or append-only flags, or `security.` attributes, or if
  either was found to have a wrong hash. A new merge then writes nothing, not even its report, without
  `--accept-access-changes`. Folders only compare as plain `merged` if the first's has every attribute
  of the second's. That the second's owners are translated by the table before they're compared is
  only tested, and so is that folders which agree aren't flagged.
- **Owners.** A new merge writes nothing unless the table has the user and group of each of the
  second's files, and everyone in its access control lists. That each file then gets the right owner
  is checked by the audit.
- **Data.** A new merge never writes in a block that holds a file's contents, or is reserved for them,
  on either volume, even a duplicate's. A run that finishes an interrupted merge never writes in such
  a block of the joined volume. Both rules are checked on every run, and what's proved is that no
  write escapes the check. A run that finds the merge done only writes back bytes that it has read.
- **Before the first write.** A new merge writes to no device until its plan has passed the audit, and
  the report has been saved with a line for each change that was audited.
- **Soundness.** A new merge writes nothing, not even its report, if either volume says that its
  journal has changes to replay. With `metadata_csum`, a volume is refused if its superblock's
  checksum is wrong, or if one is found wrong on a bitmap, an inode, or a block of extents, entries,
  index or attributes. That every checksum is looked at, and worked out correctly, is only tested.
  So are those of descriptors, the journal and the orphan file. A new merge only goes on with a
  volume whose files' sizes and attributes' hashes have passed their check, unless an earlier run
  has marked that device. That the check rejects just what e2fsck does is only tested.
- **Reserved space.** `cat` only takes a file's contents from blocks that the file has written. Space
  that's reserved but unwritten stays so when a file's addresses are shifted and stored. That `cat`
  puts zeros in the right places is only tested.
- **The order of writes.** The merge's own journal comes first, then a marker on the second device, a
  marker on the first, the new bookkeeping, and last the sector that replaces the first's marker. No
  step begins until the one before has been written in full, and both devices synced, without a
  failure. The journal is only in blocks that are free before and after the merge. A new merge never
  starts on a first device that has a marker. What goes in the journal and the bookkeeping is only
  tested, and so is that a rerun can find the journal from the markers.
- **Devices.** A write that spans devices is split at the right byte, with nothing left out. The
  commands other than `merge` do no more to a file than open, lock and read it.
- **Numbers.** A new inode number is never a reserved one, one of the first volume's or another
  file's. No block is handed out twice for new bookkeeping. That it isn't one that's still needed is
  checked by the audit.

### Checked on every run, before the first write

The audit, and the reader that it uses, are themselves only tested.
- Both volumes' bookkeeping agrees with itself, and so does that of the planned volume. This finds
  less than e2fsck does, so run `e2fsck -f` on each volume first.
- The audit follows each old path, by way of the list of changes, to a file of its own in the
  planned volume. That has the same size, written and reserved blocks, permissions, times, extended
  attributes and number of names. Its owner and access control lists are what the table gives, which
  the audit looks up without the planner's code. A merged folder is compared with the first
  volume's.
- Such a file's attributes have a wrong hash if, and only if, they had one before.
- A duplicate's path has to lead to the first's file at that path, which has the same size,
  permissions and translated owner, and all of its attributes. The audit doesn't compare their bytes
  again. A file has one name fewer for each of its names that's dropped.
- The planned volume has a journal, `metadata_csum`, `extent`, `huge_file` and `dir_nlink` if either
  volume did, and its checksums are right. It's proved that the audit insists on the first two.
- The new bookkeeping, the merge's journal, the two superblocks and the data are all in different
  blocks.
- A run that finishes an interrupted merge can't repeat these, since the old volumes are gone. It
  checks the journal's checksum and the first device's size, reads the volume that the journal would
  make, and checks that this agrees with itself and that no block to be written is one of its data
  blocks.

### Only tested

Tests are the only evidence for each of these.
- The program reads and writes ext2, ext3 and ext4 correctly, and takes nothing from what was never
  initialised. e2fsck and debugfs judge merges of volumes that mke2fs made. No test mounts one.
  slow/subfolders.py, which takes minutes and is run by hand, has a folder of 66,000 folders.
- e2fsck leaves a marked device alone.
- Volumes that can be merged aren't refused, and those past a limit are.
- The warning about free inodes and the question about access say the right things.
- The table of owners is read correctly, the right file keeps a name, the right links are reported,
  and the report's lines have the right text.
- Running a merge again finishes it after a kill, a power cut or a failing disk. This assumes that a
  device writes a sector whole or not at all.
- A device that was resized, or belongs to another merge, is refused, even after other tools have
  filled or repaired the joined volume, or added or removed its journal.
- e2fsck passes a joined volume after resize2fs has first grown it, and every command works on a
  resized one. Any size that a message asks for is the one that the device had.

## Finding your way in the code

NOTES.md has the rules that must always hold, and the finer ones that this page leaves out. To check
a change, run `stet prove --thorough` and then `stet test --thorough --scripts`.

| Where | What it has |
|-|-|
| src/main.stet | The commands and their options |
| src/merging.stet | The steps of a merge, up to its first write |
| src/opening.stet, src/pairing.stet | Reading a command's volumes, and deciding whether devices belong together |
| src/joining.stet | The joined tree of folders, and the list of changed paths |
| src/planning.stet, src/planning/ | The blocks that a merge writes |
| src/audit.stet | The audit |
| src/commit.stet | Every write, in order |
| src/ext/ | The format of ext2, ext3 and ext4 |
| src/scenes/ | Tests that run the commands on a simulated machine |
| test/, slow/ | Scripts that run the built program, with e2fsprogs as the judge |
