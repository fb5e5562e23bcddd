# volmerge

Joins two populated ext2 volumes into one file system, in place. The two devices, which are image
files, are placed end to end. The second's block addresses are shifted, its files are renumbered,
and its owners are translated by a table. Folders at the same path become one. No file's data is
copied or moved, and no third disk is needed.

Build it with `stet build -o volmerge`. This example also needs e2fsprogs.

```sh
mkdir -p rabat/loans casablanca/loans
echo "from Rabat" > rabat/loans/1001.pdf
echo "from Casablanca" > casablanca/loans/1001.pdf
mke2fs -q -t ext2 -d rabat a.img 16M
mke2fs -q -t ext2 -d casablanca b.img 16M
printf 'user %s %s\ngroup %s %s\n' 0 0 0 0 $(id -u) $(id -u) $(id -g) $(id -g) > owners.txt

./volmerge plan a.img b.img --owners owners.txt      # prints the changes, and writes nothing
./volmerge merge a.img b.img --owners owners.txt --report changes.tsv
./volmerge list a.img b.img
./volmerge cat /loans/1001.from-second.pdf a.img b.img

cat a.img b.img > joined.img && e2fsck -fn joined.img   # only to get a second opinion
```

The joined volume is both devices, in that order, as a linear device-mapper table would present
them. It uses the features flex_bg and sparse_super2, so on Linux it needs the ext4 driver.

- **`--owners FILE`** has lines of `user OLD NEW` and `group OLD NEW`, and `#` starts a comment.
- **`--keep-name first|second|newer`** says whose file keeps a name that both volumes use. The
  default is `first`. The other file gets `.from-first` or `.from-second` before its extension.
- **If a merge is interrupted,** run the same command again.
- **Exit codes:** 0 if it's done, 1 if it's refused and no device was changed, 2 for a wrong command
  line, and 3 if a write to a device failed, so that the merge has to be run again.

The list of changed paths has four fields on a line, with tabs between them: what happened, the
volume, the old path and the new path. A backslash, a control character or a byte that isn't UTF-8
is written as `\xNN`.

| What happened | Meaning |
|-|-|
| `renamed` | It gave way in a clash. |
| `carried` | A folder above it gave way. |
| `merged` | This folder is now one with the first volume's. |
| `merged-access-differs` | The same, but its owner, permissions or access control lists weren't the first's, which now apply. |
| `link-leads-elsewhere` | This symbolic link no longer leads to what it did. |

Two 200 GiB volumes with a million files between them took about 10 seconds and 1.3 GB of memory,
with their bookkeeping in the system's cache. src/merging.stet has the steps of a merge, and
src/commit.stet the order of its writes. NOTES.md has the finer rules.

## How sure it is

**Proved**
- When two folders are combined, every entry of both is kept, so different files end up with
  different names. An entry is only renamed if it clashes.
- A new inode number is never a reserved one, one from the set that's taken, or another new one.
- A new merge writes to no device until the second volume has passed the owner check and the report
  has been saved. That check passes only if the table has each file's user and group. Finding the
  people who are named in access control lists is only tested.
- A block that's handed out for new bookkeeping wasn't already taken.
- The commands other than `merge` do no more to a file than open, lock and read it.

**Checked on every merge, before the first write**
- Both volumes' bookkeeping agrees with itself, and so does that of the planned volume.
- Each old path leads, by way of the list of changes, to a file of its own with the same size, the
  same data blocks in the same places, the same permissions and the right owner.
- No block that's to be written is a data block. It's proved that the merge then writes only to
  those blocks and the two superblocks. A run that finishes an interrupted merge trusts the
  journal's checksum instead of checking again.

**Only tested**
- That it reads and writes ext2 correctly, and splits reads and writes between the devices.
  e2fsck and debugfs judge merges of volumes that mke2fs made. No test mounts one.
- Which file keeps a name, which links are reported, and the text of the report.
- Recovery from a kill, a power cut or a failing disk, which assumes that a device writes a sector
  whole or not at all.
