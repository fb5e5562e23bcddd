#!/usr/bin/env python3
"""Gives each command volumes that e2fsck has to see first."""
from images import *

write_owners()
write("change", b"c" * 4096)

for kind, opening in [("-t ext3", "jo"), ("-t ext4", "jo"), ("-t ext4", "jo -c")]:
    for device in ["b.img", "a.img"]:
        for image in ["a.img", "b.img"]:
            make_volume(image, kind, {"/x": b"text"})
        debugfs(device, [opening, "jw -b 9000 change", "jc"], writes=True)
        expect_unsound(device, "replayed")
        debugfs(device, ["feature -needs_recovery"], writes=True)
        expect_unsound(device, "replayed")

        run("e2fsck", "-fy", device, codes=(0, 1))
        merge()
        check_joined()

make_volume("a.img", "-t ext2", size="1M")

# These descriptors have right checksums, but can't be true. Most say that a file's place was never
# initialised.
for change, words in [
    ("flags 1", "damaged"), ("flags 2", "bitmaps"), ("itable_unused 16373", "bitmaps"),
    ("itable_unused 20000", "unused inodes"), ("inode_table 0x100000029", "range"),
]:
    make_volume("b.img", "-t ext4 -O ^metadata_csum,uninit_bg", {"/x": b"text"},
                [f"set_bg 0 {change}", "set_bg 0 checksum calc"])
    expect_unsound("b.img", words)

make_volume("b.img", "-t ext4 -O ^metadata_csum,uninit_bg", commands=["set_bg 0 checksum 7"])
expect_unsound("b.img", "the descriptor of group 0 has the wrong checksum")

# One byte is changed in each kind of bookkeeping that has a checksum.
for i in range(600):
    write(f"files/indexed/{i}".ljust(250, "x"), b"")
write("files/payroll", b"salaries")
with open("files/scattered", "wb") as scattered:
    for i in range(10):
        scattered.seek(i * 8192)
        scattered.write(b"x")
write("value", b"Rabat" * 100)


def number(pattern, text):
    return int(re.search(pattern, text)[1])


for options in ["-O orphan_file", "-O orphan_file,^64bit,metadata_csum_seed -I 128"]:
    make_image("b.img", "files", 16 << 20, f"-b 1024 {options}", "ext4")
    debugfs("b.img", ["ea_set -f value /payroll user.branch", "jo -c", "jc"], writes=True)
    run("e2fsck", "-fyD", "b.img", codes=(0, 1))
    assert run(PROGRAM, "cat", "/payroll", "b.img").stdout == b"salaries"
    sound, groups = read("b.img"), run("dumpe2fs", "b.img").stdout

    def block(command, pattern=rb"\n(\d+)"):
        return 1024 * number(pattern, debugfs("b.img", [command]))

    def inode(path):
        found = re.search(rb"block (\d+), offset (\w+)", debugfs("b.img", [f"imap {path}"]))
        return 1024 * int(found[1]) + int(found[2], 16)

    assert b"Indirect levels: 1" in debugfs("b.img", ["htree /indexed"])
    index_node = number(rb"Entry #0: Hash \w+, block (\d+)", debugfs("b.img", ["htree /indexed"]))
    for at, what in [
        (1024 + 120, "its superblock"),  # The label
        (2048 + 12, "the descriptor of group 0"),
        (1024 * number(rb"Block bitmap at (\d+)", groups) + 1000, "bitmap"),
        (1024 * number(rb"Inode bitmap at (\d+)", groups) + 200, "bitmap"),
        (inode("/payroll") + 16, "inode"),  # The modification time
        (inode("<7>") + 16, "inode 7"),
        (inode("<8>") + 16, "inode 8"),
        (block("stat /scattered", rb"\(ETB0\):(\d+)") + 500, "extents"),
        (sound.index(b"payroll", block("bmap / 0")), "the folder with inode 2"),
        (block("bmap /lost+found 3") + 500, "the folder with inode 11"),
        (block("bmap /indexed 0") + 36, "the folder"),
        (block(f"bmap /indexed {index_node}") + 16, "the folder"),
        (block("stat /payroll", rb"File ACL: (\d+)") + 1000, "attribute block"),
        (block("bmap <12> 1") + 500, "its orphan file"),
        (block("bmap <8> 0") + 500, "its journal"),
    ]:
        print(options, what)
        write("b.img", sound[:at] + bytes([sound[at] ^ 1]) + sound[at + 1:])
        expect_unsound("b.img", what, "has the wrong checksum")
