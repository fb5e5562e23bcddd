#!/usr/bin/env python3
"""Gives each command volumes that e2fsck has to see first."""
from images import *

write_owners()
write("change", b"c" * 4096)

for kind, opening in [("-t ext3", "jo")]:
    for device in ["b.img", "a.img"]:
        for image in ["a.img", "b.img"]:
            make_volume(image, kind, {"/x": b"text"})
        debugfs(device, [opening, "jw -b 9000 change", "jc"], writes=True)
        expect_unsound(device, "replayed")
        debugfs(device, ["feature -needs_recovery"], writes=True)
        expect_unsound(device, "replayed")

        run("e2fsck", "-fy", device, codes=(0, 1))
        merge()
        join_and_check()

# These have right checksums, but a file is where the descriptors say that nothing was initialised.
for change, words in [("flags 1", "damaged"), ("flags 2", "bitmaps"), ("itable_unused 16373", "bitmaps"),
                      ("itable_unused 20000", "unused inodes"), ("inode_table 0x100000029", "range")]:
    make_volume("a.img", "-t ext2")
    make_volume("b.img", "-t ext4 -O ^metadata_csum,uninit_bg", {"/x": b"text"},
                [f"set_bg 0 {change}", "set_bg 0 checksum calc"])
    expect_unsound("b.img", words)

make_volume("b.img", "-t ext4 -O ^metadata_csum,uninit_bg", commands=["set_bg 0 checksum 7"])
expect_unsound("b.img", "the descriptor of group 0 has the wrong checksum")
