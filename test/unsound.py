#!/usr/bin/env python3
"""Gives each command volumes that e2fsck has to see first."""
from images import *

write_owners()
write("change", b"c" * 4096)

for kind, opening in [("-t ext3", "jo")]:
    for device in ["b.img", "a.img"]:
        for image in ["a.img", "b.img"]:
            make_volume(image, kind, {"/x": b"text"})
        debugfs(device, [opening, "jw -b 9000 change", "jc"], writes=True)
        expect_unsound(device, "replayed")
        debugfs(device, ["feature -needs_recovery"], writes=True)
        expect_unsound(device, "replayed")

        run("e2fsck", "-fy", device, codes=(0, 1))
        merge()
        join_and_check()
