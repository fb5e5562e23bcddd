#!/usr/bin/env python3
"""Fills joined volumes, grows them with resize2fs, and has e2fsck pass them."""
from images import *

M = 1 << 20
write_owners()


def join(first, first_size, second, second_size):
    """Leaves the joined volume in a.img."""
    make_volume("a.img", first, size=first_size)
    make_volume("b.img", second, size=second_size)
    merge()
    append_second()


print("A file of 900 MiB, whose blocks are only reserved, to save time")
join("-t ext4", "512M", "-t ext4", "512M")
debugfs("a.img", ["write /dev/null big", f"fallocate big 0 {900 * 256 - 1}",
                  f"sif big size {900 * M}"], writes=True)
resize("a.img", "2G")

print("A: two empty volumes")
for size in ["700M", "4G"]:
    join("-t ext3", "256M", "-t ext3", "384M")
    assert backup_groups("a.img")
    resize("a.img", size)
