#!/usr/bin/env python3
"""Fills joined volumes, grows them with resize2fs, and has e2fsck pass them."""
import random
from images import *

M = 1 << 20
write_owners()


def join_empty_volumes(first, first_size, second, second_size):
    """Leaves the joined volume in joined.img."""
    make_volume("a.img", first, size=first_size)
    make_volume("b.img", second, size=second_size)
    merge()
    concatenate()


print("A file of 900 MiB, whose blocks are only reserved, to save time")
join_empty_volumes("-t ext4", "512M", "-t ext4", "512M")
debugfs("joined.img", ["write /dev/null big", f"fallocate big 0 {900 * 256 - 1}",
                       f"sif big size {900 * M}"], writes=True)
resize("joined.img", "2G")

print("Two empty volumes")
for size in ["700M", "4G"]:
    join_empty_volumes("-t ext3", "256M", "-t ext3", "384M")
    assert backup_groups("joined.img")
    resize("joined.img", size)

# Groups are small, so that the descriptors grow too, as they do every 16 GiB on a large volume.
for seed in range(60):
    rng = random.Random(seed)
    shape = f"-b 1024 -g {rng.choice([1024, 2048, 8192])}"
    volumes = [(f"-t {rng.choice(['ext2', 'ext3', 'ext4'])} {shape} -I {rng.choice([128, 256])}"
                + rng.choice(["", " -O ^resize_inode"]), f"{rng.randint(5000, 12000)}K")
               for _ in "ab"]
    filled, growth = rng.choice([0, 0.3, 0.6, 0.9]), rng.choice([1.1, 2, 5, 12, 30])
    print(seed, volumes, filled, growth)
    join_empty_volumes(*volumes[0], *volumes[1])
    assert backup_groups("joined.img")

    contents = rng.randbytes(int(filled * int(field("joined.img", "Free blocks"))) * 1024)
    write("contents", contents)
    debugfs("joined.img", ["write contents document"], writes=True)
    resize("joined.img", str(int(growth * int(field("joined.img", "Block count")))))
    assert run(PROGRAM, "cat", "/document", "joined.img").stdout == contents
