#!/usr/bin/env python3
"""Merges nearly full volumes whose inodes differ in size, so that the first's tables can't stay."""
import re
from images import *

OPTIONS = "-t ext2 -b 1024 -g 4096 -N 2048 -O ^resize_inode"
WARNING = b"warning: the merge leaves 2,035 free inodes, where the two volumes had 4,072\n"
write_owners()


def free_inodes(image):
    return int(re.search(rb"Free inodes: +(\d+)", run("dumpe2fs", "-h", image).stdout)[1])


# These leave 250 and 260 free blocks on each. With 260, the largest tables only just fit.
for first_size, second_size in [(7633, 7378), (7623, 7368)]:
    make_volume("a.img", f"{OPTIONS} -I 128", {"/a": b"x" * (first_size << 10)}, size="8M")
    make_volume("b.img", f"{OPTIONS} -I 256", {"/b": b"x" * (second_size << 10)}, size="8M")
    assert free_inodes("a.img") + free_inodes("b.img") == 4072
    assert plan().stderr.startswith(WARNING)
    assert merge().stderr.startswith(WARNING)
    check_joined()
    assert free_inodes("joined.img") == 2035
