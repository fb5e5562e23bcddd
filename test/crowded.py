#!/usr/bin/env python3
"""Merges nearly full volumes whose inodes differ in size, so that the first's tables can't stay."""
from images import *

OPTIONS = "-g 4096 -N 2048 -O ^resize_inode"
write_owners()

# These leave 250 and 260 free blocks on each. With 260, the largest tables only just fit.
for first_size, second_size in [(7633, 7378), (7623, 7368)]:
    make_small("a.img", {"/a": b"x" * (first_size << 10)}, f"{OPTIONS} -I 128")
    make_small("b.img", {"/b": b"x" * (second_size << 10)}, f"{OPTIONS} -I 256")
    merge()
    join_and_check()
