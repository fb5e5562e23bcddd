#!/usr/bin/env python3
"""Merges a deep tree of extents, and reserved space, on devices that were full of other bytes."""
from images import *

K, M = 1 << 10, 1 << 20
OPTIONS = "-t ext4 -b 4096 -g 4096 -E nodiscard,lazy_itable_init=1"
write_owners()
write("r", b"hello\n")
with open("s", "wb") as scattered:
    for i in range(2000):
        scattered.seek(i * 8 * K)
        scattered.write(b"%4d" % i * K)


def leaves(image, path):
    """Returns the position, the first block and the last of each extent, and if it's unwritten."""
    found = re.findall(rb"\((\d+)(?:-\d+)?(\[u\])?\):(\d+)-?(\d*)",
                       debugfs(image, [f"stat {path}"]))
    return [(int(at), int(low), int(high or low), bool(u)) for at, u, low, high in found]


def expect_contents(*devices):
    assert run(PROGRAM, "cat", "/r", *devices).stdout == b"hello\n" + bytes(size - 6)
    assert run(PROGRAM, "cat", "/s", *devices).stdout == read("s")


# With the smaller size, all that's reserved is past the file's end.
for device, size, options in [
    ("b.img", 409_600, ""), ("b.img", 6, ""), ("a.img", 409_600, ""),
    ("b.img", 409_600, "-O ^metadata_csum,uninit_bg"),
    ("a.img", 409_600, "-O ^metadata_csum,uninit_bg"),
]:
    offset = 16384 if device == "b.img" else 0
    for image in ["a.img", "b.img"]:
        write(image, b"\xa5" * 64 * M)
        run("mke2fs", "-qF", *OPTIONS.split(), *options.split() * (image == device), image)
    debugfs(device, ["write r r", "fallocate r 1 99", f"sif r size {size}", "write s s"],
            writes=True)
    assert b"[INODE_UNINIT, BLOCK_UNINIT]" in run("dumpe2fs", device).stdout
    assert b" 2/ 2 " in debugfs(device, ["dump_extents /s"])
    before = {path: leaves(device, path) for path in ["/r", "/s"]}
    expect_contents(device)

    assert b" 2,100 data blocks " in merge().stderr
    check_joined()
    expect_contents("a.img", "b.img")

    # With a backup superblock, e2fsck reads every inode, whatever the descriptors say.
    backup = re.search(rb"Backup superblock at (\d+)", run("dumpe2fs", "joined.img").stdout)[1]
    check("joined.img", "-b", backup.decode(), "-B", "4096")
    for path, found in before.items():
        assert leaves("joined.img", path) == [
            (at, low + offset, high + offset, u) for at, low, high, u in found]

    joined = read("joined.img")
    reserved = [joined[low * 4 * K:(high + 1) * 4 * K]
                for _, low, high, u in leaves("joined.img", "/r") if u]
    assert b"".join(reserved) == b"\xa5" * 99 * 4 * K
    listed = run(PROGRAM, "list", "a.img", "b.img").stdout.splitlines()
    assert [line.split(b"\t")[4] for line in listed] == [b"/lost+found", b"/r", b"/s"]
