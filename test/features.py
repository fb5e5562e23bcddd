#!/usr/bin/env python3
"""Merges volumes that have each kind of file and bookkeeping, and asks debugfs what's there."""
import os
import re
import struct
from images import *

M = 1 << 20


def access_list(users, groups):
    """Returns a list in the form that the system calls use."""
    nobody = 0xFFFFFFFF
    rules = [(1, 6, nobody), *((2, p, n) for n, p in users), (4, 4, nobody),
             *((8, p, n) for n, p in groups), (16, 6, nobody), (32, 0, nobody)]
    return struct.pack("<I", 2) + b"".join(struct.pack("<HHI", *rule) for rule in rules)


def attribute(path, name):
    debugfs("joined.img", [f"ea_get -f value {path} {name}"])
    return read("value")


def stat(path):
    return debugfs("joined.img", [f"stat {path}"]).decode()


def named_rules(path):
    rules = struct.iter_unpack("<HHI", attribute(path, "system.posix_acl_access")[4:])
    return [rule for rule in rules if rule[0] in (2, 8)]


for top in "ab":
    for folder in ["shared", f"only-{top}"]:
        for i in range(400):
            write(f"{top}/{folder}/{i}-{top if i % 4 else 'both'}.pdf", f"{top} {i}".encode())
write("b/one", b"two names")
os.link("b/one", "b/shared/other")
os.symlink("one", "b/short")
os.symlink("only-b/" + "./" * 50 + "1-b.pdf", "b/long")
os.mkfifo("b/pipe")
for name in ["small-list", "large-list"]:
    write(f"b/{name}", b"secret")
with open("b/sparse", "wb") as sparse:
    for at in [20_000, 500_000, 70 * M]:  # One byte under each level of pointers
        sparse.seek(at)
        sparse.write(b"x")

for first, second in [("ext2", "ext2"), ("ext4", "ext4"), ("ext3", "ext4")]:
    make_image("a.img", "a", 12 * M, "-b 1024", first)
    make_image("b.img", "b", 12 * M, "-b 1024", second)
    many = [(n, n % 8) for n in range(100, 130)]
    write("small", access_list([(100, 4), (101, 6)], [(100, 4)]))
    write("large", access_list(many, []))
    debugfs("b.img", [
        "sif /one uid 70000", "sif /one gid 100", "mknod device c 8 1",
        "ea_set -f small /small-list system.posix_acl_access", "ea_set /small-list user.case 42",
        "ea_set -f large /large-list system.posix_acl_access",
        "ea_set -f large /shared system.posix_acl_default",
    ], writes=True)

    # Three folders share that attribute block, and one is merged away. e2fsck mends the counts.
    block = re.search(rb"File ACL: (\d+)", debugfs("b.img", ["stat /shared"]))[1].decode()
    debugfs("b.img", ["mkdir /x", "mkdir /y", f"sif /x file_acl {block}",
                      f"sif /y file_acl {block}"], writes=True)
    for image in ["a.img", "b.img"]:
        run("e2fsck", "-fyD", image, codes=(0, 1))
        assert b"Root node dump" in debugfs(image, ["htree /shared"])

    # Someone who's only named in an access control list has to be in the table too.
    table = "user 70000 80000\ngroup 100 7\n" + "".join(f"user {n} {999 - n}\n" for n, _ in many)
    write_owners(table.replace("user 129 870\n", ""))
    before = read("a.img"), read("b.img")
    assert merge(codes=(1,)).stderr == b"volmerge: owners: the table has no line for user 129\n"
    assert (read("a.img"), read("b.img")) == before and not os.path.exists("report")

    write_owners(table)
    merge("--accept-access-changes")
    check_joined()

    assert re.search(r"User: +80000 +Group: +7 .*Links: 2", stat("/shared/other"), re.S)
    assert "number: 08:01" in stat("/device") and "FIFO" in stat("/pipe")
    assert 'dest: "one"' in stat("/short")
    assert run(PROGRAM, "cat", "/long", "a.img", "b.img").stdout.decode() == os.readlink("b/long")
    debugfs("joined.img", ["dump /sparse sparse"])
    assert read("sparse") == read("b/sparse")
    assert named_rules("/small-list") == [(2, 6, 898), (2, 4, 899), (8, 4, 7)]
    assert named_rules("/large-list") == [(2, p, 999 - n) for n, p in reversed(many)]
    assert "File ACL: 0" not in stat("/x") and "File ACL: 0" in stat("/shared")
    assert attribute("/small-list", "user.case") == b"42"

    report = read("report").decode().splitlines()
    assert "merged-access-differs\tsecond\t/shared\t/shared" in report
    assert sum(line.startswith("renamed") for line in report) == 100
    is_indexed = b"Root node dump" in debugfs("joined.img", ["htree /only-a"])
    assert is_indexed == (first == second)  # Gaining checksums costs a folder its index.

    # A joined volume can be merged again.
    os.rename("joined.img", "a.img")
    make_image("b.img", "a", 12 * M, "-b 1024", second)
    merge()
    check_joined()
    os.remove("report")

make_image("a.img", "a", 12 * M, "-b 1024")
for options, message in [
    ("-b 2048", b"one volume's blocks have 1024 bytes, and the other's have 2048"),
    ("-b 1024 -O quota", b"b.img: it has the feature quota, which isn't supported"),
]:
    make_image("b.img", "a", 12 * M, options)
    assert merge(codes=(1,)).stderr == b"volmerge: " + message + b"\n"
