#!/usr/bin/env python3
"""Drops duplicates from volumes that debugfs has filled, and has e2fsck pass what's left."""
from images import *

FLAG, EXT4 = "--drop-duplicates", "-t ext4"
FORM = bytes(i % 251 + 1 for i in range(10_000))
write("owners", b"user 0 0\ngroup 0 0\nuser 500 700\n")


def merged_lines(files, blocks, *options):
    """Merges, expects these totals, and returns each line of the list as its word and new path."""
    planned = plan(*options).stdout
    summary = merge(*options).stderr
    assert f" {files} files and folders, {blocks} data block".encode() in summary, summary
    assert read("report") == planned
    check_joined()
    lines = [line.split("\t") for line in planned.decode().splitlines()]
    assert all(line[1:3] == ["second", line[3]] for line in lines if line[0] == "duplicate")
    return [f"{word} {new}" for word, _, _, new in lines]


def cat(path):
    return run(PROGRAM, "cat", path, "a.img", "b.img").stdout


def free_space():
    return [int(field("joined.img", name)) for name in ["Free blocks", "Free inodes"]]


def make_forms():
    for image, last, year in [("a.img", b"1", 2020), ("b.img", b"2", 2021)]:
        make_volume(image, EXT4, {"/forms/a.pdf": FORM, "/forms/b.pdf": FORM[:-1] + last},
                    [f"sif /forms/{name}.pdf mtime {year}0601000000" for name in "ab"])


def modified(image, path):
    return re.search(rb"mtime: (\S+)", debugfs(image, [f"stat {path}"]))[1]


print("One form is the same, and one differs in its last byte")
make_forms()
assert "renamed /forms/a.from-second.pdf" in merged_lines(7, 12)
blocks, inodes = free_space()
make_forms()
assert merged_lines(6, 9, FLAG) == ["merged /", "merged /forms", "duplicate /forms/a.pdf",
                                    "renamed /forms/b.from-second.pdf", "merged /lost+found"]
assert free_space() == [blocks + 3, inodes + 1]
assert cat("/forms/a.pdf") == FORM and cat("/forms/b.from-second.pdf") == FORM[:-1] + b"2"

print("The first's file stays, whatever --keep-name says")
for policy in ["second", "newer"]:
    make_forms()
    was = modified("a.img", "/forms/a.pdf")
    assert was != modified("b.img", "/forms/a.pdf")
    assert merged_lines(6, 9, FLAG, "--keep-name", policy)[2:4] == [
        "duplicate /forms/a.pdf", "renamed /forms/b.from-first.pdf"]
    assert modified("joined.img", "/forms/a.pdf") == was

print("Owners, permissions, attributes and symbolic links")
same = {f"/{name}": FORM for name in "pqrs"}
make_volume("a.img", EXT4, same,
            ["sif /p uid 700", "sif /q uid 500", "sif /r mode 0100644", "symlink /t p"])
make_volume("b.img", EXT4, same, ["sif /p uid 500", "sif /q uid 500", "sif /r mode 0100600",
                                  "ea_set /s user.note hello", "symlink /t p"])
assert merged_lines(11, 21, FLAG) == ["merged /", "merged /lost+found", "duplicate /p",
                                      *(f"renamed /{name}.from-second" for name in "qrst")]

print("Zeros and a hole, empty files, and the same bytes at different paths")
# debugfs would leave a hole for zeros, so they're put in afterward.
make_volume("a.img", "-t ext2", {"/z": b"x" * 8192, "/e": b"", "/one": b"sample"},
            ["zap_block -f /z 0", "zap_block -f /z 1"])
make_volume("b.img", EXT4, {"/z": b"", "/e": b"", "/two": b"sample"}, ["sif /z size 8192"])
assert merged_lines(6, 4, FLAG) == ["merged /", "duplicate /e", "merged /lost+found",
                                    "duplicate /z"]
assert cat("/z") == bytes(8192) and cat("/one") == cat("/two") == b"sample"

print("A duplicate with another name, and one whose block of attributes another file shares")
write("note", b"n" * 500)
files, noting = {"/linked": FORM, "/noted": FORM}, "ea_set -f note /noted user.note"
make_volume("a.img", "-t ext2", files, [noting])
make_volume("b.img", "-t ext2", {**files, "/sharer": b""},
            [noting, "ln /linked /other", "sif /linked links_count 2"])
block = int(re.search(rb"File ACL: (\d+)", debugfs("b.img", ["stat /noted"]))[1])
debugfs("b.img", [f"sif /sharer file_acl {block}", "sif /sharer blocks 8",
                  f"zap_block -o 4 -l 1 -p 2 {block}"], writes=True)
assert merged_lines(6, 9, FLAG) == ["merged /", "duplicate /linked", "merged /lost+found",
                                    "duplicate /noted"]
assert cat("/other") == FORM and b"user.note (500)" in debugfs("joined.img", ["ea_list /sharer"])

print("Files of 8 TiB that are nearly all holes, and reserved space, which is freed")
for image, last in [("a.img", b"1"), ("b.img", b"2")]:
    make_volume(image, EXT4, {"/same": b"start", "/differs": b"start"},
                [f"sif /{name} size {8 << 40}" for name in ["same", "differs"]])
    block = int(debugfs(image, [f"bmap -a /differs {(8 << 28) - 1}"], writes=True).split()[-1])
    debugfs(image, [f"zap_block -o 4095 -l 1 -p {last[0]} {block}"], writes=True)
debugfs("b.img", ["fallocate /same 1 99"], writes=True)
assert merged_lines(5, 5, FLAG) == ["merged /", "renamed /differs.from-second",
                                    "merged /lost+found", "duplicate /same"]
