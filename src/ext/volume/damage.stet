// The checks for damage that come once every inode has been read. A volume whose bookkeeping
// disagrees with itself is refused, since a merge would then take some file's blocks for free.
part of volume

// `group_blocks` has the superblocks, descriptors, bitmaps and inode tables. A group with no block
// bitmap can't have anything else.
fn Volume.check_bitmaps(self, reader: Reader, descriptors: [Descriptor], group_blocks: BitSet) {
  claim if succeeds { found_no_wrong_checksum() }

  Geometry { blocks_per_group, inodes_per_group, .. } = @geometry()
  var used_inodes = BitSet.new()
  _ = used_inodes.add_range(1, first_ordinary_inode)
  for number, _ in @files { used_inodes.add(number) }
  if @superblock.orphan_inode() is some(number) { used_inodes.add(number) }

  for index, found in descriptors {
    start = @geometry().group_start(index)
    size = @geometry().blocks_in_group(index)
    var is_right = true
    if found.block_bitmap is some(sum) {
      blocks = reader.load_bitmap(found.place.block_bitmap, blocks_per_group, sum)
      is_right = group.bitmap_matches(blocks, @used_blocks, start, size)
    } else {
      is_right =
        @used_blocks.count_in(start, start + size) == group_blocks.count_in(start, start + size)
    }

    if found.inode_bitmap is some(sum) {
      inodes = reader.load_bitmap(found.place.inode_bitmap, inodes_per_group, sum)
      first_inode = index * inodes_per_group + 1
      is_right =
        is_right and group.bitmap_matches(inodes, used_inodes, first_inode, inodes_per_group)
    }

    if not is_right {
      fail Fault.damaged("the bitmaps of group {index} don't match what's in use")
    }
  }
}

fn Volume.check_sharing(self) {
  var users = Map<Block, Int>()
  for _, file in @files {
    if file.inode.attribute_block() is some(block) { users.increment(block) }
  }

  for block, bytes in @attribute_blocks {
    if attributes.references(bytes) != users[block] {
      fail Fault.damaged("attribute block {block} has the wrong count of users")
    }
  }
}

// Checks that the folders make one tree, and that each file is in it as often as its inode says.
fn Volume.check_links(self) {
  claim if succeeds { folder.is_tree(@tree) }

  if @tree.get(root)?.parent != root { fail Fault.damaged("it has no root folder") }
  var links = Map<InodeNumber, Int>(), waiting: List<InodeNumber> = [root]
  links[root] = 1
  while waiting.pop() is some(current) {
    invariant links.has(root)
    invariant every number, _ in @tree {
      not links.has(number) or waiting.has(number) or folder.owns_its_subfolders(@tree, number)
    }

    links.increment(current)
    entries = @tree[current].entries
    for _, target in entries {
      invariant links.has(root)
      invariant every number, _ in @tree {
        number == current
          or not links.has(number)
          or waiting.has(number)
          or folder.owns_its_subfolders(@tree, number)
      }

      invariant every name, inner in entries {
        if not _rest.has(name) and @tree.has(inner) {
          links.has(inner)
            and inner != root
            and @tree[inner].parent == current
            and every other, sibling in entries {
              other == name or _rest.has(other) or sibling != inner
            }
        }
      }

      if not @files.has(target) {
        fail Fault.damaged("inode {target} has a name, but isn't in use")
      }

      if @tree.get(target) is some(inner) {
        if links.has(target) or inner.parent != current {
          fail Fault.damaged("the folder with inode {target} is in two places")
        }

        links.increment(current)
        waiting.push(target)
      }

      links.increment(target)
    }
  }

  for number, file in @files {
    if not (links.get(number) is some(count) and @admits_links(file, count)) {
      fail Fault.damaged("inode {number} has the wrong count of links")
    }
  }
}

// Linux doesn't go back to counting when a folder with an index shrinks again.
fn Volume.admits_links(self, file: File, count: Int) -> Bool {
  is_uncounted = @superblock.has(:dir_nlink)
    and file.kind == :folder
    and file.inode.links() == inode.uncounted_links
  file.inode.links() == count
    or (is_uncounted and (count > inode.max_links or file.inode.has_index()))
}

// Looks for damage that's within one file. `read` lets that pass, since a merge can carry it over
// for e2fsck to find, and one that has begun has to be finished.
pub fn Volume.check_files(self) {
  for number, file in @files {
    if not @has_right_size(file) { fail Fault.damaged("inode {number} has the wrong size") }
    if not @has_right_hashes(file.inode) {
      fail Fault.damaged("an attribute of inode {number} has the wrong hash")
    }
  }
}

// As e2fsck has it, the last written block may start at the file's end, but no later.
fn Volume.has_right_size(self, file: File) -> Bool {
  file.inode.has_verity()
    or not file.map.has_written_from(Int(file.inode.size()) + 1, @geometry().block_size)
}
