// Joined volumes in the forms that past builds wrote, which src/older_forms.stet describes.
import server/scenarios { CommandResult, run_command, write_file }
import ../main {
  bytes_of, expect_all_refuse, expect_joined, join, merge_command, not_belonging, refusal,
  second_image, with_tool,
}
import ../offsets
import ../samples { Shape, file, image }

with scenarios

const marker_inode = 5

test "an ext2-only volume's seam is found, until a later merge replaces it" {
  with_tool(() => {
    join("a", "b")
    var first = bytes_of("a")
    for i in 0..offsets.seam_size {
      first.swap(offsets.superblock(:ext2_only_seam) + i, offsets.superblock(:seam) + i)
    }

    write_file("a", first)
    expect_joined()
    write_file("d", second_image())
    expect_all_refuse("a", "d", "d: {not_belonging}")

    write_file("both", bytes_of("a") + bytes_of("b"))
    write_file("c", image([file("/c", "six")]))
    join("both", "c")
    expect run_command("cat /c both c") == CommandResult { stdout: "six" }
    expect_all_refuse("both", "d", "d: {not_belonging}")
  })
}

// Joins two samples, and takes away the seam, the merge's id and the marker's inode.
fn join_seamless(first: Str, second: Str) {
  join(first, second)
  var whole = bytes_of(first) + bytes_of(second)
  for (at, size) in [
    (offsets.superblock(:seam), offsets.seam_size),
    (offsets.device_size + offsets.superblock(:marker_merge_id), 8),
    (offsets.inode_start(marker_inode), 128),
  ] {
    whole[at..at + size].fill(0)
  }

  whole[offsets.device_size + offsets.block_bitmap] ^= 1  // This frees the marker's block.
  write_file(first, whole[..offsets.device_size])
  write_file(second, whole[offsets.device_size..])
}

test "a seamless pair works, even once its marker is gone" {
  with_tool(() => {
    join_seamless("a", "b")
    expect run_command(merge_command)
      == CommandResult { stderr: "these volumes were already joined\n" }
    expect_joined()

    scenarios.main_host().edit_disk(disk => {
      disk.files["b"][offsets.superblock_start..offsets.superblock_end].fill('x')
    })

    expect_joined()
  })
}

test "a seamless pair's first device is never asked for a size, since that's only a guess" {
  with_tool(() => {
    join_seamless("a", "b")
    (first_growth, volume_growth) = each((1, 0), (0, 7), (1, 7))
    var first = bytes_of("a") + List.filled(first_growth * 1024, u8(0))
    (joined_blocks, second_group_start) = (114, 65)
    first.store_le32(offsets.superblock(:block_count), u32(joined_blocks + volume_growth))
    for block in joined_blocks..joined_blocks + volume_growth {
      bit = block - second_group_start
      scenarios.main_host().edit_disk(disk => {
        disk.files["b"].grow_by(1024, 0)
        disk.files["b"][offsets.block_bitmap + bit / 8] ^= u8(1) << (bit % 8)
      })
    }

    write_file("a", first)
    expect run_command(merge_command)
      == if first_growth == 0 {
        CommandResult { stderr: "these volumes were already joined\n" }
      } else {
        refusal("a: either it or the joined volume has changed its size since the merge")
      }
  })
}

test "a seamless pair's first is refused with a volume, or with a second marked for another id" {
  with_tool(() => {
    join_seamless("a", "b")
    write_file("c", image([], Shape { id: 3 }))
    write_file("d", second_image())
    expect_all_refuse("a", "d", "d: {not_belonging}")
    join_seamless("c", "d")
    expect_all_refuse("a", "d", "d: {not_belonging}")
  })
}
