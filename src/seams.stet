// The seam is what a joined volume's superblock records of its second device: where that starts,
// and the id of the merge. The second's marker has the same id, which ties the two together.
import xxh { Xxh64 }
import ./ext/superblock { Block }
import ./ext/volume { Volume }
import ./older_forms

// This is the far end of the superblock's padding, which other tools leave as they find it.
const seam_at = 996
const signature = "joinedto"

// `second_start` is in bytes.
pub data Seam { second_start: Size, merge_id: u64 }

// This works even on a superblock that `superblock.parse` refuses, such as a mounted one.
pub fn read(raw: [u8]) -> Seam? {
  places = [older_forms.ext2_only_seam_at, seam_at]
  fields = try places.filter_map(at => raw[at..].strip_prefix(signature)).first()
  Seam { second_start: try Size.of(try fields.le_i64(0)), merge_id: try fields.le64(8) }
}

pub fn write(edit raw: [u8], seam: Seam) {
  raw[seam_at..seam_at + 8].copy_from(signature)
  raw.store_le64(seam_at + 8, u64(seam.second_start))
  raw.store_le64(seam_at + 16, seam.merge_id)
}

// The id is a hash of the old bookkeeping and the new, so the same merge always writes the same
// bytes.
pub fn merge_id(first: Volume, second: Volume, written: Map<Block, List<u8>>) -> u64 {
  var hash = Xxh64.new()
  add_volume(edit hash, first)
  add_volume(edit hash, second)
  for block, bytes in written { add(edit hash, [block], bytes) }
  hash.digest()
}

fn add_volume(edit hash: Xxh64, source: Volume) {
  add(edit hash, [source.files.size, source.tree.size], source.superblock.raw)
  for place in source.groups {
    add(edit hash, [place.block_bitmap, place.inode_bitmap, place.inode_table], [])
  }

  for number, file in source.files {
    add(edit hash, [number, file.map.runs.size], file.inode.raw)
    for run in file.map.runs {
      add(edit hash, [run.position, run.start, run.count, Int(run.is_written)], [])
    }
  }

  for number, folder in source.tree {
    for name, target in folder.entries { add(edit hash, [number, target], name) }
  }

  for block, bytes in source.attribute_blocks { add(edit hash, [block], bytes) }
}

fn add(edit hash: Xxh64, numbers: [Int], bytes: [u8]) {
  for number in numbers { hash.add(u64(number).le_bytes()) }
  hash.add(u64(bytes.size).le_bytes())
  hash.add(bytes)
}
