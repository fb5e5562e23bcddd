// The note that a merge leaves in each superblock while it's under way.
//
// It comes with a feature bit that no other program knows, so nothing will mount or "repair" a half
// written volume. It takes the place of the name of the folder where the volume was last mounted,
// which is in the same sector as that bit, so that one write sets or clears both.
//
// The superblock's checksum is in its other sector, and e2fsck would answer a wrong one by bringing
// back a backup. So a marked superblock says that it has no checksums, and the note has the truth.
import ./clashes { Side }
import ./ext/superblock {
  BlockSize, id_at, id_size, incompatible_at, last_mounted_at, superblock_size,
}
import ./merge_journal { Location }

// In a joined volume, this reserved inode owns the block with the second's marker, so that no new
// file is given it. It has no name, and e2fsck lets it have blocks.
pub const owner_inode = superblock.boot_loader_inode

const merging_bit: u32 = 0x8000_0000
const signature = "volmerge"
const marker_size = 64
const had_checksums_at = last_mounted_at + 52
const unmarked_checksum_at = last_mounted_at + 56

pub type Raw = List<u8> where it.size == superblock_size

// Both volumes get the same marker, but for `side`. A seamless volume's markers have a
// `merge_id` of 0 (see older_forms.stet).
pub data Marker { side: Side, first_id: List<u8>, journal: Location, merge_id: u64 }
  where first_id.size == id_size

pub fn volume_id(raw: Raw) -> List<u8> { raw[id_at..id_at + id_size] }

pub fn marked(raw: Raw, marker: Marker) -> Raw {
  // The marker reads back, and is all in the first sector.
  claim read(result) == marker
  claim result[512..] == raw[512..]
  claim not superblock.has_feature(result, :metadata_csum)

  Location { block_size, head, block_count, checksum } = marker.journal
  var note = concat([signature, marker.first_id])
  for word in [u32(Int(marker.side)), u32(block_size), u32(head), u32(block_count), checksum] {
    note.put_le32(word)
  }

  note.put_le64(marker.merge_id)
  plain = cleared(raw)
  has_checksums = superblock.has_feature(plain, :metadata_csum)
  note.put_le32(u32(Int(has_checksums)))
  note.put_le32(if has_checksums { superblock.checksum(plain) } else { 0 })

  var changed: List<u8> = with_note(raw, note, raw.load_le32(incompatible_at) | merging_bit)
  superblock.set_feature(edit changed, :metadata_csum, false)
  changed
}

// Returns the superblock without its marker. One that has none is left as it is.
pub fn unmarked(raw: Raw) -> Raw {
  if read(raw) is none { raw } else { cleared(raw) }
}

// Empties the marker's place, whatever is there, and puts back a checksum that a marker hid.
fn cleared(raw: Raw) -> Raw {
  var plain: List<u8> = with_note(raw, [], raw.load_le32(incompatible_at) & ~merging_bit)
  if read(raw) is not none and raw.load_le32(had_checksums_at) != 0 {
    superblock.set_feature(edit plain, :metadata_csum, true)
    plain.store_le32(superblock.checksum_at, raw.load_le32(unmarked_checksum_at))
  }

  plain
}

fn with_note(raw: Raw, note: [u8], features: u32) -> Raw {
  var changed: List<u8> = copy raw
  changed.store_le32(incompatible_at, features)
  changed[last_mounted_at..last_mounted_at + marker_size].fill(0)
  changed[last_mounted_at..last_mounted_at + note.size].copy_from(note)
  changed
}

pub fn read(raw: Raw) -> Marker? {
  if (raw.load_le32(incompatible_at) & merging_bit) == 0 { return none }
  note = try raw[last_mounted_at..last_mounted_at + marker_size].strip_prefix(signature)
  words = note[id_size..]
  Marker {
    side: try Side.all.get(words.load_le32(0)),
    first_id: note[..id_size],
    journal: Location {
      block_size: try BlockSize.of(words.load_le32(4)),
      head: words.load_le32(8),
      block_count: words.load_le32(12),
      checksum: words.load_le32(16),
    },
    merge_id: words.load_le64(20),
  }
}

// Says why a device with this marker can't be used by itself, or as the start of a volume.
pub fn explain(marker: Marker) -> Text {
  match marker.side {
    :first => "it's the first device of an unfinished merge (run that merge again)"
    :second => "it's the second device of a merge, and only makes sense after the first"
  }
}

test "a marker reads back, and is all in the first sector" (
  side: Side,
  journal: Location,
  merge_id: u64,
) {
  raw = List.filled(superblock_size, u8(1))
  marker = Marker { side, first_id: List.filled(id_size, u8(9)), journal, merge_id }
  changed = marked(raw, marker)
  expect read(changed) == marker and changed[512..] == raw[512..]
  expect read(raw) is none and read(unmarked(changed)) is none
}

test "a superblock's checksum outlasts its markers, and still shows damage" (journal: Location) {
  var raw = List.filled(superblock_size, u8(1))
  superblock.set_feature(edit raw, :metadata_csum, true)
  marker = Marker { side: :second, first_id: volume_id(raw), journal, merge_id: 7 }
  var once: List<u8> = marked(raw, marker)
  expect marked(once, marker) == once and superblock.has_feature(unmarked(once), :metadata_csum)

  (at, change) = each((0, 0), (120, 1), (600, 1))
  once[at] ^= u8(change)
  plain = unmarked(once)
  expect (plain.load_le32(superblock.checksum_at) == superblock.checksum(plain)) == (change == 0)
}
