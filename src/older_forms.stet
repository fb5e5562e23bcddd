// Past builds of this program wrote two forms of joined volume that need code of their own. Such a
// volume still opens, and a merge that was making one can still be finished.
//
// - A "seamless" volume is from before merges had ids. It has no seam, its markers have 0 for their
//   id, and the block with the second's marker is free for any file to take.
// - An "ext2-only" volume is from the builds that had ids, but didn't yet take ext3 or ext4. It has
//   a seam, but in another place.
import ./devices { View }
import ./ext/fault { Fault }
import ./ext/superblock { Geometry }
import ./ext/volume
import ./marker { Raw }

// This is where a journal's map is copied, so giving the volume a journal erases its seam. A later
// merge clears it too.
pub const ext2_only_seam_at = superblock.journal_copy_at

// Every joined volume has these features, and nothing else shows that a seamless one was joined.
pub fn looks_joined(raw: Raw) -> Bool {
  superblock.has_feature(raw, :flex_bg) and superblock.has_feature(raw, :sparse_super2)
}

// A seamless volume's second may have lost its marker. So a device can only be ruled out if it
// starts with a superblock, and that isn't marked for this first.
pub fn seamless_rules_out(first: Raw, second: View) -> Bool {
  theirs = volume.read_superblock(second) catch Fault(_) { return false }
  superblock.is_primary(theirs) and marker.read(theirs)?.first_id != marker.volume_id(first)
}

// A seamless volume doesn't say where its second starts. But until it's resized, it ends where the
// second's old volume did.
pub fn seamless_first_size(joined: Geometry, old_second: Geometry) -> Int {
  joined.size() - old_second.size()
}
