// Why a volume can't be read.

pub type Fault =
  | no_volume
  | not_clean
  | not_replayed
  | has_orphans
  | unsupported(Text)
  | damaged(Text)
  | wrong_checksum(Text)
  | too_short(needed: Size, found: Size)

Fault is Shown {
  fn text(self) -> Text {
    match self {
      :no_volume => "it doesn't hold an ext2 volume, or an ext3 or ext4 one"
      :not_clean => "it's mounted, or wasn't unmounted cleanly (unmount it, and run e2fsck)"
      :not_replayed =>
        "it's mounted, or its journal has changes still to be replayed (unmount it, and run e2fsck)"
      :has_orphans =>
        "it has orphan_present, or its orphan_file isn't empty (unmount it, and run e2fsck)"
      :unsupported(what) => "it has {what}, which isn't supported"
      :damaged(what) => "it's damaged: {what} (run e2fsck)"
      :wrong_checksum(what) => "it's damaged: {what} has the wrong checksum (run e2fsck)"
      :too_short(needed, found) =>
        "the volume takes {needed} bytes and there are only {found} (is it part of a joined one?)"
    }
  }
}
