// Looks at the superblock of one of a merge's two devices, and blames that device for any fault.
import ./clashes { Side }
import ./devices { Devices, Unusable }
import ./ext/fault { Fault }
import ./ext/superblock { Superblock }
import ./ext/volume
import ./marker { Raw }

pub fn unusable(side: Side, take reason: Text) -> Unusable {
  Unusable { device: Int(side), reason }
}

// Returns it as it's stored, with any marker.
pub fn raw_superblock(pair: Devices, side: Side) -> Raw {
  volume.read_superblock(pair.only(Int(side))) catch Fault(fault) { fail unusable(side, "{fault}") }
}

pub fn parse(raw: Raw, side: Side) -> Superblock {
  superblock.parse(raw) catch Fault(fault) { fail unusable(side, "{fault}") }
}
