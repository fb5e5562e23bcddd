// Why `are_same` passes over no byte.
part of contents

spec fn Contents.is_stretch(self, at: Int, stretch: Stretch) -> Bool {
  every inner in at..at + stretch.size {
    if stretch.address is some(start) {
      @address(inner) == start + inner - at
    } else {
      @address(inner) is none
    }
  }
}

spec fn Contents.has_bytes(self, disk: [u8], from: Stretch, count: Int, bytes: [u8]) -> Bool {
  bytes.size == count and every i in 0..count {
    if from.address is some(start) {
      disk.get(@view.start + start + i) == bytes[i]
    } else {
      bytes[i] == 0
    }
  }
}

proof fn none_overlap(runs: [Run], count: Int) {
  require 0 <= count <= runs.size
  require every i in 1..runs.size { runs[i - 1].position + runs[i - 1].count <= runs[i].position }
  claim every j in 0..count {
    every i in 0..j { runs[i].position + runs[i].count <= runs[j].position }
  }

  if count > 0 { none_overlap(runs, count - 1) }
}
