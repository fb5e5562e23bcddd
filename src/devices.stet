// The simulated devices, which are image files. Placed end to end, they're one run of bytes.
import io
import ./patch { Patch }

type Device { file: io.File, size: Size }

pub type Devices { list: List<Device> }

pub type Access = look | change

// One of the devices can't be used. `device` is its index.
pub data Unusable { device: Size, reason: Text }

// Locks each device until the result is dropped, and fails if another run has one.
pub fn open(paths: [Path], access: Access) -> Devices {
  var list = List<Device>()
  for path in paths {
    file = if access == :change { io.open_to_write(path, create: false) } else { io.open(path) }
    file.lock(wait: 0s, shared: access == :look)
    size = file.size()
    list.push(Device { file, size })
  }

  Devices { list }
}

// Returns where the device with this index starts. One past the last gives where they all end.
pub fn Devices.start_of(self, index: Size) -> Size {
  claim if index == 1 { result == @first_size() }

  @list[..index].sum(device => device.size)
}

pub spec fn Devices.first_size(self) -> Int {
  if @list.is_empty() { 0 } else { @list[0].size }
}

spec fn Devices.size_before(self, index: Int) -> Int {
  require 0 <= index <= @list.size

  @list[..index].sum(device => device.size)
}

pub fn Devices.size(self) -> Size { @start_of(@list.size) }

// Returns where each device starts, after the first.
pub fn Devices.joints(self) -> List<Size> { List.filled_by(@list.size - 1, i => @start_of(i + 1)) }

// Calls `visit` for each device that has some of these bytes, with where they are on that device,
// and which part of the range they are.
fn Devices.each_piece<E>(self, at: Size, size: Size, visit: fn(io.File, Size, Size, Size) fails E) {
  require at + size <= @size()

  var start = 0
  for device in @list {
    from = max(at, start)
    to = min(at + size, start + device.size)
    if from < to { visit(device.file, from - start, from - at, to - at) }
    start += device.size
  }
}

pub fn Devices.read(self, at: Size, size: Size) -> List<u8> {
  var bytes = List.filled(size, u8(0))
  @read_into(at, edit bytes)
  bytes
}

pub fn Devices.read_into(self, at: Size, edit bytes: [u8]) {
  @each_piece(at, bytes.size, (file, offset, from, to) => {
    if file.read_at(offset, edit bytes[from..to]) < to - from { fail file.error(:changed) }
  })
}

pub fn Devices.write(self, at: Size, bytes: [u8]) {
  // Each piece goes to its own place on the device that has it, and no byte is left out.
  claim before io.File.write_at(file, offset, piece) {
    any index, device in @list {
      from = @size_before(index) + offset - at
      file.name == device.file.name
        and 0 <= offset <= device.size - piece.size
        and 0 <= from <= bytes.size - piece.size
        and piece == bytes[from..from + piece.size]
    }
  }

  claim if succeeds {
    every index, device in @list {
      start = @size_before(index)
      from = max(at, start)
      to = min(at + bytes.size, start + device.size)
      from >= to or any io.File.write_at(file, offset, piece) returned _ {
        file.name == device.file.name and start + offset == from and piece.size == to - from
      }
    }
  }

  claim never uses files except [io.File.write_at]

  @each_piece(at, bytes.size, (file, offset, from, to) => file.write_at(offset, bytes[from..to]))
}

pub fn Devices.sync(self) {
  claim if succeeds {
    every device in @list {
      any io.File.sync(file) returned _ { file.name == device.file.name }
    }
  }

  claim never uses files except [io.File.sync]

  for device in @list { device.file.sync() }
}

// The part of the devices that a volume is read from.
pub type View {
  devices: read Devices,
  pub readonly start: Size,
  pub readonly size: Size,
  patch: read Patch? = none,
}

pub fn Devices.only(self, index: Size) -> View {
  View { devices: self, start: @start_of(index), size: @list[index].size }
}

pub fn Devices.joined(self) -> View { View { devices: self, start: 0, size: @size() } }

// The joined devices as they'll be once the patch has been written.
pub fn Devices.preview(self, patch: Patch) -> View { View { ..@joined(), patch } }

// Returns all but its first `count` bytes, which may leave none.
pub fn View.after(self, count: Size) -> View {
  skipped = min(count, @size)
  View { ..self, start: @start + skipped, size: @size - skipped }
}

pub fn View.read(self, at: Size, size: Size) -> List<u8> {
  var bytes = List.filled(size, u8(0))
  @read_into(at, edit bytes)
  bytes
}

pub fn View.read_into(self, at: Size, edit bytes: [u8]) {
  require at + bytes.size <= @size

  @devices.read_into(@start + at, edit bytes)
  if @patch is some(patch) { patch.overlay(@start + at, edit bytes) }
}
