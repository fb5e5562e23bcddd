import io
import system { FakeDisk }

with Fs, Disk, FileInfo, FileControl = FakeDisk.new()

fn two_devices(access: Access) -> Devices {
  io.save("a", "0123")
  io.save("b", "456789")
  open(["a", "b"], access)
}

test "a read sees the devices end to end" {
  devices = two_devices(:look)
  at = each(0..=10)
  size = each(0..=10 - at)
  expect devices.joined().read(at, size) == "0123456789".bytes[at..at + size]
  expect devices.only(1).size == 6 and devices.only(1).read(1, 2) == "56".bytes
}

test "a write is split where the devices meet" {
  two_devices(:change).write(3, "xyz")
  expect io.read_text("a") == "012x" and io.read_text("b") == "yz6789"
}

test "devices that are being changed can't be opened again" {
  _held = two_devices(:change)
  expect open(["b"], each(Access.all)) fails io.Error { reason: :busy, .. }
}

test "a device that shrinks is noticed" {
  devices = two_devices(:look)
  io.open_to_write("b").resize(1)
  expect devices.read(0, 10) fails io.Error { reason: :changed, .. }
}
