// The checksums of metadata_csum. Each is a CRC-32C that isn't inverted at its end. Most go on from
// a seed that depends on the volume, and on the inode that the bytes belong to.
import crc

pub data Sum { value: u32 = 0xffff_ffff }

pub fn Sum.add(self, bytes: [u8]) -> Sum { Sum { value: ~crc.crc32c(~@value, bytes) } }

pub fn Sum.add_le32(self, number: Int) -> Sum { @add(u32(number).le_bytes()) }
pub fn Sum.add_le64(self, number: Int) -> Sum { @add(u64(number).le_bytes()) }

// Adds the bytes as if the checksum that's stored among them were zeros.
pub fn Sum.add_around(self, bytes: [u8], stored_at: Size, stored_size: Size) -> Sum {
  @add(bytes[..stored_at]).add([u8(0); 4][..stored_size]).add(bytes[stored_at + stored_size..])
}

expect Sum {}.add("12345").add("6789").value == ~0xe306_9283
expect Sum {}.add_around("ab--c", 2, 2) == Sum {}.add(['a', 'b', 0, 0, 'c'])
