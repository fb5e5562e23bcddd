import system { FakeDisk }
import ./browse
import ./samples { Item, Shape, file, image, pair_of }

with Fs, Disk, FileInfo, FileControl = FakeDisk.new()

// Returns the volume's first file, and what `cat` prints of it.
fn first_file(view: View, source: Volume) -> (Contents, List<u8>) {
  var printed = List<u8>()
  browse.read_contents(view, source, source.files[11], piece => printed.extend(piece))
  (of(view, source, source.files[11]), printed)
}

// Compares the first file of each image. It has to agree with what `cat` prints of them.
fn compare(first_image: [u8], second_image: [u8]) -> Bool {
  pair = pair_of(first_image, second_image)
  (ours, printed) = first_file(pair.devices.only(0), pair.first)
  (theirs, printed_too) = first_file(pair.devices.only(1), pair.second)
  expect are_same(ours, theirs) == (printed == printed_too)
  expect are_same(theirs, ours) == (printed == printed_too)
  are_same(ours, theirs)
}

fn holding(text: Str, shape: Shape = Shape {}) -> List<u8> { image([file("/f", text)], shape) }

test "files are the same only if they have the same size" {
  expect compare(holding(""), holding(""))
  expect not compare(holding(each("", "a", "a\0\0")), holding("a\0"))
}

test "one byte makes a difference wherever it is, unless it's past the end" {
  size = 2 * piece_size + 1500
  stored = holding("x".repeat(size), Shape { blocks: 2200, blocks_per_group: 4096 })
  start = stored.find_bytes("xxxx") else panic("the file is there")
  at = each(0, 1023, 1024, piece_size - 1, piece_size, 2 * piece_size, size - 1, size)
  var changed = copy stored
  changed[start + at] ^= 1
  expect compare(stored, changed) == (at == size)
}

// A reserved block has other bytes on the device.
type Piece = text | zeros | ends_with_one | hole | reserved

fn of_pieces(pieces: [Piece], size: Size, has_extents: Bool) -> List<u8> {
  blocks = pieces.map(piece => match piece {
    :zeros => "\0".repeat(1024)
    :ends_with_one => "1".pad_start(1024, '\0')
    :text | :hole | :reserved => "x".repeat(1024)
  })

  var item = file("/f", blocks.join("")[..size])
  for position, piece in pieces {
    if piece == :reserved and has_extents {
      item.unwritten.push(position)
    } else if piece is :hole | :reserved {
      item.holes.push(position)
    }
  }

  image([item], Shape { has_extents })
}

test "zeros are the same whether they're written, reserved or a hole" {
  (ours, theirs) = (each(Piece.all), each(Piece.all))
  are_zeros = [ours, theirs].all(piece => piece is :zeros | :hole | :reserved)
  for position in 0..3 {
    var first = List.filled(3, Piece.text), second = List.filled(3, Piece.text)
    (first[position], second[position]) = (ours, theirs)
    expect compare(of_pieces(first, 3072, true), of_pieces(second, 3072, true))
      == (are_zeros or ours == theirs)
  }
}

test "any two layouts compare as what `cat` prints of them does" (
  drawn: List<(Piece, u8)>,
  cut: u8,
  has_extents: [Bool; 2],
) {
  // The second mostly differs in how it stores its zeros, so that many pairs are the same.
  ours = drawn.first_items(20).map(((piece, _)) => piece)
  theirs = drawn.first_items(20).map(((piece, choice)) => {
    if choice % 16 == 15 { return Piece.all[Int(choice) / 16 % 5] }
    if piece is :text | :ends_with_one { return piece }
    [Piece.zeros, :hole, :reserved][Int(choice) % 3]
  })

  size = max(ours.size * 1024 - Int(cut), 0)
  _ = compare(of_pieces(ours, size, has_extents[0]), of_pieces(theirs, size, has_extents[1]))
}
