import system { FakeDisk }

with Fs, Disk, FileInfo, FileControl = FakeDisk.new()

test "a long file that's cut short while it's read is refused" {
  Fs.files["long"] = copy "word ".repeat(piece_size / 4).bytes
  var input = Input { paths: ["long"] }
  expect input.next() is some(piece) and not piece.is_last

  io.open_to_write("long").resize(piece_size)
  expect input.next() fails io.Error { reason: :busy, .. }
}

test "a text with no white space is still read in small pieces" {
  Fs.files["long"] =
    copy each("你好。", "yes,no;", "ναι;", "a1\u{fe0f}\u{20e3}").repeat(piece_size / 2).bytes
  var input = Input { paths: ["long"] }, joined = List<u8>()
  while input.next() is some(piece) {
    expect piece.bytes.size <= piece_size
    joined.extend(piece.bytes)
  }

  expect Fs.files.get("long") == joined
}
