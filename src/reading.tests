import system { FakeDisk }

with Fs, Disk, FileInfo, FileControl = FakeDisk.new()

test "a long file that's cut short while it's read is refused" {
  Fs.files["long"] = copy "word ".repeat(piece_size / 4).bytes
  var input = Input { paths: ["long"] }
  expect input.next() is some(piece) and not piece.is_last

  io.open_to_write("long").resize(piece_size)
  expect input.next() fails io.Error { reason: :busy, .. }
}
