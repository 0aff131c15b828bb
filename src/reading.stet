// Reads the input a piece at a time, and scans the pieces on all cores.
import cores
import io
import ./blocklist { Blocked }
import ./chunks
import ./corpus { Builder, Corpus }
import ./pool
import ./scanners { Scanner }
import ./segments { Segment }
import ./vocabulary { Threshold }
import ./words { LineBreak, NotUtf8, Style }

const piece_size = 256 << 10  // A piece and the commonest spellings fit in a core's own cache.

locked port Scanners = pool.Pool<Scanner>

// A byte that isn't part of a UTF-8 character.
pub data BadByte { file: Text, offset: Int }

// A line of a block list that's refused.
pub data BadLine { file: Text, line_number: Int, problem: blocklist.Problem }

// Returns the words of all the block lists.
pub fn read_blocked(paths: [Path]) -> Blocked {
  // No problem with a block list is passed over.
  claim if succeeds {
    io.open never failed and io.File.read_all never failed and blocklist.parse never failed
  }

  var blocked = Blocked()
  for path in paths {
    file = io.open(path)
    text = file.read_all()
    listed = blocklist.parse(text) catch e {
      match e {
        NotUtf8(bad) => fail BadByte { file: file.name, offset: bad.offset }
        blocklist.BadLine(bad) => fail BadLine {
          file: file.name,
          line_number: bad.line_number,
          problem: bad.problem,
        }
      }
    }

    blocked.add_all(listed)
  }

  blocked
}

// Reads the files in order. A path of none is standard input.
pub fn read(
  take paths: List<Path?>,
  line_break: LineBreak,
  style: Style,
  min_count: Threshold,
  blocked: Blocked,
) -> Corpus {
  // No problem with the input is passed over.
  claim if succeeds {
    io.open never failed
      and io.open_stdin never failed
      and io.File.stat never failed
      and io.File.read_exact never failed
      and io.Reader.fill never failed
      and words.split never failed
      and Builder.add never failed
  }

  with Scanners = pool.new() {
    (builder, _) = cores.fold_stream(
      Input { paths },
      Input.next,
      :in_order,
      Builder.new(style),
      (take piece) => scan(piece, line_break, style),
      (edit builder, take scanned) => {
        builder.add(scanned.segments)
        if scanned.is_last { builder.end_text() }
      },
    )

    builder.finish(Scanners.take_all(), min_count, blocked)
  }
}

// A long file is read straight into each piece, which spares two copies.
type Source = long_file(io.File, size: Size) | stream(io.Reader)

fn open(path: Path?) -> Source {
  file = if path is some(name) {
    io.open(name)
  } else {
    io.open_stdin() else return :stream(io.stdin())
  }

  stat = file.stat()
  if stat.kind is :file and stat.size > piece_size {
    :long_file(file, stat.size)
  } else {
    :stream(file.into_reader())
  }
}

fn Source.name(self) -> Str {
  match self {
    :long_file(file, _) => file.name
    :stream(reader) => reader.name
  }
}

// Returns fewer bytes than are wanted only at the end. `offset` can't be less than it was last
// time.
fn Source.read(edit self, offset: Size, wanted: Size) -> List<u8> {
  match edit self {
    :long_file(file, size) =>
      file.read_exact(offset, min(wanted, size - offset)) else fail file.error(:busy)
    :stream(reader) => {
      reader.skip(offset - reader.position())
      _ = reader.fill(wanted)
      copy reader.buffered().first_items(wanted)
    }
  }
}

// `source` is the file before `paths[opened]`, if that goes on past `offset`.
type Input { paths: List<Path?>, opened: Size = 0, source: Source? = none, offset: Size = 0 }

data Piece { bytes: List<u8>, file: Text, offset: Size, is_last: Bool }

fn Input.next(edit self) -> Piece? {
  var source = @source.take() else {
    if @opened == @paths.size { return none }
    (@opened, @offset) = (@opened + 1, 0)
    open(@paths[@opened - 1])
  }

  var wanted = piece_size
  loop {
    var bytes = source.read(@offset, wanted)
    is_last = bytes.size < wanted
    end = if is_last { bytes.size } else { last_division(bytes[..wanted - chunks.max_padding]) }
    if is_last or end > 0 {
      bytes.truncate(end)
      piece = Piece { bytes, file: source.name(), offset: @offset, is_last }
      @offset += end
      if not is_last { @source = source }
      return piece
    }

    wanted *= 2
  }
}

// Returns 0 if the bytes can't be divided anywhere.
fn last_division(bytes: [u8]) -> Size {
  for at in reverse 0..bytes.size {
    if words.can_divide(bytes, at) { return at }
  }

  0
}

data Scanned { segments: List<Segment>, is_last: Bool }

fn scan(take piece: Piece, line_break: LineBreak, style: Style) -> Scanned {
  Piece { bytes, file, offset, is_last } = take piece
  var text = bytes
  segments = pool.borrow(
    Scanners,
    id => Scanner.new(id, style),
    (edit scanner) => scanner.scan(text.take(), line_break),
  ) catch NotUtf8(bad) {
    fail BadByte { file, offset: offset + bad.offset }
  }

  Scanned { segments, is_last }
}
