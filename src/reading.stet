// Reads the input a piece at a time, and scans the pieces on all cores.
import cores
import io
import ./chunks
import ./corpus { Block, Builder, Corpus, Scanner }
import ./vocabulary { Threshold }
import ./words { LineBreak, NotUtf8 }

const piece_size = 256 << 10  // A piece and the commonest spellings fit in a core's own cache.

// A byte that isn't part of a UTF-8 character.
pub data BadByte { file: Text, offset: Int }

// Reads the files in order. A path of none is standard input.
pub fn read(take paths: List<Path?>, line_break: LineBreak, min_count: Threshold) -> Corpus {
  with Scanners = Pool {} {
    (builder, _) = cores.fold_stream(
      Input { paths },
      Input.next,
      :in_order,
      Builder.new(),
      (take piece) => scan(piece, line_break),
      (edit builder, take scanned) => {
        builder.add(take scanned.blocks)
        if scanned.is_last { builder.end_text() }
      },
    )

    builder.finish(Scanners.take_all(), min_count)
  }
}

// `reader` is open while there's more of the file before `paths[opened]`.
type Input { paths: List<Path?>, opened: Size = 0, reader: io.Reader? = none }

data Piece { bytes: List<u8>, file: Text, offset: Int, is_last: Bool }

fn Input.next(edit self) -> Piece? {
  var reader = @reader.take() else {
    if @opened == @paths.size { return none }
    @opened += 1
    io.reader_or_stdin(@paths[@opened - 1])
  }

  var wanted = piece_size
  loop {
    is_last = reader.fill(wanted) < wanted
    buffered = reader.buffered()
    end = if is_last { buffered.size } else { last_division(buffered) }
    if is_last or end > 0 {
      var bytes = List<u8>()
      bytes.reserve_exact(end + chunks.max_padding)
      bytes.extend(buffered[..end])
      piece = Piece { bytes, file: reader.name, offset: reader.position(), is_last }
      reader.skip(end)
      if not is_last { @reader = reader }
      return piece
    }

    wanted = 2 * buffered.size
  }
}

// Returns 0 if the bytes can't be divided anywhere.
fn last_division(bytes: [u8]) -> Size {
  for at in reverse 0..bytes.size {
    if words.can_divide(bytes, at) { return at }
  }

  0
}

data Scanned { blocks: List<Block>, is_last: Bool }

fn scan(take piece: Piece, line_break: LineBreak) -> Scanned {
  var scanner = Scanners.lend()
  blocks = scanner.scan(take piece.bytes, line_break) catch NotUtf8(bad) {
    fail BadByte { file: piece.file, offset: piece.offset + bad.offset }
  }

  Scanners.put_back(scanner)
  Scanned { blocks, is_last: piece.is_last }
}

// The scanners that no core is using. A core nearly always gets back the one that it just had.
port Scanners {
  lend() -> Scanner
  put_back(take scanner: Scanner)
  take_all() -> List<Scanner>
}

locked type Pool { idle: List<Scanner> = [], made: Size = 0 }

Pool is Scanners {
  fn lend(edit self) -> Scanner {
    @idle.pop() else {
      @made += 1
      Scanner.new(@made - 1)
    }
  }

  fn put_back(edit self, take scanner: Scanner) { @idle.push(scanner) }

  fn take_all(edit self) -> List<Scanner> { @idle.take() }
}
