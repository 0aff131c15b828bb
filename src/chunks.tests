import ./samples { tricky_text }
import ./words

fn chunks_of(text: Str, line_break: LineBreak = :is_space) -> List<Text> {
  found = find(copy text.bytes, line_break)
  var chunks = List<Text>()
  for at in 0..text.size {
    if (found.starts[at / 64] >> (at % 64)) & 1 == 1 { chunks.push(found.chunk(at).utf8_lossy()) }
  }

  chunks
}

fn tokens_of(text: Str, line_break: LineBreak) -> List<Text> {
  words.split(text, line_break).map(token => token.bytes_in(text).utf8_lossy())
}

test "chunks are the same wherever a row ends" {
  text = " ".repeat(each(0..=64)) + "Don't-- “go”, 3.5 A.b\n \r\nc\nd"
  expect chunks_of(text) == ["don't", "“go”", "3.5", "a", "", "b", "", "c", "d"]
}

test "a semicolon after a Greek word is a sentence's end wherever a row ends" {
  text = " ".repeat(each(0..=64)) + "a; τι;é; ἀ\u{301}\u{301};; α ;"
  expect chunks_of(text) == ["a", "τι", "", "é", "ἀ\u{301}\u{301}", "", "α"]
}

test "a line break is one break wherever a row ends" {
  kind = each("\r", "\r\n", "\r".repeat(130) + "\n", "\u{b}", "\u{85}", "\u{2028}")
  for padding in 0..=64 {
    text = " ".repeat(padding) + "a'{kind}b{kind}\t{kind}é{kind}"
    expect chunks_of(text) == ["a", "b", "", "é"]
    expect chunks_of(text, :ends_sentence) == ["a", "", "b", "", "", "é", ""]
  }
}

test "the rarer line breaks are those of the plain splitter, apart from LF and CR LF" {
  var wrong = List<Int>()
  for code in 0..=0x10ffff {
    c = Char.of(u32(code)) else continue
    bytes = concat(["{c}", "  "])
    is_rarer = words.is_line_break(c) and c != '\n'
    if starts_rarer_break(bytes[0], bytes[1], bytes[2]) != is_rarer { wrong.push(code) }
  }

  expect wrong == []
  expect not starts_rarer_break('\r', '\n', ' ')
}

test "splitting each chunk gives what splitting the whole text does" (
  line_break: LineBreak,
  seed: Int,
) {
  text = tricky_text(seed)
  tokens = chunks_of(text, line_break).flat_map(chunk => {
    if chunk.is_ascii() { [copy chunk] } else { tokens_of(chunk, line_break) }
  })

  expect tokens == tokens_of(text.lower_ascii(), line_break)
}

test "keeping the capitals changes no chunk's place or size" (line_break: LineBreak, seed: Int) {
  text = tricky_text(seed, "aAzZ1é'-.,@[`\{\u{1}\u{1a} \n")
  plain = find(copy text.bytes, line_break)
  typed = find(copy text.bytes, line_break, :as_typed)
  expect typed.starts == plain.starts and typed.inside == plain.inside
  expect typed.text.starts_with(text)
}
