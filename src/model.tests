// A slow, plain version of the whole listing, which uses none of the program's code.
import unicode

// The words have to be lower-case ASCII, so that their bytes are in alphabetical order. A
// sentence may begin with the mark.
pub fn listing(
  sentences: [List<Text>],
  min_count: Int,
  max_length: Int,
  top: Size,
  blocked: [Text] = [],
) -> Text {
  var counts = Map<List<Text>, Int>()
  for sentence in sentences {
    for start in 0..sentence.size {
      for end in start + 1..=min(start + max_length, sentence.size) {
        counts.increment(copy sentence[start..end])
      }
    }
  }

  listed = counts.entry_list().filter(entry => {
    entry.value >= min_count and not entry.key.any(word => blocked.has(word))
  })

  in_order = listed.sorted_by(entry => {
    entry.key.map(word => {
      (-(counts.get([word]) else panic("it was counted")), word != "<s>", copy word)
    })
  })

  in_order
    .map(entry => {
      next = listed
        .filter(longer => longer.key[..longer.key.size - 1] == entry.key)
        .map(longer => (-longer.value, copy longer.key[entry.key.size]))
        .sorted()
      shown = next.first_items(top).map(((negated, word)) => "{word}:{-negated}")
      "{entry.value}\t{entry.key.join(" ")}\t{shown.join(" ")}\n"
    })
    .join("")
}

pub fn with_marks(sentences: [List<Text>]) -> List<List<Text>> {
  sentences.filter(sentence => not sentence.is_empty()).map(sentence => ["<s>"] + sentence)
}

pub fn lower_case(text: Str) -> Text { unicode.nfc(unicode.lower(text.replace("İ", "i"))) }
