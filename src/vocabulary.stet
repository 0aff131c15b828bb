// Numbers the frequent words, most frequent first.
import parallel
import unicode
import ./spellings { Spellings }

// A word's number. Numbers start at 1.
pub type Word = u32

// This stands in for a sentence end or a rare word. No phrase goes past it.
pub const cut: Word = 0

// How often a word or a phrase must occur to be listed.
pub type Threshold = Int where it >= 1

// A word's number indexes each list. The cut has no text, and a count of 0.
pub type Vocabulary {
  pub readonly texts: List<Text>,
  pub readonly counts: List<u32>,
  pub readonly alphabetical_ranks: List<u32>,
}

// `counts` says how often each spelling occurs. Spellings that differ only in form, such as "The"
// and "the", are one word. Also returns the word of each spelling, which is the cut if it's rare.
pub fn number_words(
  take spellings: Spellings,
  counts: [u32],
  min_count: Threshold,
) -> (Vocabulary, List<Word>) {
  require counts.size == spellings.limit()

  standard = add_standard_spellings(edit spellings)
  var totals = List.filled(spellings.limit(), u32(0))
  for number in 1..counts.size { totals[standard[number]] += counts[number] }

  var frequent = List<Int>()
  for number in 1..totals.size {
    if totals[number] >= min_count { frequent.push(number) }
  }

  sort_alphabetically(edit frequent, spellings)

  // The sort is stable, so words with equal counts stay in alphabetical order.
  var ranks = List.filled_by(frequent.size, rank => rank)
  ranks.sort_by_int(rank => -Int(totals[frequent[rank]]))

  var vocabulary = Vocabulary { texts: [""], counts: [0], alphabetical_ranks: [0] }
  var words = List.filled(totals.size, cut)
  for rank in ranks {
    number = frequent[rank]
    words[number] = u32(vocabulary.texts.size)
    vocabulary.texts.push(text_of(spellings.spelling(number)))
    vocabulary.counts.push(totals[number])
    vocabulary.alphabetical_ranks.push(u32(rank))
  }

  (vocabulary, standard.map(number => words[number]))
}

// Returns the number of each spelling's standard form, and adds the forms that aren't there yet.
fn add_standard_spellings(edit spellings: Spellings) -> List<u32> {
  List.filled_by(spellings.limit(), number => {
    if number == 0
        or spellings.spelling(number).all(byte => byte < 0x80 and byte is not 'A'..='Z') {
      return u32(number)
    }

    spellings.add(standard_form(text_of(spellings.spelling(number))))
  })
}

// Lower case, with composed accents, straight apostrophes and no soft hyphens.
fn standard_form(spelling: Str) -> Text {
  if spelling.is_ascii() { return spelling.lower_ascii() }
  unicode.nfc(unicode.lower(spelling.replace("’", "'").replace("\u{ad}", "")))
}

fn sort_alphabetically(edit numbers: List<Int>, spellings: Spellings) {
  var entries = parallel.map(numbers, number => {
    (alphabetical_key(text_of(spellings.spelling(number))), number)
  })

  entries.sort_by(entry => entry.0[..])
  numbers = entries.map(entry => entry.1)
}

// Words are compared without their accents first, and as they're written if that's a tie.
fn alphabetical_key(word: Str) -> Text {
  if word.is_ascii() { return "{word} {word}" }

  var key = ""
  for c in unicode.nfd(word).chars {
    if base_letters(c) is some(letters) { key.add(letters) } else { key.push_char(c) }
  }

  "{key} {word}"
}

// What to sort by in place of an accent, or of a letter that Unicode doesn't take apart.
table base_letters(c: Char) -> Str? {
  '\u{300}'..='\u{36f}' => ""
  'æ'                   => "ae"
  'đ' or 'ð'            => "d"
  'ı'                   => "i"
  'ł'                   => "l"
  'ø'                   => "o"
  'œ'                   => "oe"
  'ß'                   => "ss"
  else                  => none
}

fn text_of(spelling: [u8]) -> Str { spelling.utf8() else panic("words are split from UTF-8") }
