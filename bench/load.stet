// Prints English-like text to time the program on: `load WORDS SEED`.
// Every seed draws on the same words and stock phrases, so several files make one body of text.
import io
import random { Rng }

const vocabulary_size = 650_000  // With capitals, that makes about a million spellings.
const stock_size = 200_000

const letters = "eeeeeeeeeeeetttttttttaaaaaaaaooooooooiiiiiiinnnnnnnsssssshhhhhhrrrrrr"
  + "ddddllllcccuuummwwffggyyppbvkjxqz"

const accented: List<Text> = ["é", "è", "ü", "ñ", "ö", "ç"]

// Draws from `0..n` by Zipf's law, so the chance of k is about 1 / (k + 1) of the chance of 0.
fn zipf(edit rng: Rng, n: Int) -> Int {
  (0.6 * ((F64(n) / 0.6).ln() * rng.float()).exp() - 0.6).to_int_clamped(0, n - 1)
}

// Rarer words are longer.
fn spelling(edit rng: Rng, rank: Int) -> Text {
  var word = ""
  for at in 0..1 + rank.bit_width() / 4 + rng.between(1, 2 + rank.bit_width() / 3) {
    if at > 0 and rank > 100 and rng.chance(0.006) {
      word.add(accented[rng.below(accented.size)])
    } else {
      word.push(letters[rng.below(letters.size)])
    }
  }

  if rank > 20 and rng.chance(0.03) {
    word.add(if rng.chance(0.5) { "’s" } else { "'t" })
  }

  word
}

type Language { words: List<Text>, stock_phrases: List<List<Int>> }

fn Language.new() -> Language {
  var rng = random.new(0), words = Set<Text>()
  while words.size < vocabulary_size { words.add(spelling(edit rng, words.size)) }
  stock_phrases = List.filled_by(stock_size, _ => {
    List.filled_by(rng.between(2, 6), _ => zipf(edit rng, vocabulary_size))
  })

  Language { words: words.keys(), stock_phrases }
}

// Returns the sentence and its number of words, of which about a third are in stock phrases.
fn Language.sentence(self, edit rng: Rng) -> (Text, Int) {
  size = rng.between(2, 25)
  var ranks = List<Int>(), text = ""
  while ranks.size < size {
    if rng.chance(0.12) {
      ranks.extend(@stock_phrases[zipf(edit rng, stock_size)])
    } else {
      ranks.push(zipf(edit rng, vocabulary_size))
    }
  }

  for at, rank in ranks[..size] {
    word = @words[rank]
    if at > 0 {
      text.add(if rng.chance(0.07) { ", " } else if rng.chance(0.03) { "\n" } else { " " })
    }

    text.add(if at == 0 { word[..1].upper_ascii() + word[1..] } else { word })
  }

  text.add(if rng.chance(0.8) { "." } else if rng.chance(0.5) { "?" } else { "!" })
  text.add(if rng.chance(0.7) { " " } else if rng.chance(0.7) { "\n" } else { "\n\n" })
  (text, size)
}

fn main() {
  [some(wanted), some(seed)] = Env.args().map(arg => arg.to_int()) else {
    panic("usage: load WORDS SEED")
  }

  language = Language.new()
  var rng = random.new(seed), written = 0
  io.with_stdout(print => {
    while written < wanted {
      (text, size) = language.sentence(edit rng)
      print(text)
      written += size
    }
  })
}
