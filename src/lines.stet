// Formats the listing. A line has a count, a phrase and its continuations, with tabs between them.
//
// Short fields are copied at a fixed size, and whatever is too much is written over by the next.
import ./continuations { Continuation, Likeliest }
import ./parts { max_words }
import ./phrases { Phrase, has_families }
import ./vocabulary { Vocabulary, Word, label_size }

const slack = 64  // This much room is kept past a field, for its fixed size and a separator.

// The lines of the phrases that have at least `min_length` words.
pub simd fn of_phrases(
  found: [Phrase],
  min_length: Int,
  vocabulary: Vocabulary,
  max_continuations: Size,
) -> List<u8> {
  proved require has_families(found)

  var out = List.filled(32 * found.size + slack, u8(0)), size: Size = 0
  var likeliest = Likeliest.new(max_continuations)

  // A phrase of n words starts with `prefix[..prefix_sizes[n - 1]]`.
  var prefix = List.filled(2 * slack, u8('\t'))
  var prefix_sizes: [Size; max_words + 1] = [1; max_words + 1]
  for index, phrase in found {
    if index + 16 < found.size { vocabulary.labels.prefetch(found[index + 16].last_word) }
    prefix_size = prefix_sizes[phrase.length - 1]
    if phrase.length >= min_length {
      size = put_number(edit out, size, phrase.count)
      size = put_prefix(edit out, size, prefix, prefix_size)
      size = put_word(edit out, size, phrase.last_word, vocabulary, '\t')
      if phrase.family > 1 {
        likeliest.find(found[index..], vocabulary)
        size = put_continuations(edit out, size, likeliest.best, vocabulary)
      }

      out[size] = '\n'
      size += 1
    }

    if phrase.family > 1 {
      prefix_sizes[phrase.length] =
        put_word(edit prefix, prefix_size, phrase.last_word, vocabulary, ' ')
    }
  }

  out.truncate(size)
  out
}

// The line of a phrase that's one word.
pub fn of_word(word: Word, best: [Continuation], vocabulary: Vocabulary) -> List<u8> {
  var out = List<u8>()
  var size = put_number(edit out, 0, vocabulary.counts[word])
  out[size] = '\t'
  size = put_word(edit out, size + 1, word, vocabulary, '\t')
  size = put_continuations(edit out, size, best, vocabulary)
  out.truncate(size)
  out.push('\n')
  out
}

// Each of the rest writes at `at`, and returns where the next field goes.
inline fn put_continuations(
  edit out: List<u8>,
  at: Size,
  best: [Continuation],
  vocabulary: Vocabulary,
) -> Size {
  var end = at
  for next in best {
    end = put_word(edit out, end, next.word, vocabulary, ':')
    end = put_number(edit out, end, next.count)
    out[end] = ' '
    end += 1
  }

  end - Int(not best.is_empty())
}

inline fn put_word(
  edit out: List<u8>,
  at: Size,
  word: Word,
  vocabulary: Vocabulary,
  separator: u8,
) -> Size {
  label = vocabulary.labels[word]
  var end = at + label.size
  if label.size <= label_size {
    make_room(edit out, at)
    out[at..at + label_size].copy_from(label.bytes)
  } else {
    end = put_bytes(edit out, at, vocabulary.text(word))
  }

  out[end] = separator
  end + 1
}

inline fn put_prefix(edit out: List<u8>, at: Size, prefix: [u8], size: Size) -> Size {
  if size > slack { return put_bytes(edit out, at, prefix[..size]) }

  make_room(edit out, at)
  out[at..at + slack].copy_from(prefix[..slack])
  at + size
}

// Each has the digits in its low bytes, and how many there are in the highest.
const small_numbers: List<u32> = List.filled_by(1000, n => {
  u32("{n}".bytes.load_le64_padded()) | (u32("{n}".size) << 24)
})

inline fn put_number(edit out: List<u8>, at: Size, number: u32) -> Size {
  if number >= 1000 { return put_bytes(edit out, at, "{number}") }

  make_room(edit out, at)
  out.store_le32(at, small_numbers[number])
  at + (small_numbers[number] >> 24)
}

fn put_bytes(edit out: List<u8>, at: Size, bytes: [u8]) -> Size {
  end = at + bytes.size
  make_room(edit out, end)
  out[at..end].copy_from(bytes)
  end
}

inline fn make_room(edit out: List<u8>, at: Size) {
  if at + slack > out.size { grow(edit out, at + slack) }
}

fn grow(edit out: List<u8>, size: Size) { out.grow_to(size + size / 4, 0) }
