// Chooses the spelling in which each word is printed.
import ./spellings { Spellings }

// Each list has an item for each spelling in the text. `standard` is the number of its word's
// standard form, `typed` is that of the same form with its capitals kept, and `counts` says how
// often it's used after the first word of a sentence.
//
// Returns, for the number of each standard form, that of the word's usual spelling.
pub fn usual_spellings(
  spellings: Spellings,
  standard: [u32],
  typed: [u32],
  counts: [u32],
) -> List<u32> {
  require standard.size == counts.size, typed.size == counts.size

  // A word is never printed as another. It's in lower case unless one of its spellings is more
  // frequent than that.
  claim every word, best in result {
    best == word
      or (uses(best, typed, counts) > uses(word, typed, counts)
        and any number, form in typed { form == best and standard[number] == word })
  }

  // None of its spellings is more frequent, or ties with a winner that has capitals and is later.
  claim every number, form in typed {
    result.get(standard[number]) is some(best)
      and (uses(form, typed, counts) < uses(best, typed, counts)
        or (uses(form, typed, counts) == uses(best, typed, counts)
          and (best == standard[number]
            or not spellings.spelling(best).less(spellings.spelling(form)))))
  }

  var totals = List.filled(spellings.limit(), u32(0))
  for number, form in typed {
    invariant every other, total in totals { total == uses(other, typed[..number], counts) }

    totals[form] += counts[number]
  }

  // Lower case leads at first, so another spelling has to be more frequent to take its place.
  var usual = List.filled_by(spellings.limit(), number => u32(number))
  for number, form in typed {
    word = standard[number]
    best = usual[word]
    if totals[form] > totals[best]
        or (totals[form] == totals[best] and best != word and is_later(form, best, spellings)) {
      usual[word] = form
    }
  }

  usual
}

// How often a form is used, in all the ways that it's typed.
spec fn uses(form: Int, typed: [u32], counts: [u32]) -> Int {
  range_list(0, typed.size).sum(at => if typed.get(at) == form { counts.get(at) else 0 } else { 0 })
}

// The order of UTF-8's bytes is Unicode's order.
fn is_later(number: u32, other: u32, spellings: Spellings) -> Bool {
  claim result == spellings.spelling(other).less(spellings.spelling(number))

  spellings.with_spelling(
    number,
    ours => spellings.with_spelling(other, theirs => theirs.less(ours)),
  )
}
