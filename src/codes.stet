// Writes a word's number as one to four 16-bit units, with fewer for a more frequent word.
//
// A short word is its own unit. Any other is a lead, and then trails that have 7 bits each. The
// three kinds of unit are distinct, and codes sort as their words do, so units can be the digits
// of a radix sort.
import ./vocabulary { Word }

pub type Unit = u16

pub const unit_count = 1 << 16
pub const max_units = 4

const trail_bits = 7
const first_trail = unit_count - (1 << trail_bits)
pub const first_lead = first_trail - 8192 - 4096 - 2048

// The words that have the same number of trails.
data Tier { first_lead: Int, first_word: Int }

const tiers: [Tier; max_units] = [
  Tier { first_lead: 0, first_word: 0 },
  Tier { first_lead, first_word: first_lead },
  Tier { first_lead: first_lead + 8192, first_word: first_lead + (8192 << 7) },
  Tier {
    first_lead: first_lead + 8192 + 4096,
    first_word: first_lead + (8192 << 7) + (4096 << 14),
  },
]

pub data Code { units: [Unit; max_units], size: Size }

pub fn code_of(word: Word) -> Code {
  claim 1 <= result.size <= max_units and result.units[..result.size] == units_for(word)
  claim never panics

  trails = tiers[1..].count(tier => word >= tier.first_word)
  var rest = Int(word) - tiers[trails].first_word, units = [Unit(0); max_units]
  for at in reverse 1..=trails {
    units[at] = Unit(first_trail + rest % (1 << trail_bits))
    rest >>= trail_bits
  }

  units[0] = Unit(tiers[trails].first_lead + rest)
  Code { units, size: 1 + trails }
}

// A code that's being read. It's whole if no trails are `missing`, and otherwise `word` is the
// least that it could be.
pub data Partial { word: Word = 0, missing: u8 = 0 } where missing < max_units

// Reads the next unit, which starts another word if this one is whole.
pub inline fn Partial.then(self, unit: Unit) -> Partial {
  claim result.reading() == @reading().then(unit)

  if unit < first_lead { return Partial { word: unit } }
  if @missing > 0 {
    missing = @missing - 1
    return Partial {
      word: Word(@word + ((Int(unit) - first_trail) << (trail_bits * missing))),
      missing,
    }
  }

  trails = 1 + Int(unit >= tiers[2].first_lead) + Int(unit >= tiers[3].first_lead)
  tier = tiers[trails]
  Partial {
    word: Word(tier.first_word + ((Int(unit) - tier.first_lead) << (trail_bits * trails))),
    missing: u8(trails),
  }
}

// The code of a word, with its limits written out.
pub spec fn units_for(word: Word) -> [Unit] {
  if word < 51_072 { return [Unit(word)] }
  if word < 1_099_648 {
    rest = word - 51_072
    return [Unit(51_072 + rest / 128), trail(rest)]
  }

  if word < 68_208_512 {
    rest = word - 1_099_648
    return [Unit(59_264 + rest / 16_384), trail(rest / 128), trail(rest)]
  }

  rest = word - 68_208_512
  [Unit(63_360 + rest / 2_097_152), trail(rest / 16_384), trail(rest / 128), trail(rest)]
}

spec fn trail(rest: Int) -> Unit { Unit(65_408 + rest.floor_mod(128)) }

// What a `Partial` is to a proof, which has to give some meaning to any units at all.
pub spec data Reading { word: Int, missing: Int }

pub spec fn Partial.reading(self) -> Reading { Reading { word: @word, missing: @missing } }

pub spec fn Reading.then(self, unit: Unit) -> Reading {
  if unit < 51_072 { return Reading { word: unit, missing: 0 } }
  if @missing > 0 {
    place = if @missing == 1 { 1 } else if @missing == 2 { 128 } else { 16_384 }
    return Reading { word: @word + (unit - 65_408) * place, missing: @missing - 1 }
  }

  if unit < 59_264 {
    return Reading { word: 51_072 + (unit - 51_072) * 128, missing: 1 }
  }

  if unit < 63_360 {
    return Reading { word: 1_099_648 + (unit - 59_264) * 16_384, missing: 2 }
  }

  Reading { word: 68_208_512 + (unit - 63_360) * 2_097_152, missing: 3 }
}

// The last word in some units.
pub spec fn read(units: [Unit]) -> Reading {
  claim 0 <= result.missing < max_units

  last = units.last() else return Reading { word: 0, missing: 0 }
  read(units[..units.size - 1]).then(last)
}

// After any whole words, a code reads back as its word, and isn't whole until its last unit.
pub proof fn reads_back(earlier: [Unit], word: Word) {
  require read(earlier).missing == 0
  claim read(earlier + units_for(word)) == Reading { word, missing: 0 }
  claim every size in 1..units_for(word).size {
    read(earlier + units_for(word)[..size]).missing > 0
  }
}

// Codes sort as their words do, and first differ at a unit that they both have.
pub proof fn sorts_as_words_do(a: Word, b: Word) {
  require a < b
  claim any at in 0..min(units_for(a).size, units_for(b).size) {
    units_for(a)[..at] == units_for(b)[..at] and units_for(a)[at] < units_for(b)[at]
  }
}

// No part of a word looks like the cut, and no trail looks like the start of a word.
pub proof fn units_are_distinct(word: Word) {
  claim units_for(word).has(0) == (word == 0)
  claim every at, unit in units_for(word) { (unit >= first_trail) == (at > 0) }
}
