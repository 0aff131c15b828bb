// Writes a word's number as one to four 16-bit units, with fewer for a more frequent word.
//
// A short word is its own unit. Any other is a lead, and then trails that have 7 bits each. The
// three kinds of unit are distinct, and codes sort as their words do, so units can be the digits
// of a radix sort.
import ./vocabulary { Word }

pub type Unit = u16

pub const unit_count = 1 << 16
pub const max_units = 4

const trail_bits = 7
const first_trail = unit_count - (1 << trail_bits)
pub const first_lead = first_trail - 8192 - 4096 - 2048

// The words that have the same number of trails.
data Tier { first_lead: Int, first_word: Int }

const tiers: [Tier; max_units] = [
  Tier { first_lead: 0, first_word: 0 },
  Tier { first_lead, first_word: first_lead },
  Tier { first_lead: first_lead + 8192, first_word: first_lead + (8192 << 7) },
  Tier {
    first_lead: first_lead + 8192 + 4096,
    first_word: first_lead + (8192 << 7) + (4096 << 14),
  },
]

pub data Code { units: [Unit; max_units], size: Size }

pub fn code_of(word: Word) -> Code {
  trails = tiers[1..].count(tier => word >= tier.first_word)
  var rest = Int(word) - tiers[trails].first_word, units = [Unit(0); max_units]
  for at in reverse 1..=trails {
    units[at] = Unit(first_trail + rest % (1 << trail_bits))
    rest >>= trail_bits
  }

  units[0] = Unit(tiers[trails].first_lead + rest)
  Code { units, size: 1 + trails }
}

// A code that's being read. It's whole if no trails are `missing`, and otherwise `word` is the
// least that it could be.
pub data Partial { word: Word = 0, missing: u8 = 0 }

// Reads the next unit, which starts another word if this one is whole.
pub inline fn Partial.then(self, unit: Unit) -> Partial {
  if unit < first_lead { return Partial { word: unit } }
  if @missing > 0 {
    missing = @missing - 1
    return Partial {
      word: Word(@word + ((Int(unit) - first_trail) << (trail_bits * missing))),
      missing,
    }
  }

  trails = 1 + Int(unit >= tiers[2].first_lead) + Int(unit >= tiers[3].first_lead)
  tier = tiers[trails]
  Partial {
    word: Word(tier.first_word + ((Int(unit) - tier.first_lead) << (trail_bits * trails))),
    missing: u8(trails),
  }
}
