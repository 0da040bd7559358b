// Choosing the unit for a long list of portions. A bad choice only wastes time or room.

part of tally

// These are rules of thumb, so measure with bench/main.stet before changing one.

// A list keeps its unit if it's more than this many times as long as the other. The short one's
// amounts may then turn into fractions, which only pays if there are far fewer of them.
const dwarfing_ratio = 4

// A shared denominator may take this many times the words of the probabilities' own, on average.
// Where the odds are fixed it's hardly larger than those, and where they differ it soon passes
// this.
const most_denominator_growth = 1.5

// It may take this many words besides. A denominator that fits in an Int counts as 0 words, so
// otherwise such lists could never share one that's a little larger.
const spare_denominator_words = 2.0

// Returns the unit in which two lists are quickest to add up.
fn unit_for_sum(a: Scaled, b: Scaled) -> Fraction {
  claim result.value().top > 0

  if a.dwarfs(b) { return a.unit }
  if b.dwarfs(a) { return b.unit }
  common = common_denominator(a, b) else Whole(1)
  fraction.from_whole(Whole(1)).over(common)
}

// Whether it's quicker to put the other list in this one's unit than to rewrite this one. That
// stops being so once the unit is so large that cancelling against it costs more.
fn Scaled.dwarfs(self, other: Scaled) -> Bool {
  dwarfing_ratio * other.portions.size < @portions.size and @unit.bottom.words() <= @portions.size
}

// This is none if it would be far larger than the probabilities' own, as when each has different
// odds. Then a list's room would grow with the square of its size.
fn common_denominator(a: Scaled, b: Scaled) -> Whole? {
  claim if result is some(common) { common.value() > 0 }

  mean_words = (a.words() + b.words()) / F64(a.portions.size + b.portions.size)
  most_words = spare_denominator_words + most_denominator_growth * mean_words
  common = (try a.denominator(most_words)).lcm(try b.denominator(most_words))
  if F64(common.words()) > most_words { none } else { common }
}

// Returns about how many words the probabilities' own denominators take, in all.
fn Scaled.words(self) -> F64 {
  var words = F64(@unit.bottom.words()) * F64(@portions.size)
  for portion in @portions {
    if portion.amount.bottom is :large(_) { words += F64(portion.amount.bottom.words()) }
  }

  words
}

// Returns a denominator that all the probabilities share, or none if that takes too many words.
fn Scaled.denominator(self, most_words: F64) -> Whole? {
  claim if result is some(common) { common.value() > 0 }

  var common = Whole(1)
  for portion in @portions {
    if portion.amount.bottom is :small(1) { continue }
    common = common.lcm(portion.amount.bottom)
    if F64(common.words()) > most_words { return none }
  }

  @unit.over(common).bottom
}

// Returns the greatest factor of `total` that goes into every multiple, or none if that's 1.
fn Scaled.common_factor(self, total: Whole) -> Whole? {
  proved require total.value() > 0
  claim if result is some(common) { common.value() > 0 }

  var common = total
  for portion in @portions {
    if portion.amount.bottom is not :small(1) { return none }
    common = portion.amount.top.gcd(common)
    if common is :small(1) { return none }
  }

  common
}
