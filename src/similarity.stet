// Compares errors by their words, and lets a rare word count for more than a common one.
import ./words { Words }

pub type Weight = Int where 1 <= it <= 64

// How many errors have been seen, and how many of them had each word.
pub type Rarity { errors: Size = 0, counts: Map<Text, Int> = Map() }

pub fn Rarity.new() -> Rarity { Rarity {} }

// A new relay has seen too few errors to know that these words are in most of them, and would take
// any two short tracebacks for the same problem. So it starts as if it had seen them 64 times.
pub fn Rarity.knowing_boilerplate() -> Rarity {
  boilerplate = "traceback most recent call last file line in module at anonymous uncaught error"
  Rarity { errors: 64, counts: Map.of(boilerplate.words().list(), word => (copy word, 64)) }
}

pub fn Rarity.count(edit self, error: Words) {
  @errors += 1
  for word in error { @counts.increment(word) }
}

// A word that's in most errors weighs 1, and each time a word is twice as rare it weighs 1 more.
// One that hasn't been seen is as rare as one that has been seen once.
pub fn Rarity.weight(self, word: Str) -> Weight {
  one_in = @errors / max(@counts.get(word) else 0, 1)
  max(one_in.bit_width(), 1)
}

// The likeness of two errors with the very same words. It's this large so that rounding never makes
// a closer note tie with another.
const whole = 1 << 32
pub const similar_enough = whole / 2

// The weight of the words that two errors share, as a part of the weight of all their words.
pub fn Rarity.likeness(self, a: Words, b: Words) -> Int {
  spec in_both = a.keys().sum(word => if b.has(word) { @weight(word) } else { 0 })
  spec in_one = a.keys().sum(word => if b.has(word) { 0 } else { @weight(word) })
    + b.keys().sum(word => if a.has(word) { 0 } else { @weight(word) })

  claim result == if in_both == 0 { 0 } else { whole * in_both / (in_both + in_one) }

  shared = a.keys().sum(word => if b.has(word) { @weight(word) } else { 0 })
  only_in_a = a.keys().sum(word => if b.has(word) { 0 } else { @weight(word) })
  only_in_b = b.keys().sum(word => if a.has(word) { 0 } else { @weight(word) })

  // Errors with no words, such as "404" and "500", give no reason to think that they're alike.
  if shared == 0 { 0 } else { whole * shared / (shared + only_in_a + only_in_b) }
}

pub fn Rarity.is_similar(self, a: Words, b: Words) -> Bool {
  // The shared words weigh something, and at least as much as all the others.
  spec shared = a.keys().sum(word => if b.has(word) { @weight(word) } else { 0 })
  spec others = a.keys().sum(word => if b.has(word) { 0 } else { @weight(word) })
    + b.keys().sum(word => if a.has(word) { 0 } else { @weight(word) })

  claim result == (shared > 0 and shared >= others)

  // Whatever the weights, two students with the very same words are brought together, and two with
  // no word in common aren't.
  claim if a == b and not a.is_empty() { result }
  claim if result {
    any word in a { b.has(word) }
  }

  @likeness(a, b) >= similar_enough
}

// Many errors, filed by word. Comparing another with all of them looks up each of its words once.
pub type Catalog {
  total_weights: List<Int> = [],
  errors_with: Map<Text, List<Int>> = Map(),  // Positions in total_weights.
}

pub fn Catalog.new() -> Catalog { Catalog {} }

pub fn Catalog.add(edit self, error: Words, rarity: Rarity) {
  for word in error {
    @errors_with.get_or_insert(word, []).push(@total_weights.size)
  }

  @total_weights.push(error.keys().sum(word => rarity.weight(word)))
}

// The error's likeness to each of those that were added, in order.
pub fn Catalog.likenesses(self, error: Words, rarity: Rarity) -> List<Int> {
  var shared = List.filled(@total_weights.size, 0), total = 0
  for word in error {
    weight = rarity.weight(word)
    total += weight
    for at in @errors_with.get(word) else continue { shared[at] += weight }
  }

  List.filled_by(shared.size, at => {
    if shared[at] == 0 {
      0
    } else {
      whole * shared[at] / (total + @total_weights[at] - shared[at])
    }
  })
}

// Two errors have up to 600 words between them, and each weighs up to 64. Of two such fractions,
// the greater is still the greater once they're rounded.
pub proof fn rounding_makes_no_ties(shared: Int, total: Int, other_shared: Int, other_total: Int) {
  require 0 <= shared <= total <= 600 * 64, 0 <= other_shared <= other_total <= 600 * 64
  require shared * other_total > other_shared * total, total > 0, other_total > 0
  claim whole * shared / total > whole * other_shared / other_total

  spec other = whole * other_shared / other_total
  prove other * other_total <= whole * other_shared
  prove other * other_total * total <= whole * other_shared * total
}
