// Compares errors by their words, and lets a rare word count for more than a common one.
import ./words { Words }

pub type Weight = Int where 1 <= it <= 64

// How many errors have been seen, and how many of them had each word.
pub type Rarity { errors: Size = 0, counts: Map<Text, Int> = Map() }

pub fn Rarity.new() -> Rarity { Rarity {} }

pub fn Rarity.count(edit self, error: Words) {
  @errors += 1
  for word in error { @counts.increment(word) }
}

// A word that's in most errors weighs 1, and each time a word is twice as rare it weighs 1 more.
// One that hasn't been seen is as rare as one that has been seen once.
pub fn Rarity.weight(self, word: Str) -> Weight {
  one_in = @errors / max(@counts.get(word) else 0, 1)
  max(one_in.bit_width(), 1)
}

// The weight of the words that two errors share, as a percentage of the weight of all their words.
pub fn Rarity.likeness(self, a: Words, b: Words) -> Int {
  var shared = 0, total = 0
  for word in a {
    weight = @weight(word)
    total += weight
    if b.has(word) { shared += weight }
  }

  for word in b {
    if not a.has(word) { total += @weight(word) }
  }

  // Errors with no words, such as "404" and "500", give no reason to think that they're alike.
  if total == 0 { 0 } else { 100 * shared / total }
}

pub fn Rarity.is_similar(self, a: Words, b: Words) -> Bool { @likeness(a, b) >= 50 }
