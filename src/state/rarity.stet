// The recent errors, by which a word is judged rare or common.
part of state

const max_recent_errors = 1_000

data RecentError { words: Words }

// An error is counted once, however many students have it. Otherwise the words of a widespread
// problem would seem common, and count for least just when they matter most.
fn State.remember_error(edit self, error: Words) {
  if @recent_errors.all().any(row => row.value().words == error) { return }

  // Errors are filed in order, so each needs a higher key than the last. Every ASK takes a ticket
  // and every AMEND adds to `amendments`, so their sum goes up with each question.
  questions_so_far = @line.last_ticket + @amendments
  @recent_errors.insert(questions_so_far, RecentError { words: error })
  if @recent_errors.size() > max_recent_errors {
    for oldest in @recent_errors.all().limit(1).keys() { @recent_errors.remove(oldest) }
  }
}

pub fn State.rarity(self) -> Rarity {
  var rarity = Rarity.knowing_boilerplate()
  for row in @recent_errors.all() { rarity.count(row.value().words) }
  rarity
}
