// Upgrades the problems that were saved when whole pastes were compared, so that their notes suit
// students who are now compared by one line.
part of notes

pub Problem is store.Row {
  version = 2

  fn upgrade(take old: ProblemV1) -> Problem {
    from_whole_paste(old.exercise, old.headline, old.words)
  }
}

// This had the words of the whole paste. Its headline was the last thing raised, or else the first
// line with a label, even "my error:", or else the first line.
data ProblemV1 { exercise: Exercise, headline: Text, words: Words }
pub ProblemV1 is store.Row

// The paste itself wasn't kept, so its error's line is only known if that's the headline.
fn from_whole_paste(exercise: Exercise, headline: Str, pasted: Words) -> Problem {
  own = words.of(headline)
  is_cut = headline.ends_with("…")
  is_traceback = pasted.has_all(words.of(error_line.heading))

  // A traceback that was cut short got the paste's first line as its headline, and one such as
  // "help" looks like something raised. Words are kept in the order that they came, so if the
  // paste's words begin with the headline's, that may be what happened.
  may_be_first_line = own.all(word => own.position(word) == pasted.position(word))
  is_line = if is_traceback {
    error_line.could_be_raised(headline) and not may_be_first_line
  } else {
    error_line.names_an_error(headline)
  }

  if is_line and not is_cut { return Problem { exercise, headline, words: own } }
  may_hide_line = is_cut or is_traceback or has_label(headline)
  Problem { exercise, headline, words: pasted, may_hide_line }
}

// A headline such as "my error:" names no error itself, but a later line of its paste may have.
fn has_label(line: Str) -> Bool {
  lower = line.lower_ascii()
  error_line.labels.any(label => lower.contains(label))
}
