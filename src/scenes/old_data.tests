// Starts the relay on data folders that its earlier versions saved.
import server/scenarios { power_loss, start }
import ./helpers {
  ask, closed, heard, in_line, invited, leave_note, next_room, paste_a, pasted, price, run,
  said_by_grace, seated, send, teach, with_files, withdrawn,
}

with scenarios

const old_data = embed "../../test/old_data/"
const old_room = embed "../../test/old_room/"
const mixed_room = embed "../../test/mixed_room/"

fn with_saved(folder: [(Str, [u8])], scenario: fn()) {
  paths = folder.map(((name, _)) => "data/{name}")
  with_files(List.filled_by(folder.size, i => (paths[i][..], folder[i].1)), scenario)
}

// This was saved by the relay when it still compared whole pastes. On exercise 7, note 1 is on
// `paste_a`, and Bosco is waiting with another traceback that raised the same. Notes 2 to 4 are on
// exercise 8. On exercise 9, Didier is in Eric's room, and note 5 was left on his very error while
// he sat there.
fn with_old_data(scenario: fn()) { with_saved(old_data, scenario) }

test "a student and a note that were saved with a whole paste's words match its error's line" {
  with_old_data(() => {
    expect ask("chantal", pasted(paste_a)).notes == ["1 from grace, on \"{price}\": use cost"]
    power_loss()
    start([])
    expect ask("david", pasted(paste_a.replace(price, "KeyError: 'product'"))).notes == []
    teach("grace")
    expect next_room() == ["bosco", "chantal"]
  })
}

test "an old note matches the paste that it came from, whichever line is its title" {
  with_old_data(() => {
    in_node = """
      my error:
      TypeError: Assignment to constant variable.
          at checkout (/home/amina/shop.js:3:9)
          at Object.onceWrapper (node:events:628:26)
          at process.processTicksAndRejections (node:internal/process/task_queues:95:5)
      """
    expect ask("amina", pasted(in_node), exercise: 8).notes
      == [`2 from grace, on "my error:": use let`]
    expect ask("chantal", pasted(paste_a.replace(price, "AssertionError")), exercise: 8).notes
      == [`3 from grace, on "AssertionError": round it`]
    expect ask("david", pasted("my page is blank\nthe button does nothing"), exercise: 8).notes
      == [`4 from grace, on "my page is blank": load the script`]
    for name, error in Map.of_pairs([
      ("eliane", "TypeError: x is null"),
      ("fabrice", "basket"),
      ("gisele", "blank"),
    ]) {
      expect ask(name, error, exercise: 8).notes == []
    }
  })
}

test "a student who sat down before seats were timed still gets the note that they missed" {
  with_old_data(() => {
    teach("eric")
    run("eric", ["CLOSE"])
    expect send("didier", "RESUME 7c2a6e90cfe726d8669b1a8c7027a43a")
      .ends_with("- earlier: NOTE 5 from grace, on \"{price}\": use cost\n{in_line(1)}")
  })
}

// This was saved before there were late invitations. Amina is in Grace's room, Bosco is invited to
// it, and Grace has said "print the keys".
fn with_old_room(scenario: fn()) {
  with_saved(old_room, () => {
    teach("grace")
    run("bosco", ["RESUME 7777c4932831172862a15a6d6564e9b0"])
    scenario()
  })
}

test "a room from before late invitations takes no guests, and only repeats what's said since" {
  said_since = List<Text>.filled(each(0, 1), "so use that")
  with_old_room(() => {
    expect ask("chantal").told == in_line(2)
    run("grace", ["LOCK", "UNLOCK"])
    expect send("chantal", "STATUS") == in_line(2)
    for text in said_since { run("grace", ["SAY {text}"]) }
    expect send("bosco", "ACCEPT")
      == "{said_by_grace(said_since)}OK you're in room 1 with grace, amina"
    run("grace", ["CLOSE"])
    expect next_room() == ["amina", "bosco", "chantal"]
  })
}

test "a guest can get out of a room that doesn't know its first student" {
  is_amina_there = each(true, false)
  with_old_room(() => {
    if not is_amina_there { run("grace", ["DROP amina"]) }
    run("bosco", ["ACCEPT"])
    expect send("bosco", "DECLINE") == in_line(1)
  })
}

test "a student who asked before there were amendments can make one" {
  with_old_room(() => {
    expect send("bosco", "AMEND 8 cart total missing") == "{in_line(1)}\n{withdrawn(1)}"
    expect ask("chantal", "cart total missing again", exercise: 8).told == in_line(2)
    run("grace", ["SOLVE use cost"])
    expect next_room() == ["bosco", "chantal"]
  })
}

// This was saved when a seated student could amend to another problem. Grace's locked room seats
// Amina, its first student, on exercise 8, and Bosco on 7, both with the KeyError. Chantal is
// seated there on 9, and her words include "my" and "first", from her file's name.
fn with_mixed_room(scenario: fn()) {
  with_saved(mixed_room, () => {
    for name in ["grace", "eric"] { teach(name) }
    run("amina", ["RESUME a8938b8cbc464abb8457ee5dee6796ea"])
    run("bosco", ["RESUME 7ddb547aef1f895e09bf6ec5238a4dc0"])
    run("chantal", ["RESUME 58c3f97e31255d6a332831a03c0a68db"])
    scenario()
  })
}

test "students who were saved in one room on different exercises each get their own missed notes" {
  with_mixed_room(() => {
    on_seven = leave_note(price)
    on_eight = leave_note(price, exercise: 8)
    run("grace", ["CLOSE"])
    expect heard("amina") == "{closed(1)}\n{on_eight}"
    expect heard("bosco") == "{closed(1)}\n{on_seven}"
    expect heard("chantal") == closed(1)
  })
}

test "a guest who was saved on another exercise than their room's gets out with their own notes" {
  with_mixed_room(() => {
    on_seven = leave_note(price)
    _ = leave_note(price, exercise: 8)
    expect send("amina", "DECLINE").starts_with("ERR uninvited")
    expect send("bosco", "DECLINE") == "{in_line(1)}\n{on_seven}"
  })
}

test "a room that was saved with different exercises still takes guests, and is solved" {
  with_mixed_room(() => {
    expect send("amina", "AMEND 7 {price}") == seated
    expect send("bosco", "AMEND 7 {price}") == "OK you're in room 1 with grace, amina, chantal"
    run("grace", ["UNLOCK"])
    expect ask("didier").told == in_line(1)
    expect ask("esther", exercise: 8).told == invited(2, 1, "grace")
    run("esther", ["ACCEPT"])
    run("grace", ["SOLVE use cost"])
    expect send("grace", "LINE") == "- didier, exercise 7: {price}\nOK 1 in line"
  })
}

test "a seated student keeps their saved words, though the same error would now have others" {
  with_mixed_room(() => {
    expect send("chantal", "AMEND 9 my first shop.c:9: error: expected ';'") == seated
    run("chantal", ["DECLINE", "AMEND 9 my first shop.c:9: error: expected ';'"])
  })
}
