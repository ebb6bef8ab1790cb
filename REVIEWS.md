# Reviews

## 2027-01-07, of acc60b1
I ran the built relay over TCP, and tried:
- AMEND at the edge of each limit, with odd text, cut off midway, and from guests and seated students.
- 7,200 random pastes, and tracebacks from Python 3.11 beside other compilers' messages.
- 30 students and 3 instructors at once through 40 kills. No confirmed place or question was lost.
- Data files cut short, reached through a link, opened twice, and with no room to grow.
- Wrong tokens, and eleven minutes' silence. A student in line is only cut off if they stop in the
  middle of a line.
- A full line of 290-word errors. 400 AMENDs at once took 9 seconds in all.

I saw no panic or lost data, and no bug in AMEND itself. All three bugs are in matching errors.

### Bugs
Each case is on a new relay. amina and then bosco ask on exercise 7, and grace sends NEXT.

**1. What a traceback raised is missed if its class is inside a function, or has an accent.** amina pastes

    Traceback (most recent call last):
      File "shop.py", line 4, in checkout
    main.<locals>.OutOfStock: no bolts

and bosco pastes

    Traceback (most recent call last):
      File "ex7.py", line 9, in pay
        total = sum(take_item(basket, each) for each in wanted)
    main.<locals>.OutOfStock: no bolts

- Right: bosco is invited, and the last line is shown. It's "the last thing that a Python traceback
  raised" (README.md), and by rule 7 nothing else in the paste counts.
- Seen: bosco isn't invited, and amina's error is shown as `Traceback (most recent call last):`. The same
  goes for `StockÉpuisé: plus de boulons`. Plain `OutOfStock: no bolts` works.
- It also brings the wrong students together. Have both paste amina's traceback and then the line
  `thanks`, with bosco's raising `main.<locals>.BadPrice: below zero`. He's invited, and both errors are
  shown as `thanks`. And a `StockÉpuisé` that's raised while handling `KeyError: 'price'` is shown and
  matched as the KeyError.

**2. A traceback is missed if the program had left a line unfinished.** amina pastes this, as a terminal
shows it after Ctrl-C at an `input()` prompt. bosco pastes the same without `Price? ^C`.

    Price? ^CTraceback (most recent call last):
      File "shop.py", line 4, in checkout
    KeyboardInterrupt

- Right: bosco is invited, and `KeyboardInterrupt` is shown, for the same reasons.
- Seen: he isn't, and her first line is shown. The same goes for a `StopIteration` after
  `print("Total: ", end="")`.

**3. A relative path with spaces leaves its folder's words in the error.** amina asks with
`My First App/cart.c:3:5: error: expected ';'`, and bosco with `Week Two Work/cart.c:3:5: error: expected ';'`.
- Right: bosco is invited. SPEC.md strips file names, and NOTES.md says that a path may have spaces in
  it if it begins a line.
- Seen: he isn't. With `./` before both paths, he is.

### For the owner to decide
These follow README.md or NOTES.md, but could hurt a student. I saw each of them.
1. **An AMEND in a room can misfile its note** (open question 2). amina and bosco are seated on exercise 7
   with `KeyError: 'price'`. She sends `AMEND 8 TypeError: bad operand`, and grace `SOLVE use cost`. The
   next student with the KeyError is offered nothing. One with the TypeError is offered "use cost", and
   asked to LEAVE if that solves it. This is likely whenever a fix uncovers the next error.
2. **A seated student who amends to another problem is solved with the rest** (open question 2). If bosco
   sends that AMEND, the SOLVE takes him out of the line with his new question unanswered. grace gets
   only the AMENDED that every instructor does.
3. **A first student's typo shuts guests out for good** (open question 1). amina is seated and bosco
   invited. She amends to exercise 17, and straight back to 7. He can't get into that room again, even
   by LOCK and UNLOCK.
4. **A first student's correction invites nobody who is already waiting.** amina is seated on exercise 17,
   and amends to 7, where bosco waits with her error. He isn't invited, but chantal, who asks after him, is.
5. **A compiler's closing line can be taken for the error.** Rust's `error[E0382]: borrow of moved value`
   and `error[E0308]: mismatched types` are matched, as both pastes end in `error: could not compile …`.
   So are different linker errors, by `collect2: error: ld returned 1 exit status`.
6. **A student who has begun an AMEND's paste hears nothing until its dot.** amina's TURN, grace's SAY and
   the SOLVE all passed unseen, and her AMEND then got `ERR no_ticket`, followed by those notices.
7. **A paste that ends early replaces a good question.** `AMEND 7` with the lines `F`, `.` and
   `AssertionError: 3 != 4` saves `F`, and replies OK. The rest run as commands, as they do after a
   one-line error, where a line that's just `leave` gives up the place.
8. **One student can use up the whole address's limit.** After a script's 1,000 AMENDs, which take a tenth
   of a second, a classmate's first ASK got `ERR slow_down`.

## 2027-01-07, of 294941f
The code is as the last review saw it, so its findings stand. I ran the built relay over TCP, and tried:
- Upgrading from each of the four earlier releases, with notes, seats and invitations, and then going back.
  Nothing was lost, and the old builds refuse the new data.
- Rooms that meet: ignored invitations, an instructor who has gone or been renamed, and forgotten notes.
- 500 students talking in one room while one of them doesn't read, 72,000 commands on one connection,
  and ten SIGTERMs while 20 callers asked. No line of talk or confirmed place was lost.
- Odd INSTRUCTORS, names and exercise numbers, HTTP inside a paste, and telnet's own bytes.
- Real output from IPython, doctest, unittest, asyncio, Node, Java, gcc and Rust.

I saw no panic, lost data or lost place. The bugs are again in matching errors.

### Bugs
Each case is on a new relay. amina and then bosco ask on exercise 7, and grace sends NEXT.

**1. What an IPython traceback raised is missed.** amina pastes this, from IPython 8.12, with its path shortened.

    ---------------------------------------------------------------------------
    KeyError                                  Traceback (most recent call last)
    File shop.py:3
          1 cart = {}
          2 if cart: print("Error: not empty")
    ----> 3 cart["price"]

    KeyError: 'price'

bosco pastes IPython's traceback for the one line `{}["price"]`.
- Right: bosco is invited, and `KeyError: 'price'` is shown. It's "the last thing that a Python traceback
  raised" (README.md), and by rule 7 nothing else in the paste counts.
- Seen: he isn't, and her error is shown as `2 if cart: print("Error: not empty")`.
- It also brings the wrong students together. If bosco has her first two lines and then `1/0`, he's invited.
  After `SOLVE use cost`, a student with that ZeroDivisionError is offered the note and asked to LEAVE if
  it helps. One with `KeyError: 'price'` is offered nothing.
- Two students whose different `assert` lines end in a bare `AssertionError: ` are kept apart, and LINE
  shows each error as the row of dashes. A ValueError that's raised while handling a KeyError is shown and
  matched as the KeyError.

**2. So is what a traceback raised, if all of its lines are indented or have a prefix.** bosco pastes this, and
amina pastes the same with four spaces before each line.

    Traceback (most recent call last):
      File "shop.py", line 4, in checkout
    KeyError: 'price'

    During handling of the above exception, another exception occurred:

    Traceback (most recent call last):
      File "shop.py", line 4, in checkout
    ValueError: no such item

- Right: bosco is invited, and `ValueError: no such item` is shown, for the same reasons.
- Seen: he isn't, and her error is shown as `KeyError: 'price'`. It's the same with `web-1  | ` before each line.
- `python3 -m doctest` indents its tracebacks. One that ends in `AssertionError` is shown as a row of stars,
  and isn't matched with a plain traceback that ends the same way.

**3. A file's name with spaces leaves its words in the error, if it has no folder.** This is close to the last
review's third bug. amina asks with `cart (1).c:1:20: error: expected ';'`, and bosco with
`my first shop.c:1:20: error: expected ';'`. gcc begins its lines so for such files.
- Right: bosco is invited. NOTES.md lets a file's own name have spaces if a line number ends it.
- Seen: he isn't. With `./` before both names, he is.

### For the owner to decide
These follow README.md or NOTES.md, or neither says, but they could hurt a student. I saw each of them.
1. **An abandoned room goes on taking guests, and NEXT then passes them over.** grace opens a room for amina,
   both QUIT, and the relay restarts. bosco asks with amina's error, is invited, and accepts. eric is told
   `0 waiting` and `ERR nobody`, and then gets chantal, who asked after bosco. bosco stays there until
   someone thinks to send `CLOSE grace`, and he can't leave the room without giving up his place.
2. **Classmates' thanks can push the solution out of RESUME.** amina is cut off in a room of eleven. grace says
   the fix, the other ten each SAY thanks and LEAVE, and grace sends `SOLVE as I said above`. amina's RESUME
   has the thanks and that note, but not the fix, though a late guest would have been shown it.
3. **ACCEPT and DECLINE answer whichever invitation is newest.** chantal is invited to room 2, which closes as
   she types, so she's invited to room 1. Her DECLINE turns down room 1, which by rule 9 is for good.
4. **An instructor isn't told when a colleague's NEXT takes their guest.** bosco and chantal ignore grace's
   invitation for 30 seconds, and eric's NEXT seats bosco. grace gets no notice. chantal, with the same
   error, isn't invited to eric's room.
5. **A line of the student's code can be taken for the error.** Python's SyntaxError and Node both print the
   code first. So `print("Error: no price"` or `console.error("Error:", cart.item.price);` is shown and
   compared, and a classmate with the same real error isn't invited.
6. **A sentence that begins with a route can lose all of its words.** Two students who both ask with
   `/checkout returns undefined price, see routes/cart.js` aren't matched.
7. **Smaller things keep like errors apart:** different UUIDs in `KeyError: UUID('…')`, an `é` that one
   student has as two characters, and a `File` line that a terminal broke in two. There the broken-off
   `ckout` was taken for what was raised.
8. **An instructor's pasted code runs as commands.** Of a SAY with several lines, only the first is said. A
   later line `close` closed the room, and `next` opened another.
9. **A forgotten note is still handed out.** bosco is cut off when a wrong note is left, and grace FORGETs it.
   His RESUME then shows it to him for the first time, with no sign that it was deleted.
10. **A student can look much like an instructor.** One named `instructor` is heard as
    `SAID instructor: grace: …`, and one named `grace` as `SAID grace: …`. A name may also have U+13442, a
    blank that Unicode counts as a letter, between `instructor` and `grace`. I didn't see how terminals draw it.
11. **A telnet client that negotiates first is hung up on.** With its option bytes before a good ASK, the
    reply is `ERR unknown`. A byte order mark there does the same. I sent those bytes by hand.
