# Reviews

## 2027-01-07, of acc60b1
I ran the built relay over TCP, and tried:
- AMEND at the edge of each limit, with odd text, cut off midway, and from guests and seated students.
- 7,200 random pastes, and tracebacks from Python 3.11 beside other compilers' messages.
- 30 students and 3 instructors at once through 40 kills. No confirmed place or question was lost.
- Data files cut short, reached through a link, opened twice, and with no room to grow.
- Wrong tokens, and eleven minutes' silence. A student in line is only cut off if they stop in the
  middle of a line.
- A full line of 290-word errors. 400 AMENDs at once took 9 seconds in all.

I saw no panic or lost data, and no bug in AMEND itself. All three bugs are in matching errors.

### Bugs
Each case is on a new relay. amina and then bosco ask on exercise 7, and grace sends NEXT.

**1. What a traceback raised is missed if its class is inside a function, or has an accent.** amina pastes

    Traceback (most recent call last):
      File "shop.py", line 4, in checkout
    main.<locals>.OutOfStock: no bolts

and bosco pastes

    Traceback (most recent call last):
      File "ex7.py", line 9, in pay
        total = sum(take_item(basket, each) for each in wanted)
    main.<locals>.OutOfStock: no bolts

- Right: bosco is invited, and the last line is shown. It's "the last thing that a Python traceback
  raised" (README.md), and by rule 7 nothing else in the paste counts.
- Seen: bosco isn't invited, and amina's error is shown as `Traceback (most recent call last):`. The same
  goes for `StockÉpuisé: plus de boulons`. Plain `OutOfStock: no bolts` works.
- It also brings the wrong students together. Have both paste amina's traceback and then the line
  `thanks`, with bosco's raising `main.<locals>.BadPrice: below zero`. He's invited, and both errors are
  shown as `thanks`. And a `StockÉpuisé` that's raised while handling `KeyError: 'price'` is shown and
  matched as the KeyError.

**2. A traceback is missed if the program had left a line unfinished.** amina pastes this, as a terminal
shows it after Ctrl-C at an `input()` prompt. bosco pastes the same without `Price? ^C`.

    Price? ^CTraceback (most recent call last):
      File "shop.py", line 4, in checkout
    KeyboardInterrupt

- Right: bosco is invited, and `KeyboardInterrupt` is shown, for the same reasons.
- Seen: he isn't, and her first line is shown. The same goes for a `StopIteration` after
  `print("Total: ", end="")`.

**3. A relative path with spaces leaves its folder's words in the error.** amina asks with
`My First App/cart.c:3:5: error: expected ';'`, and bosco with `Week Two Work/cart.c:3:5: error: expected ';'`.
- Right: bosco is invited. SPEC.md strips file names, and NOTES.md says that a path may have spaces in
  it if it begins a line.
- Seen: he isn't. With `./` before both paths, he is.

### For the owner to decide
These follow README.md or NOTES.md, but could hurt a student. I saw each of them.
1. **An AMEND in a room can misfile its note** (open question 2). amina and bosco are seated on exercise 7
   with `KeyError: 'price'`. She sends `AMEND 8 TypeError: bad operand`, and grace `SOLVE use cost`. The
   next student with the KeyError is offered nothing. One with the TypeError is offered "use cost", and
   asked to LEAVE if that solves it. This is likely whenever a fix uncovers the next error.
2. **A seated student who amends to another problem is solved with the rest** (open question 2). If bosco
   sends that AMEND, the SOLVE takes him out of the line with his new question unanswered. grace gets
   only the AMENDED that every instructor does.
3. **A first student's typo shuts guests out for good** (open question 1). amina is seated and bosco
   invited. She amends to exercise 17, and straight back to 7. He can't get into that room again, even
   by LOCK and UNLOCK.
4. **A first student's correction invites nobody who is already waiting.** amina is seated on exercise 17,
   and amends to 7, where bosco waits with her error. He isn't invited, but chantal, who asks after him, is.
5. **A compiler's closing line can be taken for the error.** Rust's `error[E0382]: borrow of moved value`
   and `error[E0308]: mismatched types` are matched, as both pastes end in `error: could not compile …`.
   So are different linker errors, by `collect2: error: ld returned 1 exit status`.
6. **A student who has begun an AMEND's paste hears nothing until its dot.** amina's TURN, grace's SAY and
   the SOLVE all passed unseen, and her AMEND then got `ERR no_ticket`, followed by those notices.
7. **A paste that ends early replaces a good question.** `AMEND 7` with the lines `F`, `.` and
   `AssertionError: 3 != 4` saves `F`, and replies OK. The rest run as commands, as they do after a
   one-line error, where a line that's just `leave` gives up the place.
8. **One student can use up the whole address's limit.** After a script's 1,000 AMENDs, which take a tenth
   of a second, a classmate's first ASK got `ERR slow_down`.
