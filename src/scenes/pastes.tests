// How a pasted error is read, and which students it brings together.
import server/scenarios { close }
import ../model
import ./helpers {
  ask, expect_shown, heard, in_line, next_room, other_key, paste_a, pasted, price, run, send, teach,
  traceback, with_server,
}

with scenarios

test "an error may be pasted over several lines, none of which runs as a command" {
  with_server(() => {
    expect send("amina", "ASK amina 7") == model.prompt.trim_end()
    expect send("amina", "Traceback:\r\n\r\nQUIT\r\n  KeyError: 'id'\r\n.\r").ends_with(in_line(1))
    teach("grace")
    expect send("grace", "LINE") == "- amina, exercise 7: KeyError: 'id'\nOK 1 in line"
    expect send("grace", "SHOW amina")
      == "- Traceback:\n- \n- QUIT\n-   KeyError: 'id'\nOK amina is on exercise 7"
  })
}

test "a paste that's empty, unfinished or over 8 KB doesn't join the line" {
  with_server(() => {
    expect send("amina", "ASK amina 7\n\n.").contains("ERR usage")
    expect send("amina", "ASK amina 7\nKeyError") == model.prompt.trim_end()
    close("amina")
    expect send("bosco", "ASK bosco 7\n{"x\n".repeat(4097)}.").contains("BYE that's over 8 KB")
    expect send("chantal", "ASK chantal 7\n{"x\n".repeat(4096)}.").ends_with(in_line(1))
  })
}

test "a student who is pasting their next question still gets the solution to their last" {
  with_server(() => {
    _ = ask("amina", "oops")
    teach("grace")
    run("grace", ["NEXT"])
    _ = heard("amina")
    expect send("amina", "ASK amina 8") == model.prompt.trim_end()
    run("grace", ["SOLVE rename it"])
    reply = send("amina", "KeyError\n.")
    expect reply.starts_with("- earlier: SOLVED by grace: rename it\n- if you're cut off")
      and reply.ends_with(in_line(1))
  })
}

// ## An error's line

const paste_b = """
  Traceback (most recent call last):
    File "ex7.py", line 12, in <module>
      get_total(rows)
    File "ex7.py", line 3, in get_total
      t = row['price']
  {price}
  """

test "tracebacks are matched by what they raised, and shown whole" {
  with_server(() => {
    _ = ask("amina", pasted(paste_a))
    _ = ask("bosco", pasted(paste_b))
    _ = ask("chantal")
    _ = ask("didier", pasted(paste_a.replace(price, other_key)))
    teach("grace")
    expect next_room() == ["amina", "bosco", "chantal"]
    expect_shown("amina", paste_a)
  })
}

test "other errors are matched by the first line that names one, and not by their frames" {
  with_server(() => {
    type_error = "TypeError: Assignment to constant variable."
    frame = "    at checkout (/home/amina/shop.js:3:9)"
    _ = ask("amina", pasted("my error:\n{type_error}\n{frame}"))
    _ = ask("bosco", type_error)
    _ = ask("chantal", pasted("my error:\nReferenceError: i is not defined\n{frame}"))
    teach("grace")
    expect send("grace", "LINE").starts_with("- amina, exercise 7: {type_error}\n")
    expect next_room() == ["amina", "bosco"]
  })
}

test "with no error's line, the first line is shown and everything is compared" {
  with_server(() => {
    _ = ask("amina", pasted("my page is blank\nthe button does nothing"))
    _ = ask("bosco", pasted("the button does nothing\nmy page is blank"))
    teach("grace")
    expect send("grace", "LINE") == """
      - amina, exercise 7: my page is blank
      - bosco, exercise 7: the button does nothing
      OK 2 in line
      """
    expect next_room() == ["amina", "bosco"]
  })
}

test "a long error's line is compared to its end, though it's cut where it's shown" {
  with_server(() => {
    start = "Error: {"9".repeat(120)}"
    for (name, end) in [("amina", "no price"), ("bosco", "bad name"), ("chantal", "no price")] {
      _ = ask(name, pasted("{name} here\n{start} {end}"))
    }

    teach("grace")
    expect send("grace", "LINE").starts_with("- amina, exercise 7: {start[..119]}…\n")
    expect next_room() == ["amina", "chantal"]
  })
}

// Amina and then Bosco paste, and Grace opens a room. Returns whether Bosco is invited.
fn are_matched(aminas: Str, boscos: Str) -> Bool {
  _ = ask("amina", pasted(aminas))
  _ = ask("bosco", pasted(boscos))
  teach("grace")
  next_room().has("bosco")
}

fn errors_shown() -> List<Text> {
  send("grace", "LINE").lines().filter_map(row => row.cut_text(": ").1.map(error => copy error))
}

const in_notebook = """
  ---------------------------------------------------------------------------
  KeyError                                  Traceback (most recent call last)
  File shop.py:3
        1 cart = \{}
        2 if cart: print("Error: not empty")
  ----> 3 cart["price"]

  {price}
  """

test "a notebook's traceback is matched by what it raised" {
  on_windows = in_notebook
    .replace("File shop.py:3", `C:\Users\amina\shop.py in checkout()`)
    .replace("\n\n", "\n...\n")
  aminas = each(copy in_notebook, on_windows)
  with_server(() => {
    expect are_matched(aminas, price)
    expect errors_shown() == [price, price]
  })
}

test "notebooks that show the same code aren't matched if they raised different things" {
  by_zero = "ZeroDivisionError: division by zero"
  with_server(() => expect not are_matched(in_notebook, in_notebook.replace(price, by_zero)))
}

fn prefixed(prefix: Str, error: Str) -> Text { prefix + error.replace("\n", "\n{prefix}") }

test "an indented or prefixed chain of tracebacks is matched by the last thing raised" {
  prefix = each("    ", "web-1  | ")
  raised = "ValueError: no such item"
  chain = """
    {traceback(price)}
    During handling of the above exception, another exception occurred:
    {traceback(raised)}
    """
  with_server(() => {
    expect are_matched(prefixed(prefix, chain), chain)
    expect errors_shown() == [raised, raised]
    expect_shown("amina", prefixed(prefix, chain))
  })
}

test "an exception group is matched by the last thing raised inside it" {
  group = """
      + Exception Group Traceback (most recent call last):
      |   File "shop.py", line 9, in <module>
      | ExceptionGroup: checkout (1 sub-exception)
      +-+---------------- 1 ----------------
        | Traceback (most recent call last):
        |   File "shop.py", line 4, in checkout
        | KeyError: 'price'
        +------------------------------------
    """
  with_server(() => {
    _ = ask("amina", pasted(group))
    _ = ask("bosco")
    teach("grace")
    expect next_room() == ["amina", "bosco"]
    expect errors_shown() == [price, price]
  })
}

test "a traceback that follows a prompt is matched by what it raised" {
  raised = "KeyboardInterrupt"
  with_server(() => {
    expect are_matched("Price? ^C{traceback(raised)}", traceback(raised))
    expect errors_shown() == [raised, raised]
  })
}

test "a traceback is matched by what it raised, even if that has an unusual name" {
  raised = each("main.<locals>.OutOfStock: no bolts", "StockÉpuisé: plus de boulons")
  (boscos, is_alike) = each((raised, true), ("main.<locals>.BadPrice: below zero\nthanks", false))
  with_server(() => {
    expect are_matched("{traceback(raised)}\nthanks", traceback(boscos)) == is_alike
    expect errors_shown()[0] == raised
  })
}

test "an indented traceback may begin on the ASK line" {
  with_server(() => {
    run("amina", ["ASK amina 7 {prefixed("    ", traceback("KeyboardInterrupt"))}\n."])
    teach("grace")
    expect errors_shown() == ["KeyboardInterrupt"]
  })
}

test "a traceback that begins on the ASK line is read up to the dot" {
  with_server(() => {
    reply = send("amina", "ASK amina 7 {paste_a}\n.")
    expect reply.starts_with("{model.prompt}- if you're cut off, connect again and send RESUME ")
    expect reply.lines()[2..] == [in_line(1)[..]]
    teach("grace")
    expect send("grace", "LINE") == "- amina, exercise 7: {price}\nOK 1 in line"
    expect_shown("amina", paste_a)
  })
}

test "a heading on the ASK line counts toward a paste's 8 KB" {
  with_server(() => {
    heading = paste_a.lines()[0]
    rest = "x".repeat(8192 - heading.size - 2)
    expect send("amina", "ASK amina 7 {heading}\n{rest}x\n.").contains("BYE that's over 8 KB")
    expect send("bosco", "ASK bosco 7  {heading} \r\n{rest}\n.").ends_with(in_line(1))
  })
}

// ## Boilerplate and file names

test "on its first morning, the relay looks past a traceback's boilerplate" {
  with_server(() => {
    traceback = "Traceback (most recent call last): File \"shop.py\", line 12, in <module>"
    _ = ask("amina", "{traceback} {price}")
    _ = ask("bosco", "{traceback} ZeroDivisionError: division by zero")
    _ = ask("chantal")
    teach("grace")
    run("grace", ["NEXT"])
    expect heard("bosco") == ""
    expect heard("chantal").starts_with("* INVITED")
  })
}

test "students with the same error are brought together, whatever their files are called" {
  (first, second) = each(
    ("/home/amina/my shopping list app.py", "/home/bosco/exercise seven final copy.py"),
    (`C:\Users\amina\OneDrive (2)\My First Python App\ex7.py`, "week two home work.py"),
  )
  with_server(() => {
    _ = ask("amina", "File \"{first}\", line 3, in <module> {price}")
    _ = ask("bosco", "File \"{second}\", line 8, in <module> {price}")
    teach("grace")
    run("grace", ["NEXT"])
    expect heard("bosco").starts_with("* INVITED")
  })
}

test "a file's name before a line number doesn't keep students apart, even with spaces in it" {
  (aminas, boscos) = each(
    (
      "My First App/cart.c:3:5: error: expected ';'",
      "Week Two Work/cart.c:3:5: error: expected ';'",
    ),
    ("cart (1).c:1:20: error: expected ';'", "my first shop.c:9: error: expected ';'"),
    ("undefined total in cart.js:12:5", "undefined total in shop.js:40:1"),
  )
  with_server(() => {
    _ = ask("amina", aminas)
    _ = ask("bosco", boscos)
    teach("grace")
    expect next_room() == ["amina", "bosco"]
  })
}
