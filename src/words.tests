fn stripped(error: Str) -> Text { of(error).keys().join(" ") }

test "file names and numbers are stripped" {
  expect stripped(`File "/home/amina/My First App/main.py", line 12, in <module>`)
    == "file line in module"
  expect stripped(`at total (C:\Users\Jean de Dieu\cart.js:14:9)`) == "at total"
  expect stripped("main.c:3:5: error: expected ';'") == "error expected"
  expect stripped("/tmp/my old app/a.rb:2: undefined method a/b") == "undefined method"
  expect stripped("can't open file 'Scores.CSV'.") == "can t open file"
  expect stripped("see src/app or notes.txt.") == "see or"
  expect stripped("object at 0x7ffe12 took 250ms of 1.5, in commit a3f9c21")
    == "object at took of in commit"
}

test "a file's name is stripped with the query that a browser shows after it" {
  expect stripped("at Total (Cart.jsx?t=1699:12:5)") == "at total"
  expect stripped("user.db?.name") == "user db name"
}

test "the words between two paths are kept" {
  expect stripped("no /home/amina/shop for this I/O") == "no for this"
  expect stripped("/api/users returns not found for /api/users/1") == "returns not found for"
}

test "names and error codes are kept" {
  expect stripped("TypeError: console.log is not a function")
    == "typeerror console log is not a function"
  expect stripped("error[E0382] TS2304 utf8 user_id") == "error e0382 ts2304 utf8 user_id"
  expect stripped("Fichier NON TROUVÉ, non trouvé") == "fichier non trouvé"
}

test "an error may have no words" {
  expect of(each("", "404", "app.py:3", "/", "C:/", "...")).is_empty()
}

test "the folder, the file and the line make no difference" (folder: u8, file: u8, line: Int) {
  path = "/home/student{folder}/week {folder} work/exercise_{file}.py"
  expect of("File \"{path}\", line {line}\nKeyError: 'id'") == of("File line KeyError id")
}

table Root | path: Str   | slash: Str {
  linux    | "/home/"    | "/"
  mac      | "/Users/"   | "/"
  wsl      | "/mnt/c/"   | "/"
  home     | "~/"        | "/"
  windows  | `C:\Users\` | `\`
  git      | "d:/"       | "/"
}

// What people call their folders and files.
table Name   | text: Str {
  plain      | "shop"
  spaced     | "My First App"
  numbered   | "ex7 (1)"
  remark     | "shop (old copy) final"
  apostrophe | "Jeanne d'Arc Uwase"
  accented   | "travail d'Émile à rendre"
  dotted     | "week 2.1 - home work"
}

test "wherever an error names a file, all of its path goes, and none of the other words" (
  root: Root,
  folders: List<Name>,
  name: Name,
) {
  folder = root.path + folders.map(it => "{it.text}{root.slash}").join("")
  path = "{folder}{name.text}.py"
  expect stripped("  File \"{path}\", line 3, in total") == "file line in total"
  expect stripped("  File \"{path[root.path.size..]}\", line 3, in total") == "file line in total"
  expect stripped("Cannot find module '{path}' or src/other") == "cannot find module or"
  expect stripped("  at total ({path}:14:9)\n  at {path}:2:1\nfailed") == "at total failed"
  expect stripped("{path}:3: undefined method a/b") == "undefined method"

  // With nothing to mark its end, a file's own name is taken to be one word.
  expect stripped("Undefined in {folder}index.php on line 3 of a/b") == "undefined in on line of"
  expect stripped("{folder}data not copied to {folder}old by setup.py") == "not copied to by"
}

test "wherever a compiler was run, the file that begins each of its lines goes" (
  root: Root?,
  folders: List<Name>,
  name: Name,
  line: u64,
  column: u64?,
) {
  folder = (root?.path else "") + folders.map(it => "{it.text}{root?.slash else "/"}").join("")
  position = if column is some(number) { "{line}:{number}" } else { "{line}" }
  for extension in ["c", "test.js", "JAVA"] {
    start = "{folder}{name.text}.{extension}:{position}:"
    expect stripped("{start} unused total\n  {start} see /home/My App/a.h:2 above")
      == "unused total see above"
  }
}

test "nothing but the file at the start of a compiler's line is taken for its name" {
  for ending in [
    ":12:5", ":12", ":12:5 ", ": 12: ", "::5: ", ":12:: ", ":1:2:3: ", ":3x: ", "):3: ",
  ] {
    expect stripped("undefined total in cart.js{ending}") == "undefined total in"
  }

  expect stripped("cart.c:3: /checkout fails in a/b") == "fails in"
  expect stripped("no such user.name:3: here") == "no such user name here"
  expect stripped("error: no total in cart.c:3: here") == "error no total in here"
}

test "no word of any text is empty or begins with a digit" (error: Text) {
  for word in of(error) { expect not word.is_empty() and not word[0].is_digit() }
}
