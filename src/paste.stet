// Reads an error that takes several lines, such as a traceback.
import server/listener
import ./protocol
import ./refusal { Refusal }

const max_size = 8 << 10

// `first_line` is empty unless the paste began on the command's line. A paste that's too long ends
// the connection, or the rest of it would be taken for commands.
pub fn read(edit connection: listener.Connection, first_line: Str) -> Text {
  connection.send("- paste your error, and then send a line with just a dot\n")
  var error = if first_line.is_empty() { "" } else { "{first_line}\n" }
  var size = error.size
  loop {
    connection.mark_idle()
    bytes = connection.read_line(max_size)
    if bytes.trim() == "." { break }
    size += bytes.size + 1
    if size > max_size { fail listener.EndReason.too_long }
    error.add("{protocol.printable(bytes)}\n")
  }

  if error.is_blank() { fail Refusal.usage }
  error
}
