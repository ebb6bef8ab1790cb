// Reads an error that takes several lines, such as a traceback.
import server/listener
import ./protocol
import ./refusal { Refusal }

const max_size = 8 << 10

// A paste that's too long ends the connection, or the rest of it would be taken for commands.
pub fn read(edit connection: listener.Connection) -> Text {
  connection.send("- paste your error, and then send a line with just a dot\n")
  var error = "", size = 0
  loop {
    connection.mark_idle()
    bytes = connection.read_line(max_size)
    if bytes.trim() == "." { break }
    size += bytes.size + 1
    if size > max_size { fail listener.EndReason.too_long }
    error.add("{protocol.printable(bytes)}\n")
  }

  if error.is_blank() { fail Refusal.usage }
  error
}
