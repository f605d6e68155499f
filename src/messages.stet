// What lull says for itself. It all goes to standard error, since standard output is the command's.
import io

pub fn say(message: Str) { io.print_error("lull: {message}") }
