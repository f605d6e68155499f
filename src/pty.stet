// A pseudo-terminal for the command's output. Many programs hold their output back in a buffer
// unless it goes to a terminal, and then look silent.
//
// It isn't the command's controlling terminal, so the keyboard and job control stay with the real
// one.
import exec
import net
import system

const usual_size = (80, 24)

pub type Pty {
  pub readonly ours: net.ConnId,
  pub readonly theirs: net.ConnId,
  // The file that `theirs` is, such as /dev/pts/3, unless the system can't say.
  pub readonly device: Path?,
  // In columns and rows.
  size: (Int, Int),
}

pub fn Pty.open() -> Pty fails system.FsError {
  size = real_size()
  match take Exec.open_terminal(rows: size.1, columns: size.0) {
    :ok(ours, theirs) => {
      // Otherwise the terminal would turn each LF into CR LF.
      var modes = exec.TerminalModes {}
      modes.set([:opost], false)
      if Exec.set_modes(theirs, modes) is :failed(cause) { fail cause }
      device = device_of(theirs)
      Pty { ours: ours.into_id(), theirs: theirs.into_id(), device, size }
    }
    :failed(cause) => fail cause
  }
}

fn device_of(terminal: net.Conn) -> Path? {
  :ok(name) = Exec.terminal_name(terminal) else return none
  "/dev/pts/{try name.strip_prefix("/dev/pts/")}"
}

// Keeps it the size of the real terminal. The command has had that one's SIGWINCH, but too early to
// see the new size, so it gets another.
pub fn Pty.follow_size(edit self, child: exec.Child) {
  size = real_size()
  if size == @size { return }
  @size = size
  if Exec.resize(@ours, rows: size.1, columns: size.0) is :done {
    _ = Exec.signal(child, :winch, false)
  }
}

fn real_size() -> (Int, Int) {
  if Terminal.size(:output) is :ok(columns, rows) { (columns, rows) } else { usual_size }
}
