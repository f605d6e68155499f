// Passes the signals that are sent to lull on to the command.
import exec
import io
import sockets
import tasks
import unix { SignalKind }
import ./stopwatch { tick }

pub const forwarded: List<SignalKind> = [:int, :quit, :term, :hup, :usr1, :usr2]

// A command that's still running this long after an interruption has lived through it.
const time_to_end = 5s

// After an interruption has ended the command, how long a stalled reader can keep lull waiting.
const last_output_wait = 2s

// Tells `forward` that the command's processes are being stopped. They can outlast the command, and
// an interruption mustn't make lull leave before they're gone.
pub shared port Stopping = StopState { begin, end, is_under_way }

pub type StopState { pub is_active: Bool = false }

pub fn StopState.begin(edit self) { @is_active = true }
pub fn StopState.end(edit self) { @is_active = false }
pub fn StopState.is_under_way(self) -> Bool { @is_active }

// Catches SIGUSR1 and SIGUSR2 for as long as lull lives. Nothing reads this queue, but a later one
// gets them too. `receive_signals` would let them go before lull had exited.
pub fn outlive_user_signals() { _ = Signals.open_queue([:usr1, :usr2]) }

// Whether one of the signals that have been read is one that NOTES.md counts as an interruption.
pub spec fn has_read_interruption() -> Bool {
  any sockets.SignalQueue.next(_, _) returned some(kind) { kind is :int | :quit | :term | :hup }
}

// Forwards signals until the task is canceled, and returns whether any of them asked the command to
// end. It also returns by itself once the command, and any stop, has ended soon after such a
// signal.
pub fn forward(queue: sockets.SignalQueue, child: exec.Child) -> Bool {
  claim result == has_read_interruption()

  // The command only gets a signal that lull has just had.
  claim before Exec.signal(_, kind, _) {
    last sockets.SignalQueue.next returned some(latest) and latest == kind
  }

  // `end_by` is set while an interruption may yet end the command.
  var is_interrupted = false, end_by: MonotonicTime? = none
  while not tasks.is_canceled() {
    if queue.next(wait: if end_by is none { forever } else { tick }) is some(kind) {
      if asks_to_end(kind) {
        is_interrupted = true
        end_by = Clock.monotonic() + time_to_end
      }

      // This fails if the command has just ended, and then there's nobody to tell.
      if not has_had_from_keyboard(child, kind) { _ = Exec.signal(child, kind, false) }
    }

    if end_by is some(deadline) and not Stopping.is_under_way() {
      if Exec.has_ended(child) {
        _ = tasks.sleep(last_output_wait)
        break
      }

      if Clock.monotonic() > deadline { end_by = none }
    }
  }

  is_interrupted
}

// Ctrl-C can end the command before `forward` has had its turn.
pub fn has_unread_interruption(queue: sockets.SignalQueue) -> Bool {
  claim result == has_read_interruption()
  claim result or last sockets.SignalQueue.next returned none

  while queue.next(wait: 0s) is some(kind) {
    if asks_to_end(kind) { return true }
  }

  false
}

fn asks_to_end(kind: SignalKind) -> Bool { kind is :int | :quit | :term | :hup }

// The terminal sends Ctrl-C and Ctrl-\ to its whole foreground group, so a command that's in it
// with lull has had them already. Many programs would take a second one as an order to skip their
// cleanup. Some, such as timeout, move to a group of their own, and only get them through lull.
fn has_had_from_keyboard(child: exec.Child, kind: SignalKind) -> Bool {
  if kind is not :int | :quit { return false }

  // If there's no telling, a signal too many is better than one that's lost.
  own = groups_of(Process.pid()) else return false
  own.group == own.foreground and groups_of(Exec.pid(child)) == own
}

// A process's group, and the foreground group of its terminal.
data Groups { group: Int, foreground: Int }

fn groups_of(pid: Int) -> Groups? {
  stat = io.read("/proc/{pid}/stat") catch _ { return none }
  parse_groups(stat)
}

// Reads a process's line of proc_pid_stat(5). Its name is in parentheses, and can hold anything.
fn parse_groups(stat: [u8]) -> Groups? {
  (_, some(fields)) = stat.cut_last(')') else return none
  [_state, _parent, group, _session, _terminal, foreground, ..] =
    fields.words().list() else return none
  Groups { group: try group.to_int(), foreground: try foreground.to_int() }
}

expect parse_groups("25 (a) b) R 24 25 24 34816 25 4194304") == Groups { group: 25, foreground: 25 }
expect parse_groups("25 (lull) R 24 25 24 34816 24 4194304") == Groups { group: 25, foreground: 24 }
expect parse_groups("25 (lull) R 24 24 15 0 -1 4194304") == Groups { group: 24, foreground: -1 }
