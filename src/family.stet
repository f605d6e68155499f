// The command and every process that descends from it.
//
// They share lull's process group, so they can't be signaled as a group. Instead lull makes itself
// a subreaper, which keeps even a daemon that has left its parent and its session below lull, and
// finds them by their parents.
import exec
import io
import tasks
import unix
import ./messages { say }

// How often to look whether they've all ended.
pub const poll_interval = 20ms

// A process that outlasts SIGKILL by this much is another user's, or is stuck in the kernel.
const kill_wait = 5s

// A process that ignores SIGPIPE and keeps leaving orphans mustn't keep lull searching for them.
const max_searches = 5

// The start time tells a process from a later one that has the same id.
data Member { pid: Int, start_time: Int }

pub type Family {
  // Children that lull had before the command, such as the tee in `lull make > >(tee log)`.
  strangers: List<Member>,
}

// Call this before the command starts.
pub fn Family.begin() -> Family {
  if Exec.adopt_orphans() is :failed(cause) {
    say("can't keep track of orphaned processes: {cause}")
  }

  Family { strangers: adopted() }
}

// Collects the adopted processes that have exited, which would otherwise pile up as zombies.
pub fn reap_orphans() {
  while Exec.reap() is :exited(_, _) | :killed(_, _) {}
}

pub fn Family.is_running(self, child: exec.Child) -> Bool {
  // The child comes first, since its end is what turns its own children into orphans.
  not Exec.has_ended(child) or adopted().any(orphan => not @strangers.has(orphan))
}

// Asks them all to end, and kills those that are left after `grace`. Returns false if some survive.
pub fn Family.stop(self, child: exec.Child, grace: Duration) -> Bool {
  // A process that's suspended can't act on SIGTERM until it's continued.
  @signal(child, [:term, :cont])
  end_of_grace = Clock.monotonic() + grace
  while @is_running(child) and Clock.monotonic() < end_of_grace {
    if tasks.sleep(poll_interval) is not :woke { break }
  }

  // This repeats because a process may fork between being found and being killed.
  last_try = Clock.monotonic() + kill_wait
  while @is_running(child) {
    @signal(child, [:kill])
    if Clock.monotonic() >= last_try or tasks.sleep(poll_interval) is not :woke { return false }
  }

  true
}

// Parents are signaled before their children, so that they don't start replacements. A signal fails
// if its process has just ended, or is another user's, which `stop` notices.
fn Family.signal(self, child: exec.Child, kinds: [unix.SignalKind]) {
  child_pid = Exec.pid(child)
  members = @members()
  for kind in kinds {
    _ = Exec.signal(child, kind, false)
    for member in members {
      if member.pid != child_pid {
        _ = ProcessControl.signal_exact(member.pid, member.start_time, kind)
      }
    }
  }
}

// Sends one SIGPIPE to each of them whose standard output or error is this terminal.
//
// A process may fork between being found and being signaled, so this searches again for the orphans
// that it leaves. It doesn't look below one that lived, whose new children may be its cleanup.
pub fn Family.break_pipe(self, terminal: Path) {
  // It sends nothing else, and only to a process that was found among them and holds the terminal.
  claim before ProcessControl.signal_exact(pid, start_time, kind) {
    kind is :pipe
      and (any Family.members(_, _) returned found { found.has(Member { pid, start_time }) })
      and Member.writes_to(Member { pid, start_time }, terminal) returned true
  }

  // The task has been canceled if lull gave up on a stalled reader.
  as_cleanup(() => {
    var seen = List<Member>()
    for _ in 0..max_searches {
      members = @members(except: seen)
      holders = members.filter(member => member.writes_to(terminal))
      for holder in holders {
        // This fails if the process has just ended, or is another user's.
        _ = ProcessControl.signal_exact(holder.pid, holder.start_time, :pipe)
      }

      if holders.is_empty() or tasks.sleep(poll_interval) is not :woke { break }
      seen.append(members)
    }
  })
}

// This is false of a process whose descriptors lull may not see.
fn Member.writes_to(self, terminal: Path) -> Bool {
  [1, 2].any(descriptor => {
    link: Path = "/proc/{@pid}/fd/{descriptor}"
    io.is_same_file(link.any_links(), terminal) catch _ { false }
  })
}

// Leaves out those of lull's children that are in `except`, and all that's below them.
fn Family.members(self, except: [Member] = []) -> List<Member> {
  var children = children_by_parent(), members = List<Member>()
  members.append(children.swap_remove(Process.pid()) else [])
  members.retain(member => not @strangers.has(member) and not except.has(member))

  var next = 0
  while next < members.size {
    members.append(children.swap_remove(members[next].pid) else [])
    next += 1
  }

  members
}

fn children_by_parent() -> Map<Int, List<Member>> {
  var children = Map<Int, List<Member>>()
  names = io.list_names("/proc") catch e {
    say("can't look for the command's own children: {e}")
    return children
  }

  for name in names {
    if name.to_int() is some(pid) and look_up(pid) is some((member, parent)) {
      children.get_or_insert(parent, []).push(member)
    }
  }

  children
}

// lull's running children, apart from the command. If this fails, so did `adopt_orphans`.
fn adopted() -> List<Member> {
  :ok(pids) = Exec.adopted() else return []
  pids.filter_map(pid => look_up(pid)?.0)
}

// Returns the process and its parent's id, or none if it has ended.
fn look_up(pid: Int) -> (Member, Int)? {
  if pid <= 1 { return none }
  :ok(info) = Machine.process(pid) else return none
  (Member { pid, start_time: try info.start_time }, info.parent)
}
