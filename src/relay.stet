// Carries the command's output to lull's own standard output and standard error, unchanged.
import exec
import io
import net
import tasks
import unix
import ./family { Family }
import ./history { Pause }
import ./messages { say }
import ./pty { Pty }
import ./timeline { Stream }

// The most that's read at once, which is what a pipe holds by default.
const chunk_bytes = 1 << 16

// The most that a pipe can hold, unless root has raised the system's limit.
const largest_pipe_bytes = 1 << 20

// One stream on its way from the command.
type Channel { stream: Stream, source: net.ConnId }

// What one read of a channel gave, which is empty if nothing had come.
data Chunk { stream: Stream, bytes: List<u8>, is_last: Bool }

pub type Relay {
  // The channels that haven't ended yet.
  channels: List<Channel>,
  processes: Family,
  // The terminal that standard output's channel comes from, under --pty.
  device: Path?,
  // Unlike `Stderr.write`, a write to this lets other tasks run. It's none if it couldn't be
  // opened.
  standard_error: net.ConnId?,
  // The stream that shows where lull's own messages do, and whether it has left a line unfinished.
  beside_messages: Stream,
  is_mid_line: Bool = false,
  // Whether each of lull's own streams has a reader that could keep it waiting.
  has_reader: [Bool; 2],
  // How long the writes to those have taken since `take_wait` was last called.
  waited: Pause = 0s,
  // Set once some output couldn't be written.
  pub readonly loss: Loss? = none,
}
  // A loss is never forgotten.
  claim every method { old @loss is none or @loss is not none }

// A reader that has had enough, as `head` does, isn't an error. On standard error there's no
// telling that from a full disk.
pub type Loss = reader_left | failed(io.Error) | on_standard_error

// Where the command's standard output and standard error are to go.
pub data Wiring { output: exec.Stdio, error: exec.Stdio }

// If lull's two streams lead to one place, the command gets one channel for both. Two would lose
// the order of its writes.
pub fn wiring(terminal: Pty?) -> Wiring {
  is_shared = io.is_same_file("/dev/stdout", "/dev/stderr") catch _ { false }
  Wiring {
    output: if terminal is some(opened) { :conn(opened.theirs) } else { :pipe },
    error: if is_shared { :same_as_output } else { :pipe },
  }
}

pub fn Relay.new(child: exec.Child, processes: Family, terminal: Pty?) -> Relay {
  // Each of the command's pipes, and the terminal, is carried to the stream that it stands for.
  claim every Exec.stream(_, kind) returned source {
    if source is some(pipe) {
      result.channels.has(Channel {
        stream: if kind is :error { :error } else { :output },
        source: pipe,
      })
    }
  }

  claim Exec.stream(child, :error) called
  claim if terminal is some(opened) {
    result.channels.has(Channel { stream: :output, source: opened.ours })
  } else {
    Exec.stream(child, :output) called
  }

  claim before Net.close(closed) { terminal is some(opened) and closed == opened.theirs }

  // The terminal's output only ends once nobody has the command's side open.
  if terminal is some(opened) { Net.close(opened.theirs) }

  var channels = List<Channel>()
  if (terminal?.ours else Exec.stream(child, :output)) is some(source) {
    channels.push(Channel { stream: :output, source })
  }

  if Exec.stream(child, :error) is some(source) {
    channels.push(Channel { stream: :error, source })
  }

  standard_error: net.ConnId? = if Exec.standard_stream(:error) is :ok(conn) { conn } else { none }
  beside_messages: Stream = if channels.size == 1 { :output } else { :error }
  has_reader = [leads_to_reader(:output, "/dev/stdout"), leads_to_reader(:error, "/dev/stderr")]
  Relay {
    channels,
    processes,
    device: terminal?.device,
    standard_error,
    beside_messages,
    has_reader,
  }
}

// A file has no reader, and nor does a device such as /dev/null. If there's no telling, a late stop
// is better than a wrong one.
fn leads_to_reader(stream: unix.Stream, path: Path) -> Bool {
  stat = (io.stat(path) catch _ { none }) else return true
  stat.kind is not :file | :block_device | :char_device or Terminal.is_terminal(stream)
}

// Returns how long lull has waited for its readers since the last call.
pub fn Relay.take_wait(edit self) -> Pause {
  claim result == old @waited and identical(self, Relay { ..old self, waited: 0s })

  replace(edit @waited, 0s)
}

// Waits until there may be output, `child` ends or `limit` has passed. Returns how long that took.
pub fn Relay.wait(self, child: exec.ChildId?, limit: Duration) -> Duration {
  began = Clock.monotonic()
  var targets: List<exec.Awaited> = @channels.map(channel => :readable(channel.source))
  if child is some(id) { targets.push(:child(id)) }
  if targets.is_empty() or tasks.limit_waits(limit, () => Exec.wait_for_any(targets)) is :unknown {
    _ = tasks.sleep(min(limit, 10ms))
  }

  Clock.monotonic() - began
}

// All that has been read from one of the command's streams, in order.
pub spec fn received(stream: Stream) -> [u8] {
  Channel.read.calls.flat_map(call => {
    if call.result is some(chunk) and chunk.stream == stream { chunk.bytes } else { [] }
  })
}

// Whether a loss has been noted, or else standard output has had just what was read for it and no
// write to either stream has failed. That covers the calls since it was `earlier`.
pub spec fn Relay.is_faithful(self, earlier: Relay) -> Bool {
  @loss is not none
    or (earlier.loss is none
      and io.printed() == received(:output)
      and Relay.write never returned false)
}

// All that has been written to standard error. A Relay only ever uses one of the two ways.
spec fn sent_to_error(relay: Relay) -> [u8] {
  if relay.standard_error is none {
    Stderr.write.calls.flat_map(call => call.args.bytes)
  } else {
    Net.write.calls.flat_map(call => call.args.bytes)
  }
}

// Passes on one chunk from each channel that has any, and returns how many bytes that was.
pub fn Relay.pass_on(edit self, hear: fn(Stream, [u8])) -> Int {
  // Unless a loss is noted, each stream gets just the bytes that were read for it, in order.
  claim @is_faithful(old self)
  claim if @loss is none { sent_to_error(self) == received(:error) }
  claim if @loss is none {
    (every Net.write(_, _) returned status { status is :sent })
      and every Stderr.write(_) returned status { status is :done }
  }

  // lull sends SIGPIPE just when a terminal's output couldn't be written.
  claim (Family.break_pipe called)
    == (old @device is not none and Relay.write(_, :output, _) returned false)

  // The count is 0 only if nothing came.
  claim result == received(:output).size + received(:error).size

  // Every channel is read, and is kept until it has ended or a loss has been noted.
  claim every channel in old @channels {
    any Channel.read(source) returned chunk {
      source == channel and (@channels.has(channel) or chunk.is_last or @loss is not none)
    }
  }

  var total = 0
  for channel in replace(edit @channels, []) {
    chunk = channel.read()
    total += chunk.bytes.size
    if not chunk.bytes.is_empty() { hear(chunk.stream, chunk.bytes) }
    began = Clock.monotonic()
    is_written = chunk.bytes.is_empty() or @write(chunk.stream, chunk.bytes)
    if @has_reader[Int(chunk.stream)] { @waited += Clock.monotonic() - began }

    // Closing a channel whose output can't be written gives the command the broken pipe that it
    // would have had without lull. A terminal would only give it write errors, so lull sends the
    // signal. That comes first, so that nothing gets to complain of those errors.
    if not is_written and channel.stream is :output and @device is some(device) {
      @processes.break_pipe(device)
    }

    if is_written and not chunk.is_last {
      @channels.push(channel)
    } else {
      Net.close(channel.source)
    }
  }

  total
}

fn Channel.read(self) -> Chunk {
  // The chunk is just what one read of this channel gave.
  claim Net.read_some.calls.size == 1 and result.stream == @stream
  claim before Net.read_some(source, into, most) {
    source == @source and into.is_empty() and most > 0
  }

  claim every Net.read_some(_, into, _) returned status {
    result.bytes == into and result.is_last == (status is not :ok(_))
  }

  var bytes = List<u8>()
  bytes.reserve(chunk_bytes)
  is_open = Net.read_some(@source, edit bytes, chunk_bytes) is :ok(_)
  Chunk { stream: @stream, bytes, is_last: not is_open }
}

// Passes on what the command left in the channels when it ended. This has a bound because a process
// that it left running may never stop writing.
pub fn Relay.drain(edit self, hear: fn(Stream, [u8])) {
  claim @is_faithful(old self)

  var left = @channels.size * largest_pipe_bytes
  while left > 0 {
    invariant @is_faithful(old self)

    size = @pass_on(hear)
    if size == 0 { return }
    left -= size
  }
}

// A process that the command left running, such as a server, may still have a channel open. lull
// shouldn't wait for it, and closing the channel would lose its output and kill it at its next
// write. So a cat takes the channel over, and ends when that does.
pub fn Relay.hand_over(self) {
  claim every channel in @channels { Relay.start_cat(_, channel) called }

  for channel in @channels {
    if not @start_cat(channel) {
      say("the output of processes that were left running will be lost")
    }
  }
}

fn Relay.start_cat(self, channel: Channel) -> Bool {
  options = exec.Start {
    input: :conn(channel.source),
    input_permit: exec.any_input(),
    output: match channel.stream {
      :output => :inherit
      :error => :conn(@standard_error else return false)
    },
    group: :new_session,
  }

  exec.start_detached("cat", options) is :started(_)
}

// Makes sure that a message of lull's own begins on a new line.
pub fn Relay.end_line(self) {
  if @is_mid_line { _ = @write_error("\n") }
}

// Returns false if the bytes couldn't all be written.
fn Relay.write(edit self, stream: Stream, bytes: [u8]) -> Bool {
  // A reader that left is the one loss that can end in exit code 0, so no other passes for it.
  claim if @loss is some(:reader_left) {
    old @loss is none | some(:reader_left)
      and if result {
        old @loss is some(:reader_left)
      } else {
        any io.write_stdout(_) failed cause { cause.reason is :closed }
      }
  }

  if stream == @beside_messages { @is_mid_line = not bytes.ends_with("\n") }
  match stream {
    :output => io.write_stdout(bytes) catch e {
      @loss = if e.reason is :closed { @loss else :reader_left } else { :failed(e) }
      return false
    }
    :error => if not @write_error(bytes) {
      if @loss is not some(:failed(_)) { @loss = :on_standard_error }
      return false
    }
  }

  true
}

fn Relay.write_error(self, bytes: [u8]) -> Bool {
  conn = @standard_error else return Stderr.write(bytes) is :done
  Net.write(conn, bytes) is :sent
}
