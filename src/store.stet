// Keeps each command's history in a file of its own.
import bytes
import codec
import io
import sha256
import ./history { History, Lesson }

// Whose history a run uses.
pub type Subject = named(Text) | command(working_folder: Text, words: List<Text>)

// Where a history is kept. `name` comes from `file_name`.
pub data Location { folder: Path, name: Text }

fn Location.path(self) -> Path { "{@folder}/{@name}" }

// The file isn't a history, or is from a later version of lull.
pub data Unreadable {}

Unreadable is Shown {
  fn text(self) -> LogLine {
    "the history's file is damaged, or is from a later version of lull"
  }
}

// A file is named by a hash, since a command line can be long and can hold secrets. A command
// pauses in other places when its output isn't buffered, so runs with a terminal are kept apart.
pub fn file_name(subject: Subject, has_pty: Bool = false) -> Text {
  // No argument or path can contain a NUL, so different subjects have different texts.
  key = match subject {
    :named(name) => concat(["name", [0], name])
    :command(working_folder, words) =>
      concat(["command", [0], working_folder, [0], words.join("\0")])
  }

  hash = codec.hex(sha256.sha256(key)[..16])
  if has_pty { "{hash}-pty" } else { hash }
}

pub fn load(location: Location) -> History {
  saved = io.read(location.path()) catch io.Error { reason: :missing, .. } { return History.new() }

  decode(saved)
}

// Adds the lesson to what the file holds now, since other runs may have ended during this one.
pub fn teach(location: Location, lesson: Lesson) {
  io.make_private_folders(location.folder)
  io.update_private(location.path(), contents => {
    var known = if contents is some(saved) { decode(saved) } else { History.new() }
    known.learn(lesson)
    bytes.encode(known)
  })
}

pub fn forget(location: Location) { io.remove(location.path()) }

fn decode(saved: [u8]) -> History { bytes.try_decode<History>(saved) else fail Unreadable {} }

expect file_name(:command("/a", ["b c"])) != file_name(:command("/a", ["b", "c"]))
expect file_name(:command("/a", ["make"])) != file_name(:command("/b", ["make"]))
expect file_name(:named("ci")) != file_name(:named("ci"), has_pty: true)
