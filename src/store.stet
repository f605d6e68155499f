// Keeps each command's history in a file of its own.
import bytes
import codec
import io
import sha256
import ./history { History, Lesson }
import ./rules { Rules }

// Whose history a run uses.
pub type Subject = named(Text) | command(working_folder: Text, words: List<Text>)

// Where a history is kept. `name` comes from `file_name`.
pub data Location { folder: Path, name: Text }

fn Location.path(self) -> Path { "{@folder}/{@name}" }

// The file isn't a history, or is from a later version of lull.
pub data Unreadable {}

Unreadable is Shown {
  fn text(self) -> LogLine {
    "the history's file is damaged, or is from a later version of lull"
  }
}

// A file is named by a hash, since a command line can be long and can hold secrets. A command
// pauses in other places when its output isn't buffered, so runs with a terminal are kept apart.
// So are runs under different rules.
pub fn file_name(subject: Subject, has_pty: Bool = false, given: Rules = Rules {}) -> Text {
  // No argument or path can contain a NUL, so different subjects have different texts.
  key = match subject {
    :named(name) => concat(["name", [0], name])
    :command(working_folder, words) =>
      concat(["command", [0], working_folder, [0], words.join("\0")])
  }

  var name = hash(key)
  if not given.list.is_empty() { name.add("-{hash(given.identity())}") }
  if has_pty { name.add("-pty") }
  name
}

fn hash(key: [u8]) -> Text { codec.hex(sha256.sha256(key)[..16]) }

pub fn load(location: Location) -> History {
  saved = io.read(location.path()) catch io.Error { reason: :missing, .. } { return History.new() }

  decode(saved)
}

// Adds the lesson to what the file holds now, since other runs may have ended during this one.
pub fn teach(location: Location, lesson: Lesson) {
  // The file is only changed by one update, which takes turns with other runs and is all or
  // nothing.
  claim never uses files except [io.make_private_folders, io.update_private]
  claim io.update_private.calls.size <= 1 and if succeeds { io.update_private returned _ }

  io.make_private_folders(location.folder)
  io.update_private(location.path(), contents => {
    // What's saved reads back, with the run's pauses added to those that the file had. A file that
    // can't be read isn't replaced.
    claim if held_in(contents) is some(earlier) {
      succeeds and any later: History {
        bytes.spells(result, later) and later.has_learned(earlier, lesson)
      }
    } else {
      fails
    }

    var known = if contents is some(saved) { decode(saved) } else { History.new() }
    known.learn(lesson)
    bytes.encode(known)
  })
}

// The history that a file holds, or none if it's damaged. A missing file holds an empty one.
spec fn held_in(contents: [u8]?) -> History? {
  if contents is some(saved) { bytes.try_decode<History>(saved) } else { History.new() }
}

pub fn forget(location: Location) { io.remove(location.path()) }

fn decode(saved: [u8]) -> History { bytes.try_decode<History>(saved) else fail Unreadable {} }

expect file_name(:command("/a", ["b c"])) != file_name(:command("/a", ["b", "c"]))
expect file_name(:command("/a", ["make"])) != file_name(:command("/b", ["make"]))
expect file_name(:named("ci")) != file_name(:named("ci"), has_pty: true)

// Histories from before there were rules keep their names.
expect file_name(:named("ci"), has_pty: true) == "9868e34d1dc10b60ada22aeb9a569382-pty"
