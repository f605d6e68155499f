// The user's rules for reading a command's lines, as --rules gives them.
import glob
import time
import ./templates

const separators = ascii_set(" \t")

// A step is learned as a template that has this before its pattern. No line's own template has a
// control character, so the two can't be confused.
const step_mark = "\n"

pub type Kind = step | allow(Duration) | noise

pub type Rule {
  pub readonly kind: Kind,
  pub readonly pattern: Text,
  // The pattern as `glob` takes it, which gives ? and \ meanings that they don't have in a rule.
  wildcard: Text,
}

fn Rule.new(kind: Kind, pattern: Str) -> Rule {
  Rule { kind, pattern, wildcard: pattern.replace(`\`, `\\`).replace("?", `\?`) }
}

// `shown` is a line as a report shows it.
fn Rule.matches(self, shown: Str) -> Bool { glob.matches_wildcard(@wildcard, shown) }

// Whether it matches any line that begins with this.
fn Rule.may_match(self, start: Str) -> Bool {
  (head, after_star) = @pattern.cut('*')
  head.starts_with(start) or (after_star is not none and start.starts_with(head))
}

// The template that its lines are learned as.
fn Rule.template(self) -> Text { "{step_mark}{@pattern}" }

// Returns none if the template is a line's own, and not a step's.
pub fn pattern_of(template: Str) -> Str? { template.strip_prefix(step_mark) }

pub data Rules { list: List<Rule> = [] }

pub spec fn Rules.has_noise(self) -> Bool {
  any rule in @list { rule.kind is :noise }
}

pub fn Rules.expects_noise(self) -> Bool {
  claim result == @has_noise()

  @list.any(rule => rule.kind is :noise)
}

// A real line has its step's template or else its own, which is empty if the line is blank.
pub type Reading = real(template: Text) | noise(shown: Text)

pub fn Rules.read(self, line: [u8]) -> Reading {
  claim if result is :noise(_) { @has_noise() }

  shown = templates.shown(line)
  rule = @first_match(shown) else return :real(templates.template_of(line))
  if rule.kind is :noise { :noise(shown) } else { :real(rule.template()) }
}

fn Rules.first_match(self, shown: Str) -> read Rule? {
  if shown.is_empty() { return none }
  @list.first_where(rule => rule.matches(shown))
}

// Whether more bytes could make this unfinished line noise. If this is false, none can.
pub fn Rules.may_become_noise(self, line: [u8]) -> Bool {
  claim if result { @has_noise() }

  // The last character may have been cut in two, or be split by an escape sequence.
  shown = templates.shown(line.trim_partial_char())
  start = shown.trim_suffix("\u{fffd}")
  for rule in @list {
    if rule.kind is :noise and rule.may_match(start) { return true }
    if rule.pattern.ends_with("*") and rule.matches(start) { return false }
  }

  false
}

// The time that an allow rule gives the template. Of two rules with one pattern, only the first
// ever matches.
pub fn Rules.time_for(self, template: Str) -> Duration? {
  pattern = try pattern_of(template)
  rule = try @list.first_where(each => each.pattern == pattern)
  if rule.kind is :allow(length) { length } else { none }
}

// What decides how pauses are measured. Two lists share a history just when this is the same.
pub fn Rules.identity(self) -> Text {
  @list
    .map(rule => "{if rule.kind is :noise { "noise" } else { "step" }} {rule.pattern}")
    .join("\n")
}

pub table Problem | message: LogLine {
  unknown_word    | "a rule has to begin with step, allow or noise"
  bad_time        | "allow needs a length of time, such as 250ms, 30s or 1h30m"
  no_time         | "the time has to be more than 0s"
  no_pattern      | "the pattern is missing"
}

pub data BadLine { number: Int, problem: Problem }

// Bytes that aren't UTF-8 are replaced as they are in a report, so a pattern that has them matches
// a line that has them.
pub fn parse(contents: [u8]) -> Rules {
  var list = List<Rule>()
  text = contents.utf8_lossy()
  for index, padded in text.lines() {
    line = padded.trim()
    if line.is_empty() or line.starts_with("#") { continue }
    list.push(parse_rule(line) catch problem { fail BadLine { number: index + 1, problem } })
  }

  Rules { list }
}

fn parse_rule(line: Str) -> Rule {
  (word, rest) = first_word(line)
  rule = match word {
    "step" => Rule(:step, rest)
    "allow" => {
      (length, pattern) = first_word(rest)
      Rule(:allow(parse_time(length)), pattern)
    }
    "noise" => Rule(:noise, rest)
    else => fail Problem.unknown_word
  }

  if rule.pattern.is_empty() { fail Problem.no_pattern }
  rule
}

// Returns the first word, and what follows the spaces or tabs after it.
fn first_word(text: Str) -> (Str, Str) {
  end = text.bytes.find_in(separators) else text.size
  (text[..end], text[text.bytes.skip(end, separators)..])
}

fn parse_time(word: Str) -> Duration {
  length = time.parse_duration(word) else fail Problem.bad_time
  if length <= 0s { fail Problem.no_time }
  length
}
