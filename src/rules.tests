test "each line is a rule, apart from comments and blank lines" {
  text = "\u{feff}# deploy\n\n  step Deploying  branch * \r\n \t# more\nallow\t1h30m \tUp #*"
  expect parse(text).list == [Rule(:step, "Deploying  branch *"), Rule(:allow(90m), "Up #*")]
  expect parse("").list == [] and parse("# nothing\n \r\n").list == []
}

test "the first bad line is named" {
  (line, problem) = each(
    ("Step a", Problem.unknown_word),
    ("steps a", Problem.unknown_word),
    ("step*", Problem.unknown_word),
    ("step \t", Problem.no_pattern),
    ("noise", Problem.no_pattern),
    ("allow 5s", Problem.no_pattern),
    ("allow", Problem.bad_time),
    ("allow soon a", Problem.bad_time),
    ("allow 5 s a", Problem.bad_time),
    ("allow 0s a", Problem.no_time),
    ("allow -1s a", Problem.no_time),
  )

  var found: BadLine? = none
  _ = parse("# deploy\n\nstep a\n{line}\nnonsense") catch bad { found = bad }
  expect found == BadLine { number: 4, problem }
}

fn matches(pattern: Str, line: Str) -> Bool { Rule(:step, pattern).matches(line) }

test matches {
  "run a.py", "run a.py"         => true
  "run a.py", "run a.py again"   => false
  "run a.py", "rerun a.py"       => false
  "run a.py", "Run a.py"         => false
  "run*", "run"                  => true
  "[a-z]", "[a-z]"               => true
  "[a-z]", "a"                   => false
  "正在*文件", "正在检查3个文件" => true
}

// Matches by trying every length of text for each star. Any other byte stands for itself.
fn model_matches(pattern: [u8], line: [u8]) -> Bool {
  first = pattern.first() else return line.is_empty()
  if first != '*' {
    return line.first() == first and model_matches(pattern[1..], line[1..])
  }

  model_matches(pattern[1..], line) or (not line.is_empty() and model_matches(pattern, line[1..]))
}

fn all_texts(letters: Str, longest: Int) -> List<Text> {
  var texts: List<Text> = [""]
  if longest == 0 { return texts }
  for rest in all_texts(letters, longest - 1) {
    for letter in letters.chars { texts.push("{letter}{rest}") }
  }

  texts
}

test "a star stands for any text, and every other character for itself" {
  lines = all_texts(`aé?\*`, 3)
  for pattern in all_texts(`aé?\*`, 4) {
    for line in lines {
      expect matches(pattern, line) == model_matches(pattern, line)
    }
  }
}

test "thirty stars take no time" {
  expect not matches("{"*a".repeat(29)}*b", "a".repeat(512))
  expect not matches("{"*a".repeat(28)}*b*", "a".repeat(512))
  expect matches("*a".repeat(30), "a".repeat(512))
}

test "the first rule that matches wins, and a blank line matches none" {
  rules = parse("step ab\nallow 1s a*\nstep *")
  expect rules.first_match("ab")?.pattern == "ab"
  expect rules.first_match("abc")?.pattern == "a*"
  expect rules.first_match("") is none
}

test "a file needn't be UTF-8" {
  rules = parse(concat(["# caf", [0xe9], "\nstep caf", [0xe9], " *"]))
  expect rules.first_match("caf\u{fffd} 1") is not none
}

test "a step isn't the template that's spelled the same" {
  rules = parse("step a.")
  expect rules.read("a...") == :real("a.") and rules.read("a.") != :real("a.")
}

test "no line's own template passes for a step" (line: List<u8>) {
  expect pattern_of(templates.template_of(line)) is none
}

test "a line may become noise until it has strayed from the pattern, or a step is sure to win" {
  rules = parse("allow 1m Up *\nstep wa\nnoise wait\nnoise Up*again")
  for line in ["", " ", "wa", "Up", "Upset"] { expect rules.may_become_noise(line) }
  for line in ["link", "waits", "Up a"] { expect not rules.may_become_noise(line) }
}

test "each start of a noise line may become noise, wherever it's cut" (
  before: List<u8>,
  text: Text,
  after: List<u8>,
) {
  line = concat([before, "\u{1b}等 \u{1b}[1m🔗", text, after])
  rules = Rules { list: [Rule(:noise, templates.shown(line))] }
  for size in 0..line.size { expect rules.may_become_noise(line[..size]) }
}

test "a character that's cut after a stray ESC doesn't complete an earlier one" {
  line = concat([[0xf0, 0x90, 0x80], "\u{1b}等"])
  expect parse("noise \u{fffd}等").may_become_noise(line[..line.size - 1])
}
