test "the changing parts of a line are masked" {
  expect template_of("[ 42%] Building C object src/CMakeFiles/a.c.o") == "[ *%] Building C object *"
  expect template_of("   Compiling serde v1.0.219 (/home/ann/serde)") == "Compiling serde * (*)"
  expect template_of("cc -c main.c -o main.o") == "cc -c * -o *"
  expect template_of("Finished in 12.5s.") == "Finished in *."
  expect template_of("Wed Jan  6 05:44:28 UTC 2027 started") == "* * * *:*:* UTC * started"
  expect template_of("job 123e4567-e89b-12d3-a456-426614174000 is up") == "job * is up"
  expect template_of("HEAD is now at deadbee") == "HEAD is now at *"
  expect template_of(`can't find 'left pad' or "right"`) == "can't find * or *"
  expect template_of("unused variable ‘count’") == "unused variable *"
  expect template_of("Linking… 3→4") == "Linking* *"
}

test "words stay, in any language" {
  expect template_of("Linking") == "Linking"
  expect template_of("pre-flight checks added") == "pre-flight checks added"
  expect template_of("Vérification 链接") == "Vérification 链接"
  expect template_of("an 'unclosed quote") == "an 'unclosed quote"
}

test "a word is kept, whichever mark or symbol it touches" {
  ascii_marks = "!#$%&()*+,-.:;<=>?@[]^|~".char_list()
  symbols = List.filled_by(0x1000, at => u32(0x2000 + at)).filter_map(code => Char.of(code))
  for mark in ascii_marks + symbols + "¡·»。🔗".char_list() {
    // What these touch is a quotation.
    if Int(mark) is 0x2018..=0x201f | 0x2039 | 0x203a { continue }
    for line in ["Linking{mark}", "{mark}Linking", "{mark}{mark}Linking{mark} 7"] {
      expect template_of(line).contains("Linking")
    }
  }
}

test "progress looks the same however far it has got" {
  expect template_of("waiting.") == template_of("waiting......")
  expect template_of("[==>      ] 20%") == template_of("[=======> ] 85%")
  expect template_of("⠋ fetching █░░░") == template_of("⠹ fetching ███░")
}

fn with_escapes(text: Str) -> List<u8> {
  text.bytes.map(byte => if byte == '^' { escape } else { byte })
}

test "colors, links and other control characters don't count" {
  expect template_of(with_escapes("^[1;32mLinking^[0m^(B\tnow ")) == "Linking now"
  expect template_of(with_escapes(`^]8;;file:///a^\Linking^]8;;^\`)) == "Linking"
  expect template_of(concat([with_escapes("^]0;title"), [bell], "Linking"])) == "Linking"
  expect template_of(with_escapes("Linking^[1;3")) == "Linking"
  expect template_of(with_escapes(" \t^[K^")) == ""
}

test "a stray ESC doesn't swallow the digit after a space" {
  expect template_of(with_escapes("^ 0")) == template_of(with_escapes("^ 10"))
}

test "a line's numbers never change its template" (before: Text, a: u32, b: u32, after: Text) {
  expect template_of("{before} {a} {after}") == template_of("{before} {b} {after}")
}

test "any bytes give a template, which is empty only if nothing is visible" (line: List<u8>) {
  template = template_of(line)
  expect template.is_empty() == visible(line).is_empty()
  expect template.bytes.all(byte => byte >= ' ')
}
