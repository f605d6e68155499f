import random

test "the changing parts of a line are masked" {
  expect template_of("[ 42%] Building C object src/CMakeFiles/a.c.o") == "[*%] Building C object *"
  expect template_of("   Compiling serde v1.0.219 (/home/ann/serde)") == "Compiling serde *(*)"
  expect template_of("cc -c main.c -o main.o") == "cc -c *-o *"
  expect template_of("Finished in 12.5s.") == "Finished in *."
  expect template_of("Wed Jan  6 05:44:28 UTC 2027 started") == "* * * *:*:* UTC * started"
  expect template_of("job 123e4567-e89b-12d3-a456-426614174000 is up") == "job * is up"
  expect template_of("HEAD is now at deadbee") == "HEAD is now at *"
  expect template_of(`can't find 'left pad' or "right"`) == "can't find * or *"
  expect template_of("unused variable ‘count’") == "unused variable *"
  expect template_of("Linking… 3→4") == "Linking* *"
}

test "words stay, in any language" {
  expect template_of("Linking") == "Linking"
  expect template_of("pre-flight checks added") == "pre-flight checks added"
  expect template_of("Vérification 链接") == "Vérification 链接"
  expect template_of("an 'unclosed quote") == "an 'unclosed quote"
}

test "a word is kept, whichever mark or symbol it touches" {
  ascii_marks = "!#$%&()*+,-.:;<=>?@[]^|~".char_list()
  symbols = List.filled_by(0x1000, at => u32(0x2000 + at)).filter_map(code => Char.of(code))
  for mark in ascii_marks + symbols + "¡·»。🔗".char_list() {
    // What these touch is a quotation.
    if Int(mark) is 0x2018..=0x201f | 0x2039 | 0x203a { continue }
    for line in ["Linking{mark}", "{mark}Linking", "{mark}{mark}Linking{mark} 7"] {
      expect template_of(line).contains("Linking")
    }
  }
}

test "Chinese and Japanese stay, and what's between them may be masked" {
  expect template_of("正在检查第3个文件") == "正在检查第*个文件"
  expect template_of("正在链接12个目标") == "正在链接*个目标"
  expect template_of("src/a.cをコンパイル中") == "*をコンパイル中"
  expect template_of("正在“链接”src/报告2.txt") == "正在*链接*报告*"
  for quote in ["'", "\"", "`"] {
    expect template_of("找不到{quote}报告{quote}了") == "找不到*了"
  }
}

test "each character from U+3000 to U+9FFF stays beside a number, and none near them does" {
  for code in 0x2f00..0xa100 {
    char = Char.of(u32(code)) else panic("the surrogates come later")
    expected = if code is 0x3000..=0x9fff { "*{char}{char}*" } else { "*" }
    expect template_of("1{char}{char}2") == expected
  }
}

fn cjk_in(text: [u8]) -> List<Char> {
  text.utf8_lossy().char_list().filter(char => Int(char) is 0x3000..=0x9fff)
}

type CjkCode = u32 where 0x3000 <= it <= 0x9fff

fn char_of(code: CjkCode) -> Char { Char.of(code) else panic("it isn't a surrogate") }

// One of each kind of thing that masking knows, apart from straight quotes.
table Piece | text: Str {
  word      | "make"
  accent    | "é"
  number    | "12"
  slash     | "/"
  dot       | "."
  dash      | "-"
  space     | " "
  bracket   | "["
  hash      | "deadbee"
  month     | "Jan"
  symbol    | "…"
  curly     | "“"
  wide      | "："
}

fn text_of(pieces: [Piece]) -> Text { pieces.map(piece => piece.text).join("") }

test "what's between Chinese or Japanese characters is masked as if spaces surrounded it" (
  parts: List<(List<Piece>, CjkCode)>,
) {
  var line = "", expected = ""
  for (pieces, code) in parts {
    line.add("{text_of(pieces)}{char_of(code)}")
    expected.add("{template_of(" {text_of(pieces)} ")}{char_of(code)}")
  }

  expect outline(template_of(line)) == outline(expected)
}

// What a template keeps and where it masks, leaving aside its spaces and the length of a row.
fn outline(template: Str) -> Text {
  var kept = template.replace(" ", "")
  while kept.contains("**") { kept = kept.replace("**", "*") }
  kept
}

test "no unquoted Chinese or Japanese character is lost, whatever bytes are around it" (
  parts: List<(List<u8>, CjkCode)>,
) {
  var line = List<u8>()
  for (bytes, code) in parts {
    // A ] could begin a window title, which isn't part of the line.
    line.extend(bytes.filter(byte => byte is not '"' | '\'' | '`' | ']'))
    line.extend("{char_of(code)}")
  }

  kept = cjk_in(template_of(line))
  expect kept == cjk_in(visible(line))

  // The template can have more of them than the line, as the next test shows.
  var missing = cjk_in(line)
  for char in kept {
    if missing.first() == char { _ = missing.remove(0) }
  }

  expect missing == []
}

test "a character counts even with an escape sequence between its bytes" {
  expect template_of([0xe3, 0x80, escape, 0, 0x80]) == "\u{3000}"
}

test "a number in Chinese or Japanese never changes the template" (
  before: List<Piece>,
  after: List<Piece>,
  code: CjkCode,
  a: u32,
  b: u32,
) {
  start = "{char_of(code)}{text_of(before)}"
  end = "{text_of(after)}{char_of(code)}"
  expect template_of("{start}{a}{end}") == template_of("{start}{b}{end}")
}

// Each of ASCII's marks that's never masked, and some punctuation and characters from beyond it.
const neighbors = "!#$%&()+,-.:;<=>?@[\\]^\{|}~（）：，％«»·。「第個をカ"

test "padding between a number and punctuation, Chinese or Japanese never changes the template" (
  seed: Int,
) {
  var rng = random.new(seed)
  for _ in 0..20 {
    var padded = "step (", tight = "step ("
    for numbers_left in reverse 0..=rng.below(4) {
      // Between two numbers, even a mark that's masked with them can be padded.
      marks =
        (if numbers_left > 0 and rng.below(2) == 0 { "/*…│-." } else { neighbors }).char_list()
      mark = marks[rng.below(marks.size)]
      padded.add("{" ".repeat(rng.below(3))}{rng.below(100)}{" ".repeat(rng.below(3))}{mark}")
      tight.add("{rng.below(1000)}{mark}")
    }

    expect template_of("{padded}] done") == template_of("{tight}] done")
  }
}

test "padding is left out, but not the spaces beside a word or in an open row of masks" {
  expect template_of("[ 98%] Built (9 )") == "[*%] Built (*)"
  expect template_of("第 9 个，进度： 9%") == template_of("第10个，进度：10%")
  expect template_of("Linking…  9%") == template_of("Linking…100%")
  expect template_of("[9 /12] rows 1- 9") == template_of("[10/12] rows 1-10")
  expect template_of("checking job 4711") == "checking job *"
  expect template_of("ld a.o b.o: é 1 📦 2 _x") == "ld * *: é * 📦 * _x"
  expect template_of("[ ok ] 链接 : done") == "[ ok ] 链接 : done"
}

test "progress looks the same however far it has got" {
  expect template_of("waiting.") == template_of("waiting......")
  expect template_of("[==>      ] 20%") == template_of("[=======> ] 85%")
  expect template_of("⠋ fetching █░░░") == template_of("⠹ fetching ███░")
}

fn with_escapes(text: Str) -> List<u8> {
  text.bytes.map(byte => if byte == '^' { escape } else { byte })
}

test "colors, links and other control characters don't count" {
  expect template_of(with_escapes("^[1;32mLinking^[0m^(B\tnow ")) == "Linking now"
  expect template_of(with_escapes(`^]8;;file:///a^\Linking^]8;;^\`)) == "Linking"
  expect template_of(concat([with_escapes("^]0;title"), [bell], "Linking"])) == "Linking"
  expect template_of(with_escapes("Linking^[1;3")) == "Linking"
  expect template_of(with_escapes(" \t^[K^")) == ""
}

test "a stray ESC doesn't swallow the digit after a space" {
  expect template_of(with_escapes("^ 0")) == template_of(with_escapes("^ 10"))
}

test "a stray ESC doesn't swallow Chinese, though a window title does" {
  expect template_of(with_escapes("^链接")) == "链接"
  expect template_of(with_escapes("^[1;链接 app")) == "链接 app"
  expect template_of(concat([with_escapes("^]0;标题"), [bell], "链接"])) == "链接"
}

test "a line's numbers never change its template" (before: Text, a: u32, b: u32, after: Text) {
  expect template_of("{before} {a} {after}") == template_of("{before} {b} {after}")
}

test "any bytes give a template, which is empty only if nothing is visible" (line: List<u8>) {
  template = template_of(line)
  expect template.is_empty() == visible(line).is_empty()
  expect template.bytes.all(byte => byte >= ' ')
}
