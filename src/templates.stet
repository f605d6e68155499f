// Groups lines into templates, by masking the parts that change from one line or run to the next.
//
// It's safer to mask too much than too little. Lines that share a template get the allowance of the
// slowest among them, while a line that's different every time is never learned.
import unicode

part padding

const mask: u8 = '*'
const escape: u8 = 0x1b
const bell: u8 = 0x07

// In UTF-8 this begins U+2000 to U+2FFF, which has the curly quotes that compilers put around
// names, and the characters that spinners and progress bars are drawn with.
const symbol_lead: u8 = 0xe2

// The characters that count as Chinese or Japanese. padding.stet uses these, so see its warning.
const first_cjk: Char = '\u{3000}'
const last_cjk: Char = '\u{9fff}'

// The range is whole blocks of 4,096, so a character's first byte in UTF-8 says whether it's in it.
// That's much quicker than decoding it.
const first_cjk_lead = "{first_cjk}".bytes[0]
const last_cjk_lead = "{last_cjk}".bytes[0]

// The length of git's short hashes. One can happen to have no digit.
const shortest_hash = 7

const hex_letters = ascii_set("abcdefABCDEF")
const calendar_names = "Mon Tue Wed Thu Fri Sat Sun Jan Feb Mar Apr May Jun Jul Aug Sep Oct Nov Dec"

// Returns the line's template, which is empty if there's nothing to see in it.
pub fn template_of(line: [u8]) -> Text {
  text = visible(line)
  var template = List<u8>(), at = 0
  template.reserve(text.size)
  while at < text.size {
    if (quotation_end(text, at) else symbol_end(text, at)) is some(end) {
      add_mark(edit template, mask)
      at = end
    } else if cjk_end(text, at) is some(end) {
      template.extend(text[at..end])
      at = end
    } else if word_end(text, at) is some(end) {
      word = text[at..end]
      if is_changing(word) { add_mark(edit template, mask) } else { template.extend(word) }
      at = end
    } else {
      add_mark(edit template, text[at])
      at += 1
    }
  }

  // This spares most lines a copy.
  if template.utf8() is some(masked) { return without_padding(masked) }
  without_padding(template.utf8_lossy())
}

// Returns the line as a report shows it, which is also what a rule has to match.
pub fn shown(line: [u8]) -> Text { visible(line).utf8_lossy() }

// Returns what a terminal would show of the line: no escape sequences, a space for each other
// control character, and no spaces at either end.
fn visible(line: [u8]) -> List<u8> {
  var text = List<u8>(), at = 0
  text.reserve(line.size)
  while at < line.size {
    byte = line[at]
    if byte == escape {
      at = escape_end(line, at + 1)
      continue
    }

    is_blank = byte <= ' ' or byte == 0x7f
    if not is_blank { text.push(byte) } else if not text.is_empty() { text.push(' ') }
    at += 1
  }

  text.truncate(text.trim_end().size)
  text
}

// Returns where an escape sequence ends. `from` is just after its ESC.
fn escape_end(line: [u8], from: Int) -> Int {
  rest = line[from..]
  last = match rest {
    // A color or a cursor movement.
    ['[', ..] => rest[1..].find_where(byte => byte is '@'..='~').map(at => at + 1)
    // A window title or a link. If an ESC ends it, that begins a short sequence of its own.
    [']', ..] => rest
      .find_where(byte => byte == bell or byte == escape)
      .map(at => if rest[at] == escape { at - 1 } else { at })
    // A short one, such as a choice of character set. A space ends it, in case the ESC is a stray.
    else => rest.find_where(byte => byte is not '!'..='/')
  }

  end = if last is some(at) { from + at + 1 } else { line.size }

  // Only a title or a link can hold Chinese or Japanese, so any other sequence ends before it.
  if rest is not [']', ..] {
    for at in from..end {
      if cjk_end(line, at) is not none { return at }
    }
  }

  end
}

// A run of one mark counts as one, so that padding, dots and bars of any length look alike.
fn add_mark(edit template: List<u8>, mark: u8) {
  if template.last() != mark { template.push(mark) }
}

// Returns where the quotation that begins at `at` ends, or none if none begins there.
fn quotation_end(text: [u8], at: Int) -> Int? {
  quote = text[at]
  is_apostrophe = at > 0 and text[at - 1].is_letter()
  if quote is not '"' | '\'' | '`' or is_apostrophe { return none }
  at + (try text[at + 1..].find(quote)) + 2
}

// Returns where the symbol that begins at `at` ends, or none if none begins there. A curly quote
// isn't one. It's part of the word that it touches, so that a quoted name is masked with it.
fn symbol_end(text: [u8], at: Int) -> Int? {
  match text[at..] {
    [templates.symbol_lead, 0x80, 0x98..=0x9f | 0xb9 | 0xba, ..] => none
    [templates.symbol_lead, 0x80..=0xbf, 0x80..=0xbf, ..] => at + 3
    else => none
  }
}

// Returns where the Chinese or Japanese character that begins at `at` ends, or none if none begins
// there. Those scripts have no spaces, so each character is kept, and is no part of a word.
fn cjk_end(text: [u8], at: Int) -> Int? {
  is_cjk =
    text[at..] is [lead, 0x80..=0xbf, 0x80..=0xbf, ..] and first_cjk_lead <= lead <= last_cjk_lead
  if is_cjk { at + 3 } else { none }
}

// Returns where the word that begins at `at` ends, or none if none begins there. A path, a version
// or a UUID is one word, but the dots or symbols after a word aren't part of it.
fn word_end(text: [u8], at: Int) -> Int? {
  if not is_in_word(text, at) { return none }
  var end = at + 1
  while end < text.size {
    joins = text[end] is '.' | '-' and end + 1 < text.size and is_in_word(text, end + 1)
    if not joins and not is_in_word(text, end) { break }
    end += 1
  }

  end
}

fn is_in_word(text: [u8], at: Int) -> Bool {
  // No lower byte begins either, so most text is spared these tests.
  if text[at] >= symbol_lead {
    return symbol_end(text, at) is none and cjk_end(text, at) is none
  }

  text[at] is 'a'..='z' | 'A'..='Z' | '0'..='9' | '_' | '/' or text[at] >= 0x80
}

// Numbers, ids, paths, file names, names in curly quotes, hashes and parts of dates.
fn is_changing(word: [u8]) -> Bool {
  word.any(byte => byte is '0'..='9' | '/' | '.' or byte == symbol_lead)
    or (word.size >= shortest_hash and word.all(byte => hex_letters.has(byte)))
    or (word.size == 3 and word[0] is 'A'..='Z' and calendar_names.bytes.contains(word))
}
