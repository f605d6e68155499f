// The last step of masking, which makes a line's template the same however its numbers are padded.
//
// This file is also part of a saved format: history_v1.stet upgrades old templates with it, so that
// they match the lines of today. An edit that changes a result therefore changes how those files
// are read, and strands the templates that version 2 has saved. It needs a new version of
// `History`, with an upgrade of its own. `stet check` reports any edit that it can't prove
// harmless.
part of templates

const kept_marks = ascii_set("!\"#$%&'()+,-.:;<=>?@[\\]^`\{|}~")

// Takes out the spaces between a mask and punctuation, Chinese or Japanese. It goes by the masked
// line alone, so it can also bring up to date a template that was saved with its padding.
pub fn without_padding(masked: Str) -> Text {
  (head, some(tail)) = masked.cut(mask) else return masked
  var template = ""
  template.reserve(masked.size)
  template.add(unpad_end(head))

  // A *row* is masks with only spaces between them. This holds those after its first.
  var more_masks = "", rest: Str? = tail
  while rest is some(after_mask) {
    (padded, next) = after_mask.cut(mask)
    rest = next
    piece = unpad_start(if next is none { padded } else { unpad_end(padded) })

    // With no padding, a lone dot or dash would have joined two masked parts into one.
    if next is not none and piece is "" | "." | "-" { continue }
    if piece == " " {
      more_masks.add(" *")
      continue
    }

    // A row that's closed in at both ends counts as one mask. It may hide the punctuation that its
    // spaces pad, as in "[9 /12]".
    is_open = template.bytes.last() is none | some(' ') or piece.get(0) is none | some(' ')
    template.push(mask)
    if is_open { template.add(more_masks) }
    more_masks.clear()
    template.add(piece)
  }

  template
}

// Returns the text that follows a mask, without its padding.
fn unpad_start(text: Str) -> Str {
  var kept = text
  loop {
    var rest = kept.trim_start()
    char = rest.next_char() else return kept
    if stays_beside_mask(char) { return kept.trim_start() }
    if not is_masked_punctuation(char) { return kept }
    kept = rest
  }
}

// The same, for the text that comes before a mask.
fn unpad_end(text: Str) -> Str {
  var kept = text
  loop {
    var rest = kept.trim_end()
    char = rest.next_back() else return kept
    if stays_beside_mask(char) { return kept.trim_end() }
    if not is_masked_punctuation(char) { return kept }
    kept = rest
  }
}

fn stays_beside_mask(char: Char) -> Bool {
  Int(char) is 0x3000..=0x9fff or (u8.of(Int(char)) is some(byte) and kept_marks.has(byte))
}

// Other punctuation beyond ASCII, such as a full-width colon, is masked with a number that it
// touches. So it has to go when padding keeps the two apart, too.
fn is_masked_punctuation(char: Char) -> Bool {
  Int(char) >= 0x80 and unicode.category(char).label.starts_with("P")
}
