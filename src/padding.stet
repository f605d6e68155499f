// The last step of masking, which makes a line's template the same however its numbers are padded.
//
// This file is also part of a saved format: history_v1.stet upgrades old templates with it, so that
// they match the lines of today. An edit that changes a result therefore changes how those files
// are read, and strands the templates that version 2 has saved. It needs a new version of
// `History`, with an upgrade of its own. `stet check` reports any edit that it can't prove
// harmless.
part of templates

const kept_marks = ascii_set("!\"#$%&'()+,-.:;<=>?@[\\]^`\{|}~")

// Takes out the spaces between a mask and punctuation, Chinese or Japanese, and merges the masks
// that such spaces could have kept apart. It goes by the masked line alone, since that's all that a
// saved template has.
pub fn without_padding(masked: Str) -> Text {
  (head, some(tail)) = masked.cut(mask) else return masked
  var template = "", rest: Str? = tail
  template.reserve(masked.size)
  template.add(unpad(head, :end))
  while rest is some(after_mask) {
    row = read_row(after_mask)
    mask_count = if is_closed_in(template, row.end.text) { 1 } else { row.mask_count }
    template.push(mask)
    for _ in 1..mask_count { template.add(" *") }
    template.add(row.end.text)
    rest = row.end.rest
  }

  template
}

// The text between a mask and the next, without its padding. `rest` is what follows that next mask,
// or none if the line ends first.
data Gap { text: Str, rest: Str? }

inline fn read_gap(after_mask: Str) -> Gap {
  (padded, rest) = after_mask.cut(mask)
  Gap { text: unpad(if rest is none { padded } else { unpad(padded, :end) }, :start), rest }
}

// Masks with only spaces between them, and the gap that ends them.
data Row { mask_count: Int, end: Gap }

// Reads a row from just after its first mask.
inline fn read_row(after_mask: Str) -> Row {
  var mask_count = 1, gap = read_gap(after_mask)
  while gap.rest is some(rest) and (gap.text == " " or joins_masks(gap.text)) {
    // The count can't overflow, which matters since an upgrade has to be proved not to panic.
    invariant if gap.rest is some(unread) { mask_count + unread.size <= after_mask.size }

    if gap.text == " " { mask_count += 1 }
    gap = read_gap(rest)
  }

  Row { mask_count, end: gap }
}

// With no padding, a lone dot or dash would have joined two masked parts into one, as in "1-10".
fn joins_masks(between: Str) -> Bool { between is "" | "." | "-" }

// Whether a row touches other text at both ends. It then counts as one mask, since it may hide the
// punctuation that its spaces pad, as in "[9 /12]".
fn is_closed_in(before: Str, after: Str) -> Bool {
  before.bytes.last() is not none | some(' ') and after.get(0) is not none | some(' ')
}

type Edge = start | end

// Returns the text without the padding at the edge where it meets a mask.
inline fn unpad(text: Str, edge: Edge) -> Str {
  var kept = text
  loop {
    trimmed = if edge is :start { kept.trim_start() } else { kept.trim_end() }
    var rest = trimmed
    char = (if edge is :start { rest.next_char() } else { rest.next_back() }) else return kept
    if stays_beside_mask(char) { return trimmed }
    if not is_masked_punctuation(char) { return kept }
    kept = rest
  }
}

fn stays_beside_mask(char: Char) -> Bool {
  first_cjk <= char <= last_cjk or (u8.of(Int(char)) is some(byte) and kept_marks.has(byte))
}

// Other punctuation beyond ASCII, such as a full-width colon, is masked with a number that it
// touches. So it has to go when padding keeps the two apart, too.
fn is_masked_punctuation(char: Char) -> Bool {
  Int(char) >= 0x80 and unicode.category(char).label.starts_with("P")
}
