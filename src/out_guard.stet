// Recognizes a file that holds any part of a plan, so that --out can leave it alone. This takes in
// more than the parser does, since a plan that was saved with the wrong encoding, line ends or
// spaces is still someone's work.
import unicode
import ./plan_file { Keyword }

pub fn looks_like_plan(file: [u8]) -> Bool {
  any_line_begins_with_keyword(file.utf8_lossy())
    or (decode_utf16(file) is some(text) and any_line_begins_with_keyword(text))
}

fn any_line_begins_with_keyword(text: Str) -> Bool {
  var plain = ""
  for c in text.chars {
    plain.push_char(if plan_file.looks_like_line_end(c) { '\n' } else { c })
  }

  plain.lines().any(line => {
    (content, _comment) = line.trim_prefix("\u{feff}").cut('#')
    unicode.words(content).first() is some(word) and Keyword.from_name(word) is not none
  })
}

// Returns none if the file doesn't begin with UTF-16's byte order mark.
fn decode_utf16(file: [u8]) -> Text? {
  match file {
    [0xff, 0xfe, ..] => Text.from_utf16(file.chunks(2).filter_map(pair => pair.le16(0)))
    [0xfe, 0xff, ..] => Text.from_utf16(file.chunks(2).filter_map(pair => pair.be16(0)))
    else => none
  }
}
