// What the policy and the log have in common: lines of words, with comments.
pub module

pub data BadLine { number: Int, message: Text }

// What's wrong with a line, before its number is known.
internal data Mistake { message: Text }

// Calls `handle` with the words of each line that has any. A comment is a line that begins with #,
// or the rest of a line after a lone #. So an asset tag such as #12 is an ordinary word.
internal fn each(text: Str, handle: fn([Str]) fails Mistake) fails BadLine {
  var number = 0
  for part in text.lines() {
    // `lines` splits at LF and CR LF, but CR alone ends a line too.
    for line in part.split('\r') {
      number += 1
      for character in line.chars {
        if other_break_name(character) is some(name) {
          fail BadLine { number, message: "this line has {name}; use an ordinary line break" }
        }
      }

      if line.trim_start().starts_with("#") { continue }
      var words = line.words().list()
      if words.find("#") is some(at) { words.truncate(at) }
      if words.is_empty() { continue }
      handle(words) catch mistake { fail BadLine { number, message: mistake.message } }
    }
  }
}

// These can look like the end of a line, so a comment that had one could hide the next entry.
table other_break_name(character: Char) -> Str? {
  '\u{b}'    => "a vertical tab"
  '\u{c}'    => "a form feed"
  '\u{85}'   => "a next-line character (U+0085)"
  '\u{2028}' => "a line separator (U+2028)"
  '\u{2029}' => "a paragraph separator (U+2029)"
  else       => none
}

test "comments, blank lines, CR LF and a byte-order mark are skipped" {
  var seen = List<Text>()
  each("\u{feff}# a\r\n\r\n b\t#1  c # d\r\n  #e\nf", words => seen.push(words.join("|")))
  expect seen == ["b|#1|c", "f"]
}

test "every line is read and numbered, whatever ends the others" (shapes: List<(u8, u8)>) {
  var text = "", expected = List<Text>(), seen = List<Text>()
  for at, (form, ending) in shapes {
    text.add([" ", "# note", "entry {at}", "entry {at} # note"][form % 4])
    text.add(["\n", "\r\n", "\r"][ending % 3])
    if form % 4 >= 2 { expected.push("entry|{at}") }
  }

  expect each("{text}last", words => {
    if words == ["last"] { fail Mistake { message: "the end" } }
    seen.push(words.join("|"))
  }) fails BadLine { number, .. } and number == shapes.size + 1

  expect seen == expected
}

test "a line with any other kind of break is refused, wherever that is" (before: List<u8>, at: u8) {
  var start = ""
  for choice in before {
    // The characters of the last two share bytes with those that are refused.
    start.add([" ", "# note", "Åsa", "# “so…” ‧"][choice % 4])
    start.add(["\n", "\r\n", "\r"][choice % 3])
  }

  for line in ["", " # note", "an entry", "an entry # note"] {
    cut = Int(at) % (line.size + 1)
    for other_break in "\u{b}\u{c}\u{85}\u{2028}\u{2029}".chars {
      text = "{start}{line[..cut]}{other_break}{line[cut..]}"
      expect each(text, _ => {}) fails BadLine { number, message }
        and number == before.size + 1
        and message.ends_with("use an ordinary line break")
    }
  }
}
