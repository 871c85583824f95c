// What the policy and the log have in common: lines of words, with comments.
pub module

pub data BadLine { number: Int, message: Text }

// What's wrong with a line, before its number is known.
internal data Mistake { message: Text }

// Calls `handle` with the words of each line that has any. A comment is a line that begins with #,
// or the rest of a line after a lone #. So an asset tag such as #12 is an ordinary word.
internal fn each(text: Str, handle: fn([Str]) fails Mistake) fails BadLine {
  for index, line in text.trim_prefix("\u{feff}").lines() {
    if line.trim_start().starts_with("#") { continue }
    var words = line.words().list()
    if words.find("#") is some(at) { words.truncate(at) }
    if words.is_empty() { continue }
    handle(words) catch mistake { fail BadLine { number: index + 1, message: mistake.message } }
  }
}

test "comments, blank lines, CR LF and a byte-order mark are skipped" {
  var seen = List<Text>()
  each("\u{feff}# a\r\n\r\n b\t#1  c # d\r\n  #e\nf", words => seen.push(words.join("|")))
  expect seen == ["b|#1|c", "f"]
}
