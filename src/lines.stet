// What the rig, swap and cue files have in common: UTF-8 lines of words, among blank lines and
// lines that start with #.

// What's wrong with the line that's being read.
pub data Problem { message: Text }

pub data Mistake { line: Int, message: Text }

pub fn problem(message: Str) -> Problem { Problem { message } }

// Whether a line that starts with this word is a comment.
pub fn starts_comment(word: Str) -> Bool { word.starts_with("#") }

// Passes `handle` the words of each line that has any. A CR, an LF or a CR LF each ends one line.
pub fn each_line(file: [u8], handle: fn([Str]) fails Problem) {
  var line = 0
  for piece in (file.strip_prefix("\u{feff}") else file).split('\n') {
    for bytes in (piece.strip_suffix("\r") else piece).split('\r') {
      line += 1
      text = bytes.utf8() else fail Mistake { line, message: "the line isn't UTF-8" }
      words = text.words().list()
      if words.is_empty() or starts_comment(words[0]) { continue }
      handle(words) catch e { fail Mistake { line, message: e.message } }
    }
  }
}

pub fn number(word: Str, what: Str, low: Int, high: Int) -> Int {
  claim if succeeds { low <= result <= high }

  if word.parse_digits(10) is some(n) and low <= n <= high { return Int(n) }
  fail problem("{what} has to be a number from {low} to {high}, not '{word}'")
}

test "comments, blank lines, CR LF and a byte-order mark are skipped, and lines are counted" {
  var seen = List<Text>()
  expect each_line("\u{feff}a  b\r\n\n  # note\n\tc #1\nstop\nd", words => {
    if words[0] == "stop" { fail problem("stopped") }
    seen.push(words.join("|"))
  }) fails Mistake { line: 5, message: "stopped" }

  expect seen == ["a|b", "c|#1"]
  expect each_line(['\n', 0xff], _ => {}) fails Mistake { line: 2, .. }
}
