type Content = blank | spaces | comment | words | mistake
type End = cr | lf | cr_lf

test "a file has the same lines and numbers, however each ends" (
  lines: List<(Content, End)>,
  has_last_end: Bool,
) {
  var file = "", expected = List<Text>(), first_mistake: Int? = none
  for at, (content, end) in lines {
    file.add(match content {
      :blank => ""
      :spaces => " \t"
      :comment => "# note"
      :words => "line {at}"
      :mistake => "stop"
    })

    if content is :words and first_mistake is none { expected.push("line|{at}") }
    if content is :mistake { first_mistake = first_mistake else (at + 1) }
    if at == lines.size - 1 and not has_last_end { break }

    // After a CR, the LF of a blank line would make one CR LF.
    file.add(match end {
      :cr => "\r"
      :lf => if file.ends_with("\r") { "\r\n" } else { "\n" }
      :cr_lf => "\r\n"
    })
  }

  var seen = List<Text>(), stopped_at: Int? = none
  each_line(file, words => {
    if words[0] == "stop" { fail problem("stopped") }
    seen.push(words.join("|"))
  }) catch e {
    stopped_at = e.line
  }

  expect seen == expected and stopped_at == first_mistake
}
