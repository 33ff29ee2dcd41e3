import ./lines { Mistake }
import ./samples { patch_of }
import ./translator { Job, Translator }

test "a cue sheet has rising frames, and names of any words" {
  expect parse("# Act 1\n0 Preset\n90  Song #2")
    == [Cue { start: 0, name: "Preset" }, Cue { start: 90, name: "Song #2" }]
  expect parse("7") fails Mistake { line: 1, message: "expected 'FRAME NAME'" }
  expect parse(each("-1 A", "A 1", "9223372036854775808 A")) fails Mistake { line: 1, .. }
  expect parse(each("5 A\n5 B", "5 A\n4 B")) fails Mistake {
    line: 2,
    message: "this cue has to start after A, which is at frame 5",
  }
}

test "a cue has each loss that was added to it, once and in order" (added: List<Set<u16>>) {
  var report = Report.new([]), all = Set<Size>()
  for some_losses in added {
    losses: List<Size> = some_losses.keys().sorted().map(loss => Size(loss))
    report.add(Found(0, losses))
    all.extend(losses)
  }

  expect report.losses(0) == all.keys().sorted()
}

// The show has a frame for each letter, and an x is a frame that loses the fog.
fn report_for(sheet: Str, show: Str) -> Text {
  fogger = "universes 1\nmodel Fog 1\nlevel fog 1 rest 46\nlamp Fog Fog 1/1"
  job = Job.new(patch_of(fogger, "universes 1", ""), parse(sheet))
  var report = Report.new(job.sheet), translator = Translator.new(job, 1), text = ""
  for number, byte in show.bytes {
    if translator.add(job, number, [byte; 512]) is some(found) { report.add(found) }
  }

  if translator.end_cue() is some(found) { report.add(found) }
  if unreached(job.sheet, show.size) is some(cue) { return "never reached {cue.name}" }
  report.print(job.sheet, job.list, show.size, piece => text.add(piece))
  text
}

test "a report that takes several pieces is printed whole" {
  names = List.filled_by(3, cue => "{cue}".repeat(piece_size / 2))
  expect report_for("0 {names[0]}\n1 {names[1]}\n2 {names[2]}", "xxx").lines() == [
    "{names[0]}, frame 0",
    "  Fog has no replacement",
    "{names[1]}, frame 1",
    "  Fog has no replacement",
    "{names[2]}, frame 2",
    "  Fog has no replacement",
    "Translated 3 frames. 3 cues lose an effect.",
  ]
}

test report_for {
  "", ""                 => "Translated 0 frames. No cue loses an effect.\n"
  "0 A\n2 B", "...."     => "Translated 4 frames. No cue loses an effect.\n"
  "0 A\n2 B", ".x.."     => "A, frames 0-1\n  Fog has no replacement\nTranslated 4 frames. 1 cue loses an effect.\n"
  "0 A\n2 B", "..xx"     => "B, frames 2-3\n  Fog has no replacement\nTranslated 4 frames. 1 cue loses an effect.\n"
  "0 A\n1 B\n2 C", "x.x" => "A, frame 0\n  Fog has no replacement\nC, frame 2\n  Fog has no replacement\nTranslated 3 frames. 2 cues lose an effect.\n"
  "1 A", "x."            => "(no cue), frame 0\n  Fog has no replacement\nTranslated 2 frames. 1 cue loses an effect.\n"
  "0 \u{1b}c", "x"       => "\u{fffd}c, frame 0\n  Fog has no replacement\nTranslated 1 frame. 1 cue loses an effect.\n"
  "0 A\n2 B", ".."       => "never reached B"
}
