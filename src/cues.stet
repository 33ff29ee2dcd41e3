// Reads the cue sheet, and reports which of its cues lose an effect.
import leb128
import printf
import ./lines { number, problem }
import ./watcher { Checklist }

// A cue lasts from the frame `start`, counted from 0, until the next cue's.
pub data Cue { start: Int, name: Text }

// Reads lines such as "440 Storm at sea".
pub fn parse(file: [u8]) -> List<Cue> {
  var sheet = List<Cue>()
  lines.each_line(file, words => {
    [frame, _, ..] = words else fail problem("expected 'FRAME NAME'")
    start = number(frame, "the frame", 0, Int.max_value())
    if sheet.last() is some(last) and start <= last.start {
      fail problem("this cue has to start after {last.name}, which is at frame {last.start}")
    }

    sheet.push(Cue { start, name: words[1..].join(" ") })
  })

  sheet
}

// The losses that each cue has. Cues are counted from 1 here, and 0 is what comes before the first.
// A cue's losses are kept in order, each as a varint of its distance from the last, which is
// usually one byte.
pub type Report { gaps: List<List<u8>> }

pub fn Report.new(sheet: [Cue]) -> Report { Report { gaps: List.filled(sheet.size + 1, []) } }

// Adds losses that some of a cue's frames have. They're in order, but the calls needn't be.
pub fn Report.add(edit self, cue: Size, losses: [Size]) {
  had = @losses(cue)
  var gaps = List<u8>(), last = 0, next = 0
  for loss in losses {
    while had.get(next) is some(earlier) and earlier <= loss {
      if earlier < loss { put_gap(edit gaps, edit last, earlier) }
      next += 1
    }

    put_gap(edit gaps, edit last, loss)
  }

  for loss in had[next..] { put_gap(edit gaps, edit last, loss) }
  @gaps[cue] = copy gaps[..]  // The copy has no spare room.
}

fn put_gap(edit gaps: List<u8>, edit last: Int, loss: Size) {
  leb128.put(edit gaps, u64(loss - last))
  last = loss
}

fn Report.losses(self, cue: Size) -> List<Size> {
  var losses = List<Size>(), at = 0, last = 0
  while leb128.read(@gaps[cue], edit at) is some(gap) {
    last += Int(gap)
    losses.push(last)
  }

  losses
}

const piece_size = 64 * 1024  // This is what a pipe holds.

// Passes `write` the report on a show of this many frames, a piece at a time.
pub fn Report.print<E>(self, sheet: [Cue], list: Checklist, frames: Int, write: fn(Str) fails E) {
  var text = "", listed = 0
  for number in 0..=sheet.size {
    if @gaps[number].is_empty() { continue }
    cue = if number == 0 { Cue { start: 0, name: "(no cue)" } } else { sheet[number - 1] }
    last = (sheet.get(number)?.start else frames) - 1
    span = if last == cue.start { "frame {last}" } else { "frames {cue.start}-{last}" }
    text.add("{printf.replace_control_chars(cue.name)}, {span}\n")
    for loss in @losses(number) {
      text.add("  ")
      list.describe(loss, edit text)
      text.add("\n")
      if text.size >= piece_size {
        write(text)
        text.clear()
      }
    }

    listed += 1
  }

  verdict = match listed {
    0 => "No cue loses an effect."
    1 => "1 cue loses an effect."
    else => "{listed.with_commas()} cues lose an effect."
  }

  write("{text}Translated {frames.with_noun("frame")}. {verdict}\n")
}

// The first cue that the show ended before, which means that one of the two is cut short or wrong.
pub fn unreached(sheet: [Cue], frames: Int) -> read Cue? {
  sheet.first_where(cue => cue.start >= frames)
}
