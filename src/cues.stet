// Reads the cue sheet, and reports which of its cues lose an effect.
import printf
import ./lines { number, problem }
import ./watcher { Checklist, Watcher }

// A cue lasts from the frame `start`, counted from 0, until the next cue's.
pub data Cue { start: Int, name: Text }

// Reads lines such as "440 Storm at sea".
pub fn parse(file: [u8]) -> List<Cue> {
  var sheet = List<Cue>()
  lines.each_line(file, words => {
    [frame, _, ..] = words else fail problem("expected 'FRAME NAME'")
    start = number(frame, "the frame", 0, Int.max_value())
    if sheet.last() is some(last) and start <= last.start {
      fail problem("this cue has to start after {last.name}, which is at frame {last.start}")
    }

    sheet.push(Cue { start, name: words[1..].join(" ") })
  })

  sheet
}

// Follows a show a frame at a time. It's in `cue`, and `sheet[started..]` are still to come.
pub type Report {
  sheet: List<Cue>,
  list: Checklist,
  watcher: Watcher,
  cue: Cue = Cue { start: 0, name: "(no cue)" },
  started: Size = 0,
  frames: Int = 0,
  listed: Int = 0,
  text: Text = "",
}

pub fn Report.new(take sheet: List<Cue>, take list: Checklist) -> Report {
  frame_watcher = Watcher.new(list)
  Report { sheet, list, watcher: frame_watcher }
}

pub fn Report.add_frame(edit self, frame: [u8]) {
  if @sheet.get(@started) is some(next) and next.start == @frames {
    @end_cue()
    @cue = @sheet[@started]
    @started += 1
  }

  @watcher.watch(@list, frame)
  @frames += 1
}

fn Report.end_cue(edit self) {
  seen = @watcher.take_seen()
  if seen.is_empty() { return }

  last = @frames - 1
  span = if last == @cue.start { "frame {last}" } else { "frames {@cue.start}-{last}" }
  @text.add("{printf.replace_control_chars(@cue.name)}, {span}\n")
  for at in seen {
    @text.add("  ")
    @list.describe(at, edit @text)
    @text.add("\n")
  }

  @listed += 1
}

// The first cue that the show ended before, which means that one of the two is cut short or wrong.
pub fn Report.unreached(self) -> read Cue? { @sheet.get(@started) }

pub fn Report.finish(edit self) -> Text {
  @end_cue()
  verdict = match @listed {
    0 => "No cue loses an effect."
    1 => "1 cue loses an effect."
    else => "{@listed.with_commas()} cues lose an effect."
  }

  "{@text}Translated {@frames.with_noun("frame")}. {verdict}\n"
}
