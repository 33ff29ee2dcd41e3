// Reads the cue sheet, and reports which of its cues lose an effect.
import leb128
import printf
import ./checklist { Checklist }
import ./lines { number, problem }
import ./watcher { is_rising }

// A cue lasts from the frame `start`, counted from 0, until the next cue's.
pub data Cue { start: Int, name: Text }

// Reads lines such as "440 Storm at sea".
pub fn parse(file: [u8]) -> List<Cue> {
  claim if succeeds { is_in_order(result) }

  var sheet = List<Cue>()
  lines.each_line(file, words => {
    [frame, _, ..] = words else fail problem("expected 'FRAME NAME'")
    start = number(frame, "the frame", 0, Int.max_value())
    if sheet.last() is some(last) and start <= last.start {
      fail problem("this cue has to start after {last.name}, which is at frame {last.start}")
    }

    sheet.push(Cue { start, name: words[1..].join(" ") })
  })

  sheet
}

pub spec fn is_in_order(sheet: [Cue]) -> Bool {
  every j, later in sheet {
    every i in 0..j { sheet[i].start < later.start }
  }
}

// Whether a frame belongs to a cue. Cues are counted from 1 from here on, and 0 is what comes
// before the first.
pub spec fn is_in_cue(sheet: [Cue], cue: Int, frame: Int) -> Bool {
  has_started(sheet, cue, frame) and not has_started(sheet, cue + 1, frame)
}

pub spec fn has_started(sheet: [Cue], cue: Int, frame: Int) -> Bool {
  cue == 0 or (sheet.get(cue - 1) is some(entry) and entry.start <= frame)
}

// The losses that some of a cue's frames have.
pub type Found { pub readonly cue: Size, pub readonly losses: List<Size> }
  claim is_rising(@losses)

pub fn Found.new(cue: Size, take losses: List<Size>) -> Found {
  proved require is_rising(losses)

  Found { cue, losses }
}

// The losses that each cue has, which proofs can read in `listed`. They're kept in order, each as a
// varint of its distance from the last, which is usually one byte.
pub type Report { gaps: List<List<u8>>, pub readonly listed: ProofOnly<List<List<Size>>> }
  claim @listed.size == @gaps.size
  claim every cue, losses in @listed { is_rising(losses) and @gaps[cue] == encoded(losses, 0) }

spec fn encoded(losses: [Size], last: Int) -> [u8] {
  first = losses.first() else return []
  leb128.encoding(max(first - last, 0)) + encoded(losses[1..], first)
}

pub fn Report.new(sheet: [Cue]) -> Report {
  claim result.listed.size == sheet.size + 1 and every losses in result.listed { losses.is_empty() }

  gaps = List<List<u8>>.filled(sheet.size + 1, [])
  Report { gaps, listed: proof_only(gaps.map(_ => [])) }
}

// Cores may find parts of the same cue, and add them in any order.
pub fn Report.add(edit self, found: Found) {
  claim found.cue < @listed.size
    and @listed == (old @listed).with_item_at(found.cue, @listed[found.cue])
  claim every loss: Size {
    @listed[found.cue].has(loss) == ((old @listed)[found.cue].has(loss) or found.losses.has(loss))
  }

  all = merged(@losses(found.cue), found.losses)
  @gaps[found.cue] = encode(all)
  @listed = proof_only(@listed.with_item_at(found.cue, all))
}

fn merged(had: [Size], losses: [Size]) -> List<Size> {
  proved require is_rising(had) and is_rising(losses)
  claim is_rising(result)
  claim every loss: Size { result.has(loss) == (had.has(loss) or losses.has(loss)) }

  var all = List<Size>(), next = 0
  for at, loss in losses {
    invariant every each in all {
      (at == losses.size or each < losses[at]) and (next == had.size or each < had[next])
    }

    while had.get(next) is some(earlier) and earlier < loss {
      all.push(earlier)
      next += 1
    }

    if had.get(next) == loss { next += 1 }
    all.push(loss)
  }

  all.extend(had[next..])
  all
}

fn encode(losses: [Size]) -> List<u8> {
  claim result == encoded(losses, 0)

  var gaps = List<u8>(), last = 0
  for loss in losses {
    leb128.put(edit gaps, u64(loss - last))
    last = loss
  }

  copy gaps[..]  // The copy has no spare room.
}

fn Report.losses(self, cue: Size) -> List<Size> {
  claim cue < @listed.size and result == @listed[cue]

  gaps = @gaps[cue]
  spec all = @listed[cue]
  var losses = List<Size>(), at = 0, last = 0
  loop {
    invariant 0 <= at <= gaps.size and losses.is_prefix_of(all) and last == (losses.last() else 0)
    invariant gaps[at..] == encoded(all[losses.size..], last)

    proof if losses.size < all.size { leb128.reads_back(gaps[at..], u64(all[losses.size] - last)) }

    last += Int(leb128.read(gaps, edit at) else return losses)
    losses.push(last)
  }
}

const piece_size = 64 * 1024  // This is what a pipe holds.

// Passes `write` the report on a show of this many frames, a piece at a time.
pub fn Report.print<E>(self, sheet: [Cue], list: Checklist, frames: Int, write: fn(Str) fails E) {
  var text = "", listed = 0
  for number in 0..=sheet.size {
    if @gaps[number].is_empty() { continue }
    cue = if number == 0 { Cue { start: 0, name: "(no cue)" } } else { sheet[number - 1] }
    last = (sheet.get(number)?.start else frames) - 1
    span = if last == cue.start { "frame {last}" } else { "frames {cue.start}-{last}" }
    text.add("{printf.replace_control_chars(cue.name)}, {span}\n")
    for loss in @losses(number) {
      text.add("  ")
      list.describe(loss, edit text)
      text.add("\n")
      if text.size >= piece_size {
        write(text)
        text.clear()
      }
    }

    listed += 1
  }

  verdict = match listed {
    0 => "No cue loses an effect."
    1 => "1 cue loses an effect."
    else => "{listed.with_commas()} cues lose an effect."
  }

  write("{text}Translated {frames.with_noun("frame")}. {verdict}\n")
}

// The first cue that the show ended before, which means that one of the two is cut short or wrong.
pub fn unreached(sheet: [Cue], frames: Int) -> read Cue? {
  sheet.first_where(cue => cue.start >= frames)
}
