// Compiles routes into vector shuffles, each of which fills a run of up to 32 channels.
//
// A run is usually one lamp, wherever that starts. Its shuffle always stores 32 bytes, and what it
// spills past the run is overwritten by the steps that follow.
import ./routes { Route }

pub const lanes = 32

// A lane gets `(window[picks[lane]] & keep[lane]) ^ base[lane]`. So `base` has a held channel's
// value, 0 under a byte that's moved, and 255 under one that's inverted.
data Pattern { picks: [u8; lanes], keep: [u8; lanes], base: [u8; lanes] }

// The window is the bytes of the input that start at `from`.
data Shuffle { from: u32, to: u32, pattern: u32 }

// A run of one channel, such as a plain dimmer, is quicker to move by itself.
data Move { from: u32, to: u32 }

// A wheel's 256 values are too many for a shuffle, so it's looked up by itself.
data LookUp { from: u32, to: u32, table: u32 }

// The `where` is checked once, as a program is made, so that its steps need no guards.
pub type Program {
  pub readonly input_size: Size,
  pub readonly output_size: Size,
  shuffles: List<Shuffle>,
  moves: List<Move>,
  look_ups: List<LookUp>,
  patterns: List<Pattern>,
  tables: List<[u8; 256]>,
}
  where shuffles.all(step => Int(step.from) + lanes <= input_size and step.to < output_size),
    shuffles.all(step => step.pattern < patterns.size),
    moves.all(step => step.from < input_size and step.to < output_size),
    look_ups.all(step => step.from < input_size and step.to < output_size),
    look_ups.all(step => step.table < tables.size)

// A program so far. Lamps of one model share their patterns and tables, so that those stay in the
// cache, and the Maps give each one's position.
type Compiler {
  input_size: Size,
  output_size: Size = 0,
  shuffles: List<Shuffle> = [],
  moves: List<Move> = [],
  look_ups: List<LookUp> = [],
  patterns: Map<Pattern, u32> = Map(),
  tables: Map<List<u8>, u32> = Map(),
}

// The output is `parts` plans, one after another. Only one of them is in memory at a time.
pub fn compile(input_size: Size, parts: Size, plan: fn(Size) -> List<Route>) -> Program {
  require input_size >= lanes

  var compiler = Compiler { input_size }
  for part in 0..parts { compiler.add(plan(part)) }
  Compiler { output_size, shuffles, moves, look_ups, patterns, tables, .. } = take compiler
  Program {
    input_size,
    output_size,
    shuffles,
    moves,
    look_ups,
    patterns: patterns.keys(),
    tables: tables.map((values, _) => table_of(values)),
  }
}

fn Compiler.add(edit self, plan: [Route]) {
  for at, route in plan {
    :look_up(from, values) = route else continue
    table = @tables.get_or_insert(values, u32(@tables.size))
    @look_ups.push(LookUp { from: u32(from), to: u32(@output_size + at), table })
  }

  var at = 0
  while at < plan.size {
    if plan[at] is :look_up(_, _) {
      at += 1
      continue
    }

    (size, lowest) = first_run(plan[at..])
    to = u32(@output_size + at)
    if plan[at..at + size] is [:move(from)] {
      @moves.push(Move { from: u32(from), to })
    } else {
      window = min(lowest else 0, @input_size - lanes)
      wanted = pattern_of(plan[at..at + size], window)
      pattern = @patterns.get_or_insert(wanted, u32(@patterns.size))
      @shuffles.push(Shuffle { from: u32(window), to, pattern })
    }

    at += size
  }

  @output_size += plan.size
}

fn table_of(values: [u8]) -> [u8; 256] {
  var table = [u8(0); 256]
  table[..].copy_from(values)
  table
}

// Returns how many of the first routes one shuffle can serve, and the lowest channel that they
// read. A run can have wheels inside it, but doesn't end with one.
fn first_run(plan: [Route]) -> (Size, Size?) {
  var size = 0, lowest: Size? = none, highest = 0
  for lane, route in plan.first_items(lanes) {
    match route {
      :look_up(_, _) => continue
      :hold(_) => {}
      :move(from) | :invert(from) => {
        low = min(from, lowest else from)
        if max(from, highest) - low >= lanes { break }
        (lowest, highest) = (low, max(from, highest))
      }
    }

    size = lane + 1
  }

  (size, lowest)
}

fn pattern_of(run: [Route], window: Size) -> Pattern {
  var pattern = Pattern { picks: [0; lanes], keep: [0; lanes], base: [0; lanes] }
  for lane, route in run {
    match route {
      :look_up(_, _) => {}
      :hold(value) => pattern.base[lane] = value
      :move(from) | :invert(from) => {
        pattern.picks[lane] = u8(from - window)
        pattern.keep[lane] = 255
        pattern.base[lane] = if route is :invert(_) { 255 } else { 0 }
      }
    }
  }

  pattern
}

// Translates one frame into the start of `output`. The `lanes` bytes after that frame are spoiled.
pub simd fn Program.run(self, input: [u8], edit output: [u8]) {
  require input.size == @input_size, output.size == @output_size + lanes

  for shuffle in @shuffles {
    source = input[Int(shuffle.from)..Int(shuffle.from) + lanes]
    edit target = output[Int(shuffle.to)..Int(shuffle.to) + lanes]
    pattern = @patterns[shuffle.pattern]
    var window = [u8(0); lanes], row = [u8(0); lanes]
    for k in 0..lanes { window[k] = source[k] }

    // Every pick is below 32. The mask tells the compiler so, and it then uses a shuffle.
    for k in 0..lanes {
      row[k] = (window[pattern.picks[k] & 31] & pattern.keep[k]) ^ pattern.base[k]
    }

    for k in 0..lanes { target[k] = row[k] }
  }

  for move in @moves { output[move.to] = input[move.from] }
  for look_up in @look_ups {
    output[look_up.to] = @tables[look_up.table][input[look_up.from]]
  }
}
