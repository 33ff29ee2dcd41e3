// Compiles routes into vector shuffles, each of which fills a run of up to 32 channels.
//
// A run is usually one lamp, wherever that starts. Its shuffle always stores 32 bytes, and what it
// spills past the run is overwritten by the steps that follow.
part proofs/shuffles

import ./mix { Look, Pick, Recipe }
import ./numbering { is_numbered, position_in }
import ./routes { Route, sends }

pub const lanes = 32

// A lane gets `(window[picks[lane]] & keep[lane]) ^ base[lane]`. So `base` has a held channel's
// value, 0 under a byte that's moved, and 255 under one that's inverted.
data Pattern { picks: [u8; lanes], keep: [u8; lanes], base: [u8; lanes] }

// The window is the bytes of the input that start at `from`.
data Shuffle { from: u32, to: u32, pattern: u32 }

// A run of one channel, such as a plain dimmer, is quicker to move by itself.
data Move { from: u32, to: u32 }

// A wheel's 256 values are too many for a shuffle, so it's looked up by itself.
data LookUp { from: u32, to: u32, table: u32 }

// One byte of a color that's mixed from the touring lamp at `start`.
data Mix { start: u32, recipe: u32, to: u32, pick: Pick }

// The `where` is checked once, as a program is made, so that its steps need no guards. `plan` has
// the route of each channel, and the claims say that the steps follow it.
pub type Program {
  pub readonly input_size: Size,
  pub readonly output_size: Size,
  shuffles: List<Shuffle>,
  moves: List<Move>,
  look_ups: List<LookUp>,
  mixes: List<Mix>,
  patterns: List<Pattern>,
  tables: List<[u8; 256]>,
  recipes: List<Recipe>,
  pub readonly plan: ProofOnly<List<Route>>,
}
  where shuffles.all(step => Int(step.from) + lanes <= input_size and step.to < output_size),
    shuffles.all(step => step.pattern < patterns.size),
    moves.all(step => step.from < input_size and step.to < output_size),
    look_ups.all(step => step.from < input_size and step.to < output_size),
    look_ups.all(step => step.table < tables.size),
    mixes.all(step => step.to < output_size and step.recipe < recipes.size)
  claim @plan.size == @output_size
  claim every step in @moves { is_move(@plan, step) }
  claim every step in @look_ups {
    step.table < @tables.size and is_look_up(@plan, step, @tables[step.table])
  }
  claim every step in @mixes { is_mix(@plan, step, @recipes) }
  claim every channel, route in @plan {
    is_served(route, channel, @shuffles, @patterns, @moves, @look_ups, @mixes)
  }

// A program so far. Lamps of one model share their patterns, tables and recipes, so that those stay
// in the cache, and the Maps give each one's position.
pub type Compiler {
  pub readonly input_size: Size,
  output_size: Size = 0,
  shuffles: List<Shuffle> = [],
  moves: List<Move> = [],
  look_ups: List<LookUp> = [],
  mixes: List<Mix> = [],
  patterns: Map<Pattern, u32> = Map(),
  tables: Map<List<u8>, u32> = Map(),
  recipes: Map<Recipe, u32> = Map(),
  pub readonly plan: ProofOnly<List<Route>> = proof_only([]),
}
  claim @input_size >= lanes and @plan.size == @output_size
  claim is_numbered(@patterns) and is_numbered(@tables) and is_numbered(@recipes)
  claim every step in @moves { is_move(@plan, step) }
  claim every step in @look_ups {
    step.table < @tables.size and is_look_up(@plan, step, @tables.keys()[step.table])
  }
  claim every step in @mixes { is_mix(@plan, step, @recipes.keys()) }
  claim every channel, route in @plan {
    is_served(route, channel, @shuffles, @patterns.keys(), @moves, @look_ups, @mixes)
  }

pub fn Compiler.new(input_size: Size) -> Compiler {
  require input_size >= lanes
  claim result.input_size == input_size and result.plan.is_empty()

  Compiler { input_size }
}

pub fn Compiler.finish(take self) -> Program {
  claim result.input_size == old @input_size and result.plan == old @plan

  Compiler {
    input_size,
    output_size,
    shuffles,
    moves,
    look_ups,
    mixes,
    patterns,
    tables,
    recipes,
    plan,
  } = take self

  // allow(slow-guard): It checks the steps once, so that `run` doesn't have to.
  Program {
    input_size,
    output_size,
    shuffles,
    moves,
    look_ups,
    mixes,
    patterns: patterns.keys(),
    tables: tables.map((values, _) => table_of(values)),
    recipes: recipes.keys(),
    plan,
  }
}

// Adds the routes of the output's next channels, so that no whole plan has to be in memory.
pub fn Compiler.add(edit self, plan: [Route]) {
  proved require every route in plan { routes.reads_within(route, @input_size) }
  claim @plan == old @plan + plan and @input_size == old @input_size

  spec whole = @plan + plan
  for at, route in plan {
    invariant every step in @look_ups {
      step.table < @tables.size and is_look_up(whole, step, @tables.keys()[step.table])
    }

    :look_up(from, values) = route else continue
    table = position_in(edit @tables, values)
    @look_ups.push(LookUp { from: u32(from), to: u32(@output_size + at), table })
  }

  for at, route in plan {
    invariant every step in @mixes { is_mix(whole, step, @recipes.keys()) }

    :mix(start, wanted, pick) = route else continue
    recipe = position_in(edit @recipes, wanted)
    @mixes.push(Mix { start: u32(start), recipe, to: u32(@output_size + at), pick })
  }

  var at = 0
  while at < plan.size {
    // A shuffle only spills onto channels that are still to come, or that a later step writes.
    invariant every channel, route in whole {
      if channel < @output_size + at or route is :look_up(_, _) | :mix(_, _, _) {
        is_served(route, channel, @shuffles, @patterns.keys(), @moves, @look_ups, @mixes)
      }
    }

    if plan[at] is :look_up(_, _) | :mix(_, _, _) {
      at += 1
      continue
    }

    (size, lowest) = first_run(plan[at..])
    to = u32(@output_size + at)
    if plan[at..at + size] is [:move(from)] {
      @moves.push(Move { from: u32(from), to })
    } else {
      window = min(lowest else 0, @input_size - lanes)
      pattern = position_in(edit @patterns, pattern_of(plan[at..at + size], window))
      @shuffles.push(Shuffle { from: u32(window), to, pattern })
    }

    at += size
  }

  @output_size += plan.size
  @plan = proof_only(whole)
}

fn table_of(values: [u8]) -> [u8; 256] {
  claim result[..] == values

  var table = [u8(0); 256]
  table[..].copy_from(values)
  table
}

// Returns how many of the first routes one shuffle can serve, and the lowest channel that they
// read. A run can have wheels and mixes inside it, but doesn't end with one.
fn first_run(plan: [Route]) -> (Size, Size?) {
  claim result.0 <= min(plan.size, lanes)
  claim every route in plan[..result.0] {
    if route is :move(from) | :invert(from) { result.1 is some(low) and low <= from < low + lanes }
  }

  var size = 0, lowest: Size? = none, highest = 0
  for lane, route in plan.first_items(lanes) {
    invariant every earlier in plan[..lane] {
      if earlier is :move(from) | :invert(from) { lowest is some(low) and low <= from <= highest }
    }

    match route {
      :look_up(_, _) | :mix(_, _, _) => continue
      :hold(_) => {}
      :move(from) | :invert(from) => {
        low = min(from, lowest else from)
        if max(from, highest) - low >= lanes { break }
        (lowest, highest) = (low, max(from, highest))
      }
    }

    size = lane + 1
  }

  (size, lowest)
}

fn pattern_of(run: [Route], window: Size) -> Pattern {
  proved require every route in run {
    if route is :move(from) | :invert(from) { from < window + lanes }
  }

  proved require run.size <= lanes
  claim every lane, route in run {
    route is :look_up(_, _) | :mix(_, _, _) or is_lane(result, lane, window, route)
  }

  var pattern = Pattern { picks: [0; lanes], keep: [0; lanes], base: [0; lanes] }
  for lane, route in run {
    match route {
      :look_up(_, _) | :mix(_, _, _) => {}
      :hold(value) => pattern.base[lane] = value
      :move(from) | :invert(from) => {
        pattern.picks[lane] = u8(from - window)
        pattern.keep[lane] = 255
        pattern.base[lane] = if route is :invert(_) { 255 } else { 0 }
      }
    }
  }

  pattern
}

// The frame that a program makes from this one.
pub spec fn made(program: Program, input: [u8]) -> [u8] {
  program.plan.map(route => sends(route, input))
}

// Translates one frame into the start of `output`. The `lanes` bytes after that frame are spoiled.
pub simd fn Program.run(self, input: [u8], edit output: [u8]) {
  require input.size == @input_size, output.size == @output_size + lanes
  claim output[..@output_size] == made(self, input)

  for at, shuffle in @shuffles {
    invariant every channel, route in @plan {
      if last_over(@shuffles[..at], channel) is some(step)
          and is_lane(@patterns[step.pattern], channel - step.to, step.from, route) {
        output[channel] == sends(route, input)
      }
    }

    source = input[Int(shuffle.from)..Int(shuffle.from) + lanes]
    @patterns[shuffle.pattern].apply(source, edit output[Int(shuffle.to)..Int(shuffle.to) + lanes])
  }

  for at, move in @moves {
    invariant every channel, route in @plan {
      if is_served(route, channel, @shuffles, @patterns, @moves[..at], [], []) {
        output[channel] == sends(route, input)
      }
    }

    output[move.to] = input[move.from]
  }

  for at, look_up in @look_ups {
    invariant every channel, route in @plan {
      if is_served(route, channel, @shuffles, @patterns, @moves, @look_ups[..at], []) {
        output[channel] == sends(route, input)
      }
    }

    output[look_up.to] = @tables[look_up.table][input[look_up.from]]
  }

  @run_mixes(input, edit output)
}

// A lamp's steps are next to each other, so its color is only worked out once.
fn Program.run_mixes(self, input: [u8], edit output: [u8]) {
  require output.size >= @output_size
  claim every channel, route in @plan {
    is_mixed = any step in @mixes { step.to == channel }
    output[channel] == if is_mixed { sends(route, input) } else { (old output)[channel] }
  }

  var latest: (u32, u32)? = none, look = Look()
  for at, step in @mixes {
    invariant if latest is some((start, recipe)) {
      recipe < @recipes.size and mix.is_look_of(look, @recipes[recipe], input, start)
    }

    invariant every channel, route in @plan {
      is_mixed = any done in @mixes[..at] { done.to == channel }
      output[channel] == if is_mixed { sends(route, input) } else { (old output)[channel] }
    }

    if latest != (step.start, step.recipe) {
      look = @recipes[step.recipe].look(input, step.start)
      latest = (step.start, step.recipe)
    }

    output[step.to] = step.pick.byte(look)
  }
}

inline fn Pattern.apply(self, source: [u8], edit target: [u8]) {
  require source.size == lanes, target.size == lanes
  claim every k in 0..lanes { target[k] == lane_byte(self, k, source) }

  var window = [u8(0); lanes], row = [u8(0); lanes]
  for k in 0..lanes { window[k] = source[k] }

  // Every pick is below 32. The mask tells the compiler so, and it then uses a shuffle.
  for k in 0..lanes { row[k] = (window[@picks[k] & 31] & @keep[k]) ^ @base[k] }
  for k in 0..lanes { target[k] = row[k] }
}
