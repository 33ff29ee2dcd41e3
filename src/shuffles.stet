// Compiles routes into vector shuffles, which fill 16 channels at a time.
//
// A frame starts as a copy of `base`, and each moved byte is XORed into it. So `base` has a held
// channel's value, 0 under a byte that's moved, and 255 under one that's inverted.
import ./routes { Route }

pub const lanes = 16

// For each lane that `keep` has as 255, XORs input[from + picks[lane]] into output[to + lane].
data Shuffle { from: u32, to: u32, picks: [u8; lanes], keep: [u8; lanes] }

// A wheel's 256 values are too many for a shuffle, so it's looked up by itself.
data LookUp { from: u32, to: u32, table: u32 }

pub type Program {
  pub readonly input_size: Size,
  base: List<u8>,
  shuffles: List<Shuffle> = [],
  look_ups: List<LookUp> = [],
  tables: List<[u8; 256]> = [],
}

pub fn Program.output_size(self) -> Size { @base.size }

// A byte of the input that one lane of a block needs.
data Pick { from: Size, lane: Size }

pub fn compile(plan: [Route], input_size: Size) -> Program {
  require plan.size % lanes == 0, input_size >= lanes

  var program = Program { input_size, base: List.filled(plan.size, u8(0)) }
  var tables = Map<List<u8>, u32>(), picks = List<Pick>()
  for block in 0..plan.size by lanes {
    picks.clear()
    for lane, route in plan[block..block + lanes] {
      to = block + lane
      match route {
        :hold(value) => program.base[to] = value
        :move(from) => picks.push(Pick { from, lane })
        :invert(from) => {
          program.base[to] = 255
          picks.push(Pick { from, lane })
        }
        :look_up(from, values) => {
          // Lamps of one model share a table, so that it stays in the cache.
          table = tables.get_or_insert_by(values, () => program.add_table(values))
          program.look_ups.push(LookUp { from: u32(from), to: u32(to), table })
        }
      }
    }

    picks.sort_by(pick => pick.from)

    // allow(slow-guard): A block has at most 16 picks.
    program.add_shuffles(block, picks)
  }

  program
}

fn Program.add_table(edit self, values: [u8]) -> u32 {
  var table = [u8(0); 256]
  table[..].copy_from(values)
  @tables.push(table)
  u32(@tables.size - 1)
}

// Covers the sorted picks with the fewest windows of 16 input bytes. Each starts at the first byte
// that's still needed, or as near to that as the input's end allows.
fn Program.add_shuffles(edit self, block: Size, picks: [Pick]) {
  require every pick in picks { pick.from < @input_size }

  var next = 0
  while next < picks.size {
    window = min(picks[next].from, @input_size - lanes)
    var shuffle = Shuffle { from: u32(window), to: u32(block), picks: [0; lanes], keep: [0; lanes] }
    while picks.get(next) is some(pick) and pick.from < window + lanes {
      shuffle.picks[pick.lane] = u8(pick.from - window)
      shuffle.keep[pick.lane] = 255
      next += 1
    }

    @shuffles.push(shuffle)
  }
}

// Translates one frame. Whatever `output` held is replaced.
pub simd fn Program.run(self, input: [u8], edit output: [u8]) {
  require input.size == @input_size, output.size == @output_size()

  output.copy_from(@base)
  for shuffle in @shuffles {
    source = input[Int(shuffle.from)..Int(shuffle.from) + lanes]
    edit target = output[Int(shuffle.to)..Int(shuffle.to) + lanes]
    var window = [u8(0); lanes], row = [u8(0); lanes]
    for k in 0..lanes { window[k] = source[k] }
    for k in 0..lanes { row[k] = target[k] }

    // Every pick is below 16. The mask tells the compiler so, and it then uses one instruction.
    for k in 0..lanes { row[k] ^= window[shuffle.picks[k] & 15] & shuffle.keep[k] }
    for k in 0..lanes { target[k] = row[k] }
  }

  for look_up in @look_ups {
    output[look_up.to] = @tables[look_up.table][input[look_up.from]]
  }
}
