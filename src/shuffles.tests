import random

fn any_bytes(edit rng: random.Rng, size: Size) -> List<u8> {
  var bytes = List<u8>()
  for _ in 0..size { bytes.push(u8(rng.below(256))) }
  bytes
}

fn compile(input_size: Size, parts: [List<Route>]) -> Program {
  proved require every part in parts {
    every route in part { routes.reads_within(route, input_size) }
  }

  var compiler = Compiler.new(input_size)
  for part in parts { compiler.add(part) }
  compiler.finish()
}

test "a program sends what its routes do, whatever they are" (seed: u32) {
  var rng = random.new(seed), plan = List<Route>(), near = 0
  input_size = lanes + rng.below([1, 20, 600][rng.below(3)])
  tables = [any_bytes(edit rng, 256), any_bytes(edit rng, 256), any_bytes(edit rng, 256)]
  (parts, part_size) = (rng.below(4), 1 + rng.below(70))
  jumps = [1, 4, 50][rng.below(3)]
  for _ in 0..parts * part_size {
    // Between jumps, the routes read about as widely as one shuffle can.
    if rng.below(jumps) == 0 {
      near = [0, input_size - 1, rng.below(input_size)][rng.below(3)]
    }

    from = (near + rng.below(2) * (rng.below(lanes + 3) - 17)).clamp(0, input_size - 1)
    plan.push(match rng.below(6) {
      0 => :hold(u8(rng.below(256)))
      1 => :look_up(from, tables[rng.below(3)])
      2 => :invert(from)
      else => :move(from)
    })
  }

  program = compile(input_size, plan.chunks(part_size).map(part => copy part))
  var output = any_bytes(edit rng, plan.size + lanes)
  for _ in 0..3 {
    input = any_bytes(edit rng, input_size)
    program.run(input, edit output)
    expect output[..plan.size] == plan.map(route => route.value(input))
  }
}

// The counts of a universe's shuffles, patterns and single moves.
fn counts(route: fn(Int) -> Route) -> (Int, Int, Int) {
  program = compile(1024, [List.filled_by(512, i => route(i))])
  (program.shuffles.size, program.patterns.size, program.moves.size)
}

test "a run takes one shuffle, and runs that are alike share a pattern" {
  expect counts(_ => :hold(9)) == (16, 1, 0)
  expect counts(i => :move(i)) == (16, 1, 0)
  expect counts(i => :invert(511 - i)) == (16, 1, 0)
  expect counts(i => :move(i / 2)) == (16, 1, 0)
  expect counts(i => :move(i * 2 % 512)) == (32, 1, 0)
  expect counts(i => :move(i * 100 % 512)) == (0, 0, 512)
}
