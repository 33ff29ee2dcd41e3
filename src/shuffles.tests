import random

fn any_bytes(edit rng: random.Rng, size: Size) -> List<u8> {
  var bytes = List<u8>()
  for _ in 0..size { bytes.push(u8(rng.below(256))) }
  bytes
}

test "a program sends what its routes do, whatever they are" (seed: u32) {
  var rng = random.new(seed), plan = List<Route>()
  input_size = 16 + rng.below([1, 20, 600][rng.below(3)])
  tables = [any_bytes(edit rng, 256), any_bytes(edit rng, 256), any_bytes(edit rng, 256)]
  for _ in 0..lanes * rng.below(6) {
    from = [0, input_size - 1, rng.below(input_size), rng.below(input_size)][rng.below(4)]
    plan.push(match rng.below(6) {
      0 => :hold(u8(rng.below(256)))
      1 => :look_up(from, tables[rng.below(3)])
      2 => :invert(from)
      else => :move(from)
    })
  }

  program = compile(plan, input_size)
  var output = any_bytes(edit rng, plan.size)
  for _ in 0..3 {
    input = any_bytes(edit rng, input_size)
    program.run(input, edit output)
    expect output == plan.map(route => route.value(input))
  }
}

fn shuffle_count(route: fn(Int) -> Route) -> Int {
  compile(List.filled_by(512, i => route(i)), 512).shuffles.size
}

test "a block takes one shuffle for each window that it reads" {
  expect shuffle_count(_ => :hold(9)) == 0
  expect shuffle_count(i => :move(i)) == 32
  expect shuffle_count(i => :invert(511 - i)) == 32
  expect shuffle_count(i => :move(i / 2)) == 32
  expect shuffle_count(i => :move(i * 2 % 512)) == 64
}
