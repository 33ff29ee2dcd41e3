// What it means for a program's steps to follow its plan.
part of shuffles

spec fn is_move(plan: [Route], step: Move) -> Bool {
  plan.get(step.to) is some(:move(from)) and from == step.from
}

spec fn is_look_up(plan: [Route], step: LookUp, table: [u8]) -> Bool {
  plan.get(step.to) is some(:look_up(from, values)) and from == step.from and values == table
}

spec fn is_mix(plan: [Route], step: Mix, recipes: [Recipe]) -> Bool {
  plan.get(step.to) is some(:mix(start, recipe, pick))
    and start == step.start
    and step.recipe < recipes.size
    and recipe == recipes[step.recipe]
    and pick == step.pick
}

// The last step that writes the channel does what its route says. Moves, look-ups and mixes come
// after all the shuffles.
spec fn is_served(
  route: Route,
  channel: Int,
  shuffles: [Shuffle],
  patterns: [Pattern],
  moves: [Move],
  look_ups: [LookUp],
  mixes: [Mix],
) -> Bool {
  (any step in moves { step.to == channel })
    or (any step in look_ups { step.to == channel })
    or (any step in mixes { step.to == channel })
    or (last_over(shuffles, channel) is some(step)
      and step.pattern < patterns.size
      and is_lane(patterns[step.pattern], channel - step.to, step.from, route))
}

// The last shuffle that stores to a channel, whether that's in its run or in its spill.
spec fn last_over(shuffles: [Shuffle], channel: Int) -> Shuffle? {
  claim if result is some(step) { step.to <= channel < step.to + lanes and shuffles.has(step) }

  last = try shuffles.last()
  if last.to <= channel < last.to + lanes {
    last
  } else {
    last_over(shuffles[..shuffles.size - 1], channel)
  }
}

// Whether a lane sends what the route does, if its window starts at this channel.
spec fn is_lane(pattern: Pattern, lane: Int, window: Int, route: Route) -> Bool {
  0 <= lane < lanes and match route {
    :hold(value) => pattern.keep[lane] == 0 and pattern.base[lane] == value
    :move(from) | :invert(from) => pattern.picks[lane] < lanes
      and window + pattern.picks[lane] == from
      and pattern.keep[lane] == 255
      and pattern.base[lane] == if route is :invert(_) { 255 } else { 0 }
    :look_up(_, _) | :mix(_, _, _) => false
  }
}

spec fn lane_byte(pattern: Pattern, lane: Int, window: [u8]) -> u8 {
  require 0 <= lane < lanes, window.size == lanes

  (window[pattern.picks[lane] & 31] & pattern.keep[lane]) ^ pattern.base[lane]
}

proof fn lane_sends(pattern: Pattern, lane: Int, window: Int, route: Route, input: [u8]) {
  require is_lane(pattern, lane, window, route), 0 <= window <= input.size - lanes

  about is_lane(pattern, lane, window, route), sends(route, input)
  claim lane_byte(pattern, lane, input[window..window + lanes]) == sends(route, input)
}
