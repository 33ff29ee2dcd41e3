// Works out where each of the venue's channels gets its value.
import ./by_hand { byte_at }
import ./mix { Pick, Recipe }
import ./patch { Patch }
import ./rig { Channel, Control, universe_size }
import ./wheel

// Only a mix reads more than one byte of the touring frame. Widening sends the coarse byte to both
// of the venue's, which multiplies it by 257, and inverting both bytes takes a value from 65,535.
pub type Route =
  | hold(value: u8)
  | move(from: Channel)
  | invert(from: Channel)
  | look_up(from: Channel, values: List<u8>)
  | mix(start: Channel, recipe: Recipe, pick: Pick)

// What a route sends for a touring frame.
pub spec fn sends(route: Route, frame: [u8]) -> u8 {
  match route {
    :hold(value) => value
    :move(from) => byte_at(frame, from)
    :invert(from) => 255 - byte_at(frame, from)
    :look_up(from, values) => byte_at(values, byte_at(frame, from))
    :mix(start, recipe, pick) => mix.picked(recipe, pick, frame, start)
  }
}

// What `sends` says, as code that can run. Only tests call it, to compare the routes with the plain
// version and with the shuffles. It's here because a claim in a .tests file wouldn't be proved.
pub fn Route.value(self, frame: [u8]) -> u8 {
  claim result == sends(self, frame)

  match self {
    :hold(value) => value
    :move(from) => frame[from]
    :invert(from) => 255 - frame[from]
    :look_up(from, values) => values[frame[from]]
    :mix(start, recipe, pick) => pick.byte(recipe.look(frame, start))
  }
}

pub spec fn reads_within(route: Route, frame_size: Int) -> Bool {
  match route {
    :hold(_) | :mix(_, _, _) => true
    :move(from) | :invert(from) | :look_up(from, _) => from < frame_size
  }
}

// Returns a route for each channel of one of the venue's universes, which are counted from 0.
pub fn plan(swaps: Patch, universe: Size) -> List<Route> {
  require universe < swaps.venue.universes()
  claim result.size == universe_size
  claim every route in result { reads_within(route, swaps.touring.frame_size()) }
  claim every at, route in result { is_right(swaps, universe * universe_size + at, route) }
  claim every at, route in result { keeps_rests(swaps, universe * universe_size + at, route) }

  List.filled_by(universe_size, at => route_to(swaps, universe * universe_size + at))
}

fn route_to(swaps: Patch, channel: Channel) -> Route {
  require channel < swaps.venue.frame_size()
  claim reads_within(result, swaps.touring.frame_size())
  claim is_right(swaps, channel, result)
  claim keeps_rests(swaps, channel, result)

  owner = swaps.venue.owner(channel) else return :hold(0)
  lamp = swaps.venue.lamps[owner]
  offset = channel - lamp.start
  target = lamp.controls.first_where(control => control.uses(offset)) else return :hold(0)
  byte = if target.fine is some(fine) and fine.offset == offset { fine } else { target.coarse }
  original = swaps.touring.lamps[swaps.replaced[owner] else return :hold(byte.rest)]
  is_mixed = swaps.mixes(original)
  if is_mixed and mix.pick(original, lamp, target, is_fine: byte != target.coarse) is some(pick) {
    recipe = Recipe(original, lamp)
    prove every frame: List<u8> {
      mix.picked(recipe, pick, frame, original.start)
        == by_hand.byte_of(by_hand.mixed_value(original, lamp, target, frame), target, offset)
    } by {
      mix.picked_by_hand(recipe, pick, original, lamp, target, frame)
    }

    return :mix(original.start, recipe, pick)
  }

  source = original.counterpart(target) else return :hold(byte.rest)
  if is_mixed and original.mixer_has(source) { return :hold(byte.rest) }
  driver = if byte != target.coarse and source.fine is some(fine) { fine } else { source.coarse }
  from = original.start + driver.offset

  match (source.kind, target.kind) {
    (:wheel(touring), :wheel(venue)) => :look_up(from, wheel.value_table(touring, venue, byte.rest))
    (:level(was_reversed), :level(is_reversed)) if was_reversed != is_reversed => :invert(from)
    else => :move(from)
  }
}

// Whatever the frame, the route sends what a translation by hand would.
pub spec fn is_right(swaps: Patch, channel: Int, route: Route) -> Bool {
  every frame: List<u8> { by_hand.is_right(swaps, frame, channel, sends(route, frame)) }
}

// A control that neither a touring control nor --mix drives holds its resting value, and a channel
// that belongs to no control holds 0.
//
// `is_right` trusts `by_hand.wanted` to say which controls rest, and none of by_hand's lemmas
// checks that in general. This says it again without calling `wanted`, so a slip that's made both
// there and in `route_to` is still caught. `by_hand.dimmers_keep_their_ends` does the same for
// dimmers.
spec fn keeps_rests(swaps: Patch, channel: Channel, route: Route) -> Bool {
  is_used = any lamp in swaps.venue.lamps {
    any control in lamp.controls { control.uses(channel - lamp.start) }
  }

  (is_used or route is :hold(0)) and every at, lamp in swaps.venue.lamps {
    every control in lamp.controls {
      if not is_driven(swaps, at, control) {
        (lamp.start + control.coarse.offset != channel or route == :hold(control.coarse.rest))
          and (if control.fine is some(fine) and lamp.start + fine.offset == channel {
            route == :hold(fine.rest)
          } else {
            true
          })
      }
    }
  }
}

spec fn is_driven(swaps: Patch, lamp: Int, control: Control) -> Bool {
  replaced = (swaps.replaced.get(lamp) else none) else return false
  original = swaps.touring.lamps[replaced]
  is_mixed = by_hand.is_mixed(swaps, original)
  if is_mixed and by_hand.is_set_by_mix(original, swaps.venue.lamps[lamp], control) { return true }
  if is_mixed and by_hand.is_in_mixer(original, control) { return false }
  any other in original.controls {
    match (control.kind, other.kind) {
      (:dimmer, :dimmer) => true
      (:level(_), :level(_)) | (:wheel(_), :wheel(_)) => control.name == other.name
      else => false
    }
  }
}
