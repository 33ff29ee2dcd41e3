// Works out where each of the venue's channels gets its value.
import ./patch { Patch }
import ./rig { Channel, Control, Lamp }
import ./wheel

// A route reads at most one byte of the touring frame. Widening sends the coarse byte to both of
// the venue's, which multiplies it by 257, and inverting both bytes takes a value from 65,535.
pub type Route =
  | hold(value: u8)
  | move(from: Channel)
  | invert(from: Channel)
  | look_up(from: Channel, values: List<u8>)

// What a route sends for a touring frame.
pub fn Route.value(self, frame: [u8]) -> u8 {
  match self {
    :hold(value) => value
    :move(from) => frame[from]
    :invert(from) => 255 - frame[from]
    :look_up(from, values) => values[frame[from]]
  }
}

// Returns a route for each channel of the venue's frame.
pub fn plan(swaps: Patch) -> List<Route> {
  List.filled_by(swaps.venue.frame_size(), channel => route_to(swaps, channel))
}

fn route_to(swaps: Patch, channel: Channel) -> Route {
  require channel < swaps.venue.frame_size()

  owner = swaps.venue.owners[channel] else return :hold(0)
  controls = swaps.venue.lamps[owner].controls
  target = controls.first_where(control => control.uses(channel)) else return :hold(0)
  byte = if target.fine is some(fine) and fine.channel == channel { fine } else { target.coarse }
  original = swaps.replaced[owner] else return :hold(byte.rest)
  source = swaps.touring.lamps[original].counterpart(target) else return :hold(byte.rest)
  from = if byte != target.coarse and source.fine is some(fine) { fine } else { source.coarse }

  match (source.kind, target.kind) {
    (:wheel(touring), :wheel(venue)) =>
      :look_up(from.channel, wheel.value_table(touring, venue, byte.rest))
    (:level(was_reversed), :level(is_reversed)) if was_reversed != is_reversed =>
      :invert(from.channel)
    else => :move(from.channel)
  }
}
