// Moves a wheel's values onto another wheel, which may have other slots.
import ./rig { Color, Slot }

// What the venue's wheel shows for a touring slot. With `missing`, it goes to rest.
pub type Choice = same(Slot) | substitute(Slot) | missing

// Many manuals just number their slots, so a name doesn't count if the colors differ by more than
// this in red, green or blue.
const max_color_difference = 64

// A slot whose name counts is the same slot, and failing that, so is one with the same color.
pub fn choose(wanted: Slot, slots: [Slot]) -> Choice {
  claim match result {
    :same(slot) => slots.has(slot) and is_alike(slot, wanted)
    :substitute(slot) => slots.has(slot) and is_nearest(slot, wanted.color, slots)
    :missing => wanted.color is none or every slot in slots { slot.color is none }
  }

  claim (result is :same(_)) == any slot in slots { is_alike(slot, wanted) }
  claim match result {
    :same(slot) => same_slot(wanted, slots) == slot
    :substitute(slot) => same_slot(wanted, slots) is none and nearest_slot(wanted, slots) == slot
    :missing => same_slot(wanted, slots) is none and nearest_slot(wanted, slots) is none
  }

  if slots.first_where(slot => name_counts(slot, wanted)) is some(named) { return :same(named) }

  color = wanted.color else return :missing
  slot = slots[find_nearest(color, slots) else return :missing]
  if slot.color == color { :same(slot) } else { :substitute(slot) }
}

// Returns the position of the slot that's nearest in RGB, or none if no slot has a color.
pub fn find_nearest(color: Color, slots: [Slot]) -> Size? {
  claim result == nearest_position(color, slots)
  claim (result is none) == every slot in slots { slot.color is none }

  var nearest: Size? = none, least = Int.max_value()
  for at, slot in slots {
    invariant match nearest {
      some(best) => best < at and slots[best].color is some(shown) and least == gap(color, shown)
      none => least == Int.max_value()
    }

    invariant every i in 0..at {
      if slots[i].color is some(other) {
        nearest is some(best)
          and least <= gap(color, other)
          and (i >= best or least < gap(color, other))
      }
    }

    apart = distance(color, slot.color else continue)
    if apart < least { (nearest, least) = (at, apart) }
  }

  nearest
}

fn name_counts(slot: Slot, wanted: Slot) -> Bool {
  if slot.name != wanted.name { return false }
  (some(a), some(b)) = (slot.color, wanted.color) else return true
  are_close(a, b)
}

pub fn are_close(a: Color, b: Color) -> Bool {
  is_close(a.red, b.red) and is_close(a.green, b.green) and is_close(a.blue, b.blue)
}

fn is_close(a: u8, b: u8) -> Bool { (Int(a) - b).abs() <= max_color_difference }

pub spec fn same_slot(wanted: Slot, slots: [Slot]) -> Slot? {
  slots.first_where(slot => is_namesake(slot, wanted))
    else slots.first_where(slot => wanted.color is not none and slot.color == wanted.color)
}

// If there's a tie, it's the first.
pub spec fn nearest_slot(wanted: Slot, slots: [Slot]) -> Slot? {
  slots.first_where(slot => is_nearest(slot, wanted.color, slots))
}

pub spec fn nearest_position(color: Color, slots: [Slot]) -> Int? {
  slots.find_where(slot => is_nearest(slot, color, slots))
}

// If any slot has a color, then one of them is the nearest.
pub proof fn one_is_nearest(color: Color, slots: [Slot]) {
  claim (nearest_position(color, slots) is none) == every slot in slots { slot.color is none }

  // It's either the nearest of the earlier slots, or the last.
  if slots.size > 0 { one_is_nearest(color, slots[..slots.size - 1]) }
}

// What the venue's wheel is sent when the touring wheel has this value.
pub spec fn sent(touring: [Slot], venue: [Slot], venue_rest: Int, value: Int) -> Int {
  slot = touring.last_where(each => each.low <= value <= each.high) else return venue_rest
  sent_in_slot(slot, venue, value) else venue_rest
}

spec fn sent_in_slot(slot: Slot, venue: [Slot], value: Int) -> Int? {
  if same_slot(slot, venue) is some(same) and slot.low < slot.high {
    return same.low + (value - slot.low) * (same.high - same.low) / (slot.high - slot.low)
  }

  shown = try (same_slot(slot, venue) else nearest_slot(slot, venue))
  (shown.low + shown.high) / 2
}

pub spec fn is_alike(a: Slot, b: Slot) -> Bool {
  is_namesake(a, b) or (a.color is not none and a.color == b.color)
}

// The slots share a name, and any colors that they both give are close.
spec fn is_namesake(a: Slot, b: Slot) -> Bool {
  a.name == b.name
    and if (a.color, b.color) is (some(x), some(y)) {
      -64 <= x.red - y.red <= 64 and -64 <= x.green - y.green <= 64 and -64 <= x.blue - y.blue <= 64
    } else {
      true
    }
}

spec fn is_nearest(chosen: Slot, wanted: Color?, slots: [Slot]) -> Bool {
  color = wanted else return false
  chosen_color = chosen.color else return false
  every slot in slots {
    if slot.color is some(other) { gap(color, chosen_color) <= gap(color, other) }
  }
}

// The square of the straight line between two colors.
spec fn gap(a: Color, b: Color) -> Int {
  claim result >= 0 and (result == 0) == (a == b)

  square(a.red - b.red) + square(a.green - b.green) + square(a.blue - b.blue)
}

spec fn square(n: Int) -> Int { n * n }

fn distance(a: Color, b: Color) -> Int {
  claim result == gap(a, b) and 0 <= result <= 3 * 255 * 255
  claim (result == 0) == (a == b)

  red = Int(a.red) - b.red
  green = Int(a.green) - b.green
  blue = Int(a.blue) - b.blue
  red * red + green * green + blue * blue
}

// The value to send to the venue's wheel for each of the touring wheel's 256.
pub fn value_table(touring: [Slot], venue: [Slot], venue_rest: u8) -> List<u8> {
  claim result.size == 256
  claim every value in 0..256 { result[value] == sent(touring, venue, venue_rest, value) }

  var values = List.filled(256, venue_rest)
  for at, slot in touring {
    invariant every value in 0..256 {
      values[value] == sent(touring[..at], venue, venue_rest, value)
    }

    choice = choose(slot, venue)
    for value in Int(slot.low)..Int(slot.high) + 1 {
      match choice {
        :same(same) => values[value] = rescale(u8(value), slot, same)
        :substitute(substitute) => values[value] = middle(substitute)
        :missing => values[value] = venue_rest
      }
    }
  }

  values
}

// Keeps a value's place within its slot, since that may be a speed.
fn rescale(value: u8, from: Slot, to: Slot) -> u8 {
  require from.has(value)
  claim to.low <= result <= to.high

  if from.low == from.high { return middle(to) }
  to.low + u8(Int(value - from.low) * (to.high - to.low) / (from.high - from.low))
}

pub fn middle(slot: Slot) -> u8 {
  claim slot.low <= result <= slot.high

  slot.low + (slot.high - slot.low) / 2
}
