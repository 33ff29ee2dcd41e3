fn colored(name: Str, low: u8, r: u8, g: u8, b: u8) -> Slot {
  Slot { name, low, high: low + 9, color: Color { red: r, green: g, blue: b } }
}

const open = colored("open", 0, 255, 255, 255)
const red = colored("red", 10, 255, 0, 0)
const blue = colored("blue", 20, 0, 0, 255)
const spin = Slot { name: "spin", low: 200, high: 250 }
const venue: List<Slot> = [open, red, blue, spin]

test choose {
  colored("red", 50, 191, 64, 64), venue         => :same(red)
  colored("red", 50, 190, 0, 0), venue           => :substitute(red)
  colored("red", 50, 255, 65, 0), venue          => :substitute(red)
  colored("red", 50, 255, 0, 65), venue          => :substitute(red)
  colored("red", 50, 0, 0, 255), venue           => :same(blue)
  colored("red", 50, 224, 0, 0), [colored("dull", 0, 224, 0, 0), red] => :same(red)
  colored("spin", 50, 255, 0, 0), venue          => :same(spin)
  Slot { name: "red", low: 1, high: 2 }, venue   => :same(red)
  colored("scarlet", 50, 255, 0, 0), venue       => :same(red)
  colored("congo", 50, 32, 0, 160), venue        => :substitute(blue)
  colored("straw", 50, 255, 240, 180), venue     => :substitute(open)
  colored("magenta", 50, 200, 0, 200), venue     => :substitute(red)  // It's tied with blue.
  Slot { name: "spin", low: 1, high: 2 }, venue  => :same(spin)
  Slot { name: "shake", low: 1, high: 2 }, venue => :missing
  red, [spin]                                    => :missing
  red, []                                        => :missing
}

test "a wheel's values are unchanged on a wheel just like it" {
  for value, sent in value_table(venue, venue, 3) {
    expect sent == if value < 30 or 200 <= value <= 250 { value } else { 3 }
  }
}

test "a speed keeps its place in its slot, and a substitute gets the middle of its own" {
  touring = [colored("congo", 50, 32, 0, 160), Slot { name: "spin", low: 100, high: 110 }]
  values = value_table(touring, venue, 3)
  expect [values[100], values[105], values[110]] == [200, 225, 250]
  expect [values[49], values[50], values[59], values[60]] == [3, 24, 24, 3]
}

test find_nearest {
  Color { red: 200, green: 200, blue: 200 }, venue         => 0
  Color { red: 0, green: 0, blue: 0 }, venue               => 1  // It's tied with blue.
  Color { red: 0, green: 0, blue: 0 }, [spin, blue, red]   => 1
  Color { red: 0, green: 0, blue: 255 }, [red, blue, blue] => 1
  Color { red: 0, green: 0, blue: 0 }, [spin]              => none
}
