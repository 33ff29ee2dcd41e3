import ./rig_file
import ./samples { SampleLamp, rig_text }

fn lamp(controls: Str, reversed: Str = "") -> Lamp {
  rig_file.parse(rig_text([SampleLamp("A", 8, controls, reversed)])).lamps[0]
}

const led = "level red 1\nlevel green 2\nlevel blue 3"
const wash = "{led}\ndimmer 4"
const flags = "level cyan 1\nlevel magenta 2\nlevel yellow 3\ndimmer 4"
const gels = "wheel color 5\nslot open 0-9 #ffffff\nslot amber 10-19 #ff8000\nslot spin 20-29"
const spot = "dimmer 4\n{gels}"
const warm = "level red 1 rest 255\nlevel green 2+4 rest 51200\nlevel blue 3 rest 120"

fn Look.of(self, parts: [Part]) -> List<u16> { parts.map(part => @value(part)) }

fn Look.color(self) -> List<u16> { @of([:red, :green, :blue]) }

// The color that a replacement's mixer shows.
fn shown(original: Str, replacement: Str, frame: [u8]) -> List<u16> {
  Recipe(lamp(original), lamp(replacement)).look(frame, 0).color()
}

test shown {
  wash, flags, [255, 1, 0, 9]                   => [65_535, 257, 0]
  flags, wash, [255, 1, 0, 9]                   => [0, 65_278, 65_535]
  "{wash}\nlevel cyan 5", wash, [1, 0, 0, 9, 9] => [257, 0, 0]
  spot, wash, [0, 0, 0, 9, 15]                  => [65_535, 32_896, 0]
  spot, wash, [0, 0, 0, 9, 25]                  => [65_535, 65_535, 65_535]
  spot, wash, [0, 0, 0, 9, 30]                  => [65_535, 65_535, 65_535]
  spot, "{wash}\n{gels}", [0, 0, 0, 9, 15]      => [65_535, 65_535, 65_535]
  "{flags}\n{gels}", wash, [55, 127, 0, 9, 15]  => [51_400, 16_512, 0]
  spot, led, [0, 0, 0, 100, 15]                 => [25_700, 12_900, 0]
  spot, led, [0, 0, 0, 0, 0]                    => [0, 0, 0]
  spot, warm, [0, 0, 0, 255, 0]                 => [65_535, 65_535, 65_535]
  "dimmer 1", warm, [255]                       => [65_535, 51_200, 30_840]
  "dimmer 1+2", led, [1, 2]                     => [258, 258, 258]
  led, warm, [100, 50, 0]                       => [25_700, 12_850, 0]
}

test "a reversed level is taken from full, and a reversed CMY level twice" {
  expect Recipe(lamp(wash, "red"), lamp(wash)).look([1, 1, 0, 9], 0).color() == [65_278, 257, 0]
  expect Recipe(lamp(flags, "cyan"), lamp(wash)).look([1, 1, 0, 9], 0).color()
    == [257, 65_278, 65_535]
  expect Recipe(lamp("dimmer 1"), lamp(wash, "blue")).look([9], 0).color() == [0, 0, 65_535]
}

test "a dimmer takes over an LED par's brightness" {
  recipe = Recipe(lamp(led), lamp(wash))
  parts: List<Part> = [:red, :green, :blue, :dimmer]
  expect recipe.look([100, 50, 0], 0).of(parts) == [65_535, 32_767, 0, 25_700]
  expect recipe.look([9, 1, 1, 1], 1).of(parts) == [65_535, 65_535, 65_535, 257]
  expect recipe.look([0, 0, 0], 0).of(parts) == [0, 0, 0, 0]
}

const rgbwa = "{led}\nlevel white 5\nlevel amber 6+7 rest 300"

// The light of a par's white and amber.
fn white_and_amber(original: Str, frame: [u8]) -> List<u16> {
  Recipe(lamp(original), lamp(rgbwa)).look(frame, 0).of([:white, :amber])
}

test white_and_amber {
  "dimmer 1\nlevel white 2", [255, 200]    => [51_400, 300]
  "dimmer 1\nlevel white 2", [128, 200]    => [25_800, 300]
  "dimmer 1\nlevel white 2", [0, 200]      => [0, 0]
  "dimmer 1\nlevel amber 2+3", [255, 1, 2] => [0, 258]
  "dimmer 1+2\nlevel white 3", [0, 1, 255] => [1, 300]
  "dimmer 1\nwheel white 2", [255, 200]    => [0, 300]
  wash, [255, 255, 255, 255]               => [0, 300]
  led, [0, 0, 0]                           => [0, 0]
  "{led}+4", [0, 0, 0, 1]                  => [0, 300]
  "{led}\nwheel color 4\nslot blue 0 #0000ff", [9, 0, 0, 0] => [0, 300]
}

// What a spot's wheel is sent.
fn wheel_sent(original: Str, frame: [u8]) -> u16 {
  Recipe(lamp(original), lamp(spot)).look(frame, 0).value(:wheel) / 256
}

test wheel_sent {
  wash, [255, 255, 255, 9]            => 4
  wash, [255, 100, 0, 9]              => 14
  led, [9, 9, 9]                      => 4
  "{flags}\n{gels}", [0, 0, 0, 9, 12] => 12
  "{flags}\n{gels}", [0, 0, 0, 9, 27] => 27
  "{flags}\n{gels}", [1, 0, 0, 9, 12] => 14
  "{flags}\n{gels}", [1, 0, 0, 9, 27] => 4
  "{led}\n{gels}", [9, 9, 9, 0, 12]   => 12
}
