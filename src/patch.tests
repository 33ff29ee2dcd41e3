import ./rig_file

const models = "universes 1\nmodel Par 1\ndimmer 1\nmodel Fog 1\nlevel fog 1"

fn patch_of(swaps: Str) -> Patch {
  touring = rig_file.parse("{models}\nlamp Par Par 1/1\nlamp Fog Fog 1/2")
  venue = rig_file.parse("{models}\nlamp A Par 1/1\nlamp B Par 1/2\nlamp Haze Fog 1/3")
  parse(touring, venue, swaps)
}

test "a touring lamp can have several replacements, or none" {
  expect patch_of("A replaces Par\nB replaces Par").replaced == [0, 0, none]
  expect patch_of("Haze replaces Fog\nA replaces Fog").replaced == [1, none, 1]
  expect patch_of("").replaced == [none, none, none]
}

fn refusal(swaps: Str) -> Text {
  _ = patch_of(swaps) catch e { return "{e.line}: {e.message}" }
  "accepted"
}

test refusal {
  "A Par"                          => "1: expected 'VENUE_LAMP replaces TOURING_LAMP'"
  "Par replaces A"                 => "1: the venue has no lamp named Par"
  "A replaces B"                   => "1: the tour has no lamp named B"
  "A replaces Par\nA replaces Fog" => "2: A already replaces Par"
  "Haze replaces Par"              => "1: Haze has no dimmer, so it would stay lit when Par is out"
}
