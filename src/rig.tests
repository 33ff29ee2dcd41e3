fn lamp(name: Str, start: Channel, size: Footprint) -> Lamp {
  Lamp { name, start, size, controls: Frozen.of([]) }
}

test "lamps may touch, in any order, but not overlap" {
  var rig = Rig.new(1)
  rig.add(lamp("middle", 10, 4))
  rig.add(lamp("after", 14, 2))
  rig.add(lamp("before", 8, 2))
  rig.add(lamp("last", 511, 1))

  expect rig.add(lamp("same", 10, 4)) fails Overlap { other: "middle", channel: 10 }
  expect rig.add(lamp("inside", 11, 1)) fails Overlap { other: "middle", channel: 11 }
  expect rig.add(lamp("around", 0, 100)) fails Overlap { other: "before", channel: 8 }
  expect rig.add(lamp("one over", 15, 3)) fails Overlap { other: "after", channel: 15 }
  expect rig.lamps.map(each_lamp => each_lamp.name) == ["middle", "after", "before", "last"]
}

test address {
  0   => "1/1"
  511 => "1/512"
  512 => "2/1"
}
