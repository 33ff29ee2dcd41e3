import random
import ./patch
import ./plain
import ./rig_file

test "a run of frames has just the losses that the plain version finds in them" (seed: u32) {
  var rng = random.new(seed)
  tour = plain.any_tour(edit rng)
  touring = rig_file.parse(tour.touring.text())
  venue = rig_file.parse(tour.venue.text())
  possible = losses.possible(patch.parse(touring, venue, tour.swaps_text()))
  var watcher = Watcher.new(possible, touring.frame_size())
  for frames in [1, 0, 3, 1, 2] {
    var expected = Set<Text>()
    for _ in 0..frames {
      frame = plain.any_frame(edit rng, tour.touring)
      watcher.watch(frame)
      expected.extend(tour.lost(frame))
    }

    expect watcher.take_seen().map(at => possible[at].message).sorted() == expected.keys().sorted()
  }
}
