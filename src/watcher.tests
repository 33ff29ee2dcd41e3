import random
import ./plain
import ./samples { patch_of, patch_of_tour }

fn Checklist.message(self, loss: Size) -> Text {
  var text = ""
  @describe(loss, edit text)
  text
}

test "a run of frames has just the losses that the plain version finds in them" (seed: u32) {
  var rng = random.new(seed)
  tour = plain.any_tour(edit rng, is_mixing: each(false, true))
  list = Checklist.new(patch_of_tour(tour))
  var watcher = Watcher.new(list), frame = plain.any_frame(edit rng, tour.touring)
  for frames in [1, 0, 3, 1, 2, 12] {
    var expected = Set<Text>()
    for _ in 0..frames {
      frame = plain.next_frame(edit rng, tour.touring, frame)
      watcher.watch(list, frame)
      expected.extend(tour.lost(frame))
    }

    expect watcher.take_seen().map(loss => list.message(loss)).sorted() == expected.keys().sorted()
  }
}

const spot = """
  universes 1
  model Spot 3
    dimmer 1+2
    level iris 3 rest 100
  model Par 1
    dimmer 1
  lamp Spot Spot 1/63
  lamp Par Par 1/1
  """

// Whether the iris is lost in these frames of a lamp that lies across two blocks.
fn loses_iris(frames: [[u8; 3]]) -> Bool {
  list = Checklist.new(patch_of(spot, spot, "Par replaces Spot\nSpot replaces Par"))
  var watcher = Watcher.new(list), frame = List.filled(512, u8(0))
  for values in frames {
    frame[62..65].copy_from(values)
    watcher.watch(list, frame)
  }

  not watcher.take_seen().is_empty()
}

test loses_iris {
  [[9, 0, 100], [9, 0, 101]]                        => true
  [[9, 0, 100], [9, 0, 99]]                         => true
  [[0, 0, 50], [0, 1, 50]]                          => true
  [[0, 0, 50], [1, 0, 50]]                          => true
  [[9, 0, 100], [0, 0, 50], [9, 0, 100]]            => false
  [[0, 0, 50], [9, 0, 100], [0, 0, 50], [9, 0, 50]] => true
}
