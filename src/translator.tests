import random
import ./cues { Report }
import ./plain
import ./samples { patch_of_tour }

test "translators that share out a show's batches match the plain version" (seed: u32) {
  var rng = random.new(seed), sheet = List<Cue>(), show = List<List<u8>>()
  tour = plain.any_tour(edit rng, is_mixing: each(false, true))
  var frame = plain.any_frame(edit rng, tour.touring)
  for _ in 0..rng.below(8) {
    frame = plain.next_frame(edit rng, tour.touring, frame)
    for _ in 0..1 + rng.below(2) * rng.below(9) {
      if rng.below(5) == 0 { sheet.push(Cue { start: show.size, name: "Q{sheet.size}" }) }
      show.push(frame)
    }
  }

  job = Job.new(patch_of_tour(tour), sheet)
  batch_frames = 1 + rng.below(4)
  var translators = List.filled(1 + rng.below(3), Translator.new(job, batch_frames))
  var report = Report.new(sheet)
  for first in 0..show.size by batch_frames {
    edit translator = translators[rng.below(translators.size)]
    batch = show[first..].first_items(batch_frames)
    for at, recorded in batch {
      if translator.add(job, first + at, recorded) is some(found) { report.add(found) }
    }

    expect translator.batch(job) == batch.flat_map(recorded => tour.translate(recorded))
  }

  for edit translator in translators {
    if translator.end_cue() is some(found) { report.add(found) }
  }

  var printed = "", heading = "", listed = List<Text>(), expected = Set<Text>()
  report.print(sheet, job.list, show.size, piece => printed.add(piece))
  for line in printed.lines() {
    if line.starts_with(" ") { listed.push("{heading}{line}") } else { heading = line.cut(',').0 }
  }

  for number, recorded in show {
    name = sheet.last_where(cue => cue.start <= number)?.name else "(no cue)"
    expected.extend(tour.lost(recorded).map(message => "{name}  {message}"))
  }

  expect listed.sorted() == expected.keys().sorted()
}
