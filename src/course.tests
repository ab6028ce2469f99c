import ./helpers { handed_in, taken }

test "a long history keeps its newest events, and the revision keeps rising" {
  var busy = Course { details: taken("First aid", 6) }
  for hours in 1..=60 {
    busy.log(Event { at: Moment.epoch(), name: "Ann", act: :handed_in(hours) })
  }

  expect busy.revision == 60 and busy.history.size == 50 and busy.history[0].act == :handed_in(11)
}
