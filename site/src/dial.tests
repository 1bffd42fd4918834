test "refusals in a row keep the last tuning that was allowed" {
  var dial = Dial()
  for notes in [19, 20, 21] { dial.turn_to(notes) }
  expect dial.tuning.notes == 19 and dial.asked == 21
  expect dial.refusal()?.starts_with("With 21 notes") == true
  dial.turn_to(22)
  expect dial.tuning.notes == 22 and dial.refusal() is none
}
