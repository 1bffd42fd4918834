// The values that are chosen, as a finger lands at 62 and these things follow.
fn chosen(reports: [Report]) -> List<Int> {
  var stroke = Stroke(), values = List<Int>()
  expect stroke.follow(:lands(100.0, 100.0, 62)) is none
  for report in reports {
    if stroke.follow(report) is some(value) { values.push(value) }
  }

  values
}

test "a tap chooses as it lifts, even the value that the slider has" {
  expect chosen([:offers(10), :moves(115.0, 100.0), :offers(11)]) == []
  expect chosen([:offers(10), :moves(115.0, 100.0), :offers(11), :lifts]) == [11]
  expect chosen([:lifts]) == [62]
}

test "after 16 pixels it's a drag if that was more across than up or down, and otherwise a scroll" {
  expect chosen([:offers(10), :moves(84.0, 115.0), :offers(5), :lifts]) == [10, 5]
  expect chosen([:offers(10), :moves(84.0, 116.0), :offers(5), :lifts]) == []
}

test "a finger that scrolls or brakes chooses nothing, though the mouse or a key still can" {
  first = each(Report.scrolls, Report.brakes)
  expect chosen([first, :offers(1), :mouse_or_key, :offers(2), :stirs, :offers(3), :leaves]) == [2]
}
