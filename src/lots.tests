import ./model

test "an area's perimeter is the sides of its lots that face outward" (area: Lots) {
  expect perimeter(area) == model.outline(model.homes_in(area))
}
