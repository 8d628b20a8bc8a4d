const westerly = Wind { from: 270.0, knots: 10.0 }

test "a west wind blows toward the east" {
  expect westerly.velocity().distance_to(Vector { x: 10.0 }) < 0.001
}

test "only the sideways part of the wind is crosswind" {
  expect westerly.across(toward(270.0)) == 0 and westerly.across(toward(90.0)) == 0
  expect westerly.across(toward(0.0)) == 10 and westerly.across(toward(180.0)) == 10
  expect westerly.across(toward(300.0)) == 5 and westerly.across(toward(45.0)) == 7
}

test "the wind veers past north" {
  weather = Weather { from: 340.0, veer: 60.0, knots: 8.0 }
  expect weather.wind_at(0).describe() == "8 kn from the north"
  expect weather.wind_at(1200).describe() == "8 kn from the north-east"
}

test "gusts swing the speed either side of its mean" {
  weather = Weather { from: 180.0, knots: 10.0, gust: 3.0 }
  expect weather.wind_at(115).describe() == "13 kn from the south"
  expect weather.wind_at(345).describe() == "7 kn from the south"
}
