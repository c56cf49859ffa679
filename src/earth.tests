fn at(latitude: Latitude, longitude: Longitude) -> Place {
  Position { latitude, longitude }.place()
}

expect bearing_of(360) == 0 and bearing_of(-0.5) == 359.5 and bearing_of(371) == 11
expect angle_between(359, 2) == 3 and angle_between(10, 190) == 180

// Geoscience Australia's worked example gives 54,972.271 m, 306°52'05" out and 127°10'25" back.
test "Flinders Peak to Buninyong agrees with the surveyors" {
  flinders_peak = at(-37.95103342, 144.42486789)
  buninyong = at(-37.65282114, 143.92649553)
  expect flinders_peak.bearing_to(buninyong) == 306.87
  expect buninyong.bearing_to(flinders_peak) == 127.17
  expect (flinders_peak.distance_to(buninyong) - 54_972.271).abs() < 0.5
  expect flinders_peak.moved(step_along(306.87, 54_972.271)).distance_to(buninyong) < 5.0
}

test "a place prints as the position that it came from" {
  position = Position {
    latitude: each(-80.0, -36.12345, 0.5, 51.5),
    longitude: each(-179.99999, 0.25, 144.54321),
  }

  expect "{position.place()}" == "{position}"
}

test "a step goes the way that it's aimed, even over the date line" (bearing: Bearing) {
  for start in [at(-43.0, 147.0), at(-17.0, 179.99), at(80.0, -180.0)] {
    expect start.bearing_to(start.moved(step_along(bearing, 30_000.0))) == bearing
  }
}
