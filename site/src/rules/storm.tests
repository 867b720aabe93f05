const storm = Storm {
  name: "Ada",
  track: [Point { x: 1000.0 }, Point { x: 100.0, y: 100.0 }, Point { x: -600.0, y: -400.0 }],
  peak_wind: 140,
  eye_radius: 20,
}

test "the wind is calm in the eye, worst in the ring, and falls away outside it" {
  expect [0, 19, 20, 46, 47, 156].map(it => storm.wind_at(it)) == [10, 10, 140, 140, 138, 70]
}

test "a place on the track is struck as the ring arrives, before the eye does" {
  place = storm.center_at(0.25)
  expect storm.worst_wind(place) == 140
  moment = storm.worst_moment(place)
  expect moment < 0.25
  expect storm.center_at(moment).distance_to(place).is_near(46.5, 1.0)
}

test "the worst wind matches a gauge that's read all through the storm" (x: u8, y: u8) {
  place = Point { x: F64(x), y: F64(y) }
  var highest = 0
  for step in 0..=2000 {
    distance = storm.center_at(F64(step) / 2000.0).distance_to(place)
    highest = max(highest, storm.wind_at(distance.to_int_clamped()))
  }

  // A reading can miss the closest approach by one unit of distance, which is at most 2 mph.
  expect 0 <= Int(storm.worst_wind(place)) - highest <= 2
}

test "the worst moment is when a gauge first reads the worst wind" (x: u8, y: u8) {
  place = Point { x: F64(x), y: F64(y) }
  moment = storm.worst_moment(place)

  // Moments are found to one part in 4096.
  step = (moment * 4096.0).to_int_clamped()
  readings = List.filled_by(step + 1, it => {
    storm.wind_at(storm.center_at(F64(it) / 4096.0).distance_to(place).to_int_clamped())
  })

  expect readings[..step].all(wind => wind < storm.worst_wind(place))
  expect readings[step] == storm.worst_wind(place)
}

expect [73, 74, 96, 111, 130, 157].map(wind => category(wind)) == [0, 1, 2, 3, 4, 5]
