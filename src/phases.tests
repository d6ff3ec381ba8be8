import ./samples { inari }

// The almanac has them on 2 April at 03:15 UTC, the 8th at 18:21, the 15th at 19:13 and the 23rd at
// 23:49. The first and last are after midnight in Finland, and so belong to the evening before.
test "each phase is on the night that the almanac gives" {
  nights = season.plan(inari("2024-04-01", "2024-04-30"))
  found = nights.filter_map(night => phase_during(night).map(phase => (Int(night.date.day), phase)))
  expect found == [(1, :last_quarter), (8, :new_moon), (15, :first_quarter), (23, :full_moon)]
}

test "the first quarter is lit on the right in the north, and on the left in the south" {
  nights = season.plan(inari("2024-04-15", "2024-04-15"))
  (latitude, half) = each((68.0, right_half), (-45.0, left_half))
  expect draw(Layout(1), Place { latitude, longitude: 27.0 }, nights).text().contains(half)
}

test "the last quarter is lit on the other side" {
  nights = season.plan(inari("2024-04-01", "2024-04-01"))
  (latitude, half) = each((68.0, left_half), (-45.0, right_half))
  expect draw(Layout(1), Place { latitude, longitude: 27.0 }, nights).text().contains(half)
}
