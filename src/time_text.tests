test "every time from 00:00 to 24:00 is read, and no other" {
  var expected = 0
  for digits in 0..10_000 {
    text = digits.zero_pad(4)
    is_time = digits % 100 < 60 and digits <= 2400
    expect parse_clock_time("{text[..2]}:{text[2..]}")
      == if is_time { SinceMidnight(expected) } else { none }
    if is_time { expected += 1 }
  }
}
