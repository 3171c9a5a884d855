import ./routine { march, monday_at }

test "today is open until noon, and then the 28 mornings after it are" {
  for (now, first, last) in [(monday_at(11, 59), 1, 28), (monday_at(12, 0), 2, 29)] {
    expect now.open_dates() == List.filled_by(28, i => march(first + i))
    for day in 1..=31 {
      expect now.is_open(march(day)) == (first <= day <= last)
      expect now.nearest_open(march(day)) == march(day.clamp(first, last))
    }
  }
}
