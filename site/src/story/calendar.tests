import ../rules/page { year_of }

test "there's a reunion every fifteen years, from 1905 to the album's last page" {
  reunions = List.filled_by(page_count, number => number).filter(number => is_reunion(number))
  expect reunions.map(number => year_of(number))
    == [1905, 1920, 1935, 1950, 1965, 1980, 1995, 2010, 2025]
  for number in 0..page_count - 1 {
    expect reunions.first_where(it => it > number) == reunion_after(number)
  }
}
