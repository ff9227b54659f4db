// Groups members by their tables, for the screens that show the whole room.

// Gives each of these numbers once, in order. Those who have no table come last.
pub fn table_numbers(seats: [Int?]) -> List<Int?> {
  var numbers = List<Int?>()
  for number in seats {
    if not numbers.has(number) { numbers.push(number) }
  }

  numbers.sorted_by(number => (number is none, number else 0))
}

expect table_numbers([10, none, 2, 10]) == [2, 10, none]

pub fn table_name(number: Int?) -> Text {
  if number is some(seated_at) { "Table {seated_at}" } else { "No table yet" }
}
