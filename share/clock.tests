// Reads a time such as "2027-03-06 09:30".
pub fn at(text: Str) -> ClockTime {
  (day, some(hour_and_minute)) = text.cut(' ') else panic("no time of day")
  ClockTime {
    day: time.Date.parse(day) else panic("not a date"),
    time: time.TimeOfDay.parse("{hour_and_minute}:00") else panic("not a time of day"),
  }
}

expect at("2027-03-06 09:05").in_words() == "Sat 6 March, 09:05"
expect at("2027-12-05 17:30").in_words() == "Sun 5 December, 17:30"
expect at("2027-03-06 23:00") < at("2027-03-07 01:00")
