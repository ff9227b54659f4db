// Times as a printed programme gives them, which is by the clock in Ireland.
import time

pub data ClockTime { day: time.Date, time: time.TimeOfDay }

pub ClockTime is Ordered

const weekdays: [Str; 7] = ["Mon", "Tue", "Wed", "Thu", "Fri", "Sat", "Sun"]

// Gives "Sat 6 March, 09:30".
pub fn ClockTime.in_words(self) -> Text { "{day_in_words(@day)}, {@hour_and_minute()}" }

pub fn ClockTime.hour_and_minute(self) -> Text {
  "{@time.hour.zero_pad(2)}:{@time.minute.zero_pad(2)}"
}

pub fn day_in_words(day: time.Date) -> Text {
  "{weekdays[day.weekday() - 1]} {day.day} {time.month_names[day.month - 1]}"
}
