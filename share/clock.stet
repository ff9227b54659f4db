// Times as a printed programme gives them, which is by the clock in Ireland.
import time

pub data ClockTime { day: time.Date, time: time.TimeOfDay }

pub ClockTime is Ordered

// How far the clock's hands have moved, which isn't the time that has passed if the clocks changed.
pub fn ClockTime.ms_since(self, earlier: ClockTime) -> Int {
  time.days_between(earlier.day, @day) * 86_400_000
    + @time.ms_since_midnight()
    - earlier.time.ms_since_midnight()
}

// Whether something that lasts that many minutes is over by `now`.
pub fn has_ended(starts: ClockTime, minutes: Int, now: ClockTime) -> Bool {
  now.ms_since(starts) >= minutes * 60_000
}

// What the clock shows once its hands have moved that far. The calendar stops at the end of 9999.
pub fn ClockTime.plus(self, length: Duration) -> ClockTime {
  claim if @day.year < 9999 and 0s <= length <= 24h { result.ms_since(self) == length.ms() }

  later = @day.at(@time) + length
  ClockTime { day: time.date(later), time: time.time_of_day(later) }
}

const weekdays: [Str; 7] = ["Mon", "Tue", "Wed", "Thu", "Fri", "Sat", "Sun"]

// Gives "Sat 6 March, 09:30".
pub fn ClockTime.in_words(self) -> Text { "{day_in_words(@day)}, {@hour_and_minute()}" }

pub fn ClockTime.hour_and_minute(self) -> Text {
  "{@time.hour.zero_pad(2)}:{@time.minute.zero_pad(2)}"
}

pub fn day_in_words(day: time.Date) -> Text {
  "{weekdays[day.weekday() - 1]} {day.day} {time.month_names[day.month - 1]}"
}
