// The assembly meets in Ireland, wherever its server is.
import tzdata
import ../share/clock { ClockTime }

pub fn at(moment: Moment) -> ClockTime {
  ireland = tzdata.load("Europe/Dublin") else panic("the tz database has Dublin")
  local = ireland.to_local(moment)
  ClockTime { day: local.date, time: local.time }
}

expect at(Moment.from_ms(1_803_891_600_000)).in_words() == "Mon 1 March, 09:00"

// That's 23:30 on 30 June in UTC, and Ireland is an hour ahead in summer.
expect at(Moment.from_ms(1_814_398_200_000)).in_words() == "Thu 1 July, 00:30"
