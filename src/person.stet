// Someone on the assembly's roll.
import time
import ../share/clock { ClockTime }
import ./programme { Talk }
import ./record { Attendance }
import ./roles { Role }

pub type Name = Text
  where not it.is_blank() and it.char_count() <= 100, "Enter a name of up to 100 characters."

pub type TableNumber = Int where 1 <= it <= 999, "Enter a table number from 1 to 999."

// `role` and `has_left` repeat what's in the person's account, which a query can't see. A rule in
// state.stet keeps the two alike. A member's `placed_at` is when they last changed table, were
// brought back or became a member. Being invited doesn't set it.
pub data Person {
  id: Text,
  name: Name,
  role: Role,
  table_number: TableNumber? = none,
  has_left: Bool = false,
  joined_on: time.Date? = none,
  placed_at: ClockTime? = none,
}

// Whether they're one of those who have to hear every side.
pub fn Person.is_serving(self) -> Bool { @role is :member and not @has_left }

// Whether the talk starts before the day that they joined. Nobody need mark them for it, and "Mark
// the rest present" doesn't.
pub fn Person.joined_later(self, talk: Talk) -> Bool {
  @joined_on is some(day) and talk.starts.day < day
}

// Whether they took their place once the talk had ended. They may have heard it at another table,
// so they still need a mark, but "Mark the rest present" can't assume that they were there.
pub fn Person.placed_later(self, talk: Talk) -> Bool {
  @placed_at is some(placed) and talk.has_ended(placed)
}

pub fn Person.is_still_to_mark(self, talk: Talk, marked: Attendance) -> Bool {
  record.is_still_to_mark(marked.presence(talk.id), @joined_later(talk))
}
