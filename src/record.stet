// A member's record has two halves, which are saved apart and written by different people. That's
// why a correction to one can't erase the other.

pub type Presence = present | absent

pub data Mark { presence: Presence, marked_by: Text }

// What facilitators have recorded, by talk id. A talk that nobody has marked yet has no entry.
pub data Attendance { marks: Map<Text, Mark> = Map() }

// The transcripts that the member has ticked off.
pub data Reading { talk_ids: Set<Text> = Set() }

pub data Record { attendance: Attendance = Attendance {}, reading: Reading = Reading {} }

pub fn Attendance.presence(self, talk_id: Str) -> Presence? { @marks.get(talk_id)?.presence }

pub fn Record.has_heard(self, talk_id: Str) -> Bool {
  // The claims about catching up all call this, so only this one would notice a mistake in it.
  claim result
    == (@reading.talk_ids.has(talk_id)
      or (@attendance.marks.get(talk_id) is some(mark) and mark.presence == :present))

  @attendance.presence(talk_id) == :present or @reading.talk_ids.has(talk_id)
}
