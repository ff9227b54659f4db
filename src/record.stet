// A member's record has three parts, which are saved apart and written by different people. That's
// why a correction to one can't erase another.

pub type Presence = present | absent

// Whether a talk's register lacks a member's mark. Only having joined later excuses that.
pub fn is_still_to_mark(presence: Presence?, joined_later: Bool) -> Bool {
  presence is none and not joined_later
}

pub data Mark { presence: Presence, marked_by: Text }

// What facilitators have recorded, by talk id. A talk that nobody has marked yet has no entry.
pub data Attendance { marks: Map<Text, Mark> = Map() }

// The transcripts that the member has ticked off.
pub data Reading { talk_ids: Set<Text> = Set() }

// The replays that the secretariat has marked them at, each as a screening's id and a talk's.
pub data Watching { replays: Set<(Text, Text)> = Set() }

pub data Record {
  attendance: Attendance = Attendance {},
  reading: Reading = Reading {},
  watching: Watching = Watching {},
}

pub fn Attendance.presence(self, talk_id: Str) -> Presence? { @marks.get(talk_id)?.presence }

pub fn Watching.was_at(self, screening_id: Str, talk_id: Str) -> Bool {
  @replays.has((Text(screening_id), Text(talk_id)))
}

pub fn Watching.has_seen(self, talk_id: Str) -> Bool { @replays.any(replay => replay.1 == talk_id) }

pub fn Record.has_heard(self, talk_id: Str) -> Bool {
  // The claims about catching up all call this, so only this one would notice a mistake in it.
  claim result
    == (@reading.talk_ids.has(talk_id)
      or (@attendance.marks.get(talk_id) is some(mark) and mark.presence == :present)
      or any (_, replayed) in @watching.replays { replayed == talk_id })

  @attendance.presence(talk_id) == :present
    or @watching.has_seen(talk_id)
    or @reading.talk_ids.has(talk_id)
}
