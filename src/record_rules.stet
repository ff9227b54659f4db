// What `State.rules` asks about the contents of members' records. Nothing else may call these,
// since they open any private row (see the claim in main.stet).
part of state

fn opened<T: Copy + Owned>(stored: Private<T>?) -> T? {
  row = try stored
  row.read(private_rows.read_as(row.owner))
}

fn marks_in(row: Private<Attendance>?) -> Map<Text, Mark> { (opened(row) else Attendance {}).marks }

fn ticks_in(row: Private<Reading>?) -> Set<Text> { (opened(row) else Reading {}).talk_ids }

fn watched_in(row: Private<Watching>?) -> Set<(Text, Text)> {
  (opened(row) else Watching {}).replays
}

// Whether every mark is as it was, apart from absences from a talk that was deleted or put off.
fn State.keeps_marks(
  self,
  old_row: Private<Attendance>?,
  new_row: Private<Attendance>?,
  now: Moment,
) -> Bool {
  later = marks_in(new_row)
  marks_in(old_row).all((talk_id, mark) => {
    later.get(talk_id) == mark or (mark.presence is :absent and not @has_begun(talk_id, now))
  })
}

fn State.has_anyone_heard(self, talk_id: Str) -> Bool {
  @attendance.all().values().any(row => opened(some(row))?.presence(talk_id) == :present)
    or @reading.all().values().any(row => opened(some(row))?.talk_ids.has(talk_id) == true)
    or @watching.all().values().any(row => opened(some(row))?.has_seen(talk_id) == true)
}

fn State.has_anyone_watched(self, replay: Replay) -> Bool {
  @watching.all()
    .values()
    .any(row => opened(some(row))?.was_at(replay.screening_id, replay.talk.id) == true)
}
