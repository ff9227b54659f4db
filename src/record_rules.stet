// What `State.rules` asks about the contents of members' records. Nothing else may call these,
// since they open any private row (see the claim in main.stet).
part of state

fn opened<T: Copy + Owned>(stored: Private<T>?) -> T? {
  row = try stored
  row.read(private_rows.read_as(row.owner))
}

// The marks that a change has added or corrected, by talk id.
fn new_marks(old_row: Private<Attendance>?, new_row: Private<Attendance>?) -> Map<Text, Mark> {
  earlier = opened(old_row) else Attendance {}
  var marks = (opened(new_row) else Attendance {}).marks
  marks.retain((talk_id, mark) => earlier.marks.get(talk_id) != mark)
  marks
}

// Whether every mark is as it was, apart from absences from a talk that was deleted or put off.
fn State.keeps_marks(
  self,
  old_row: Private<Attendance>?,
  new_row: Private<Attendance>?,
  now: Moment,
) -> Bool {
  (earlier, later) = (opened(old_row) else Attendance {}, opened(new_row) else Attendance {})
  earlier.marks.all((talk_id, mark) => {
    later.marks.get(talk_id) == mark or (mark.presence is :absent and not @has_begun(talk_id, now))
  })
}

// The ids of the talks that a change has ticked off.
fn new_ticks(old_row: Private<Reading>?, new_row: Private<Reading>?) -> List<Text> {
  (earlier, later) = (opened(old_row) else Reading {}, opened(new_row) else Reading {})
  var ticks = List<Text>()
  for talk_id in later.talk_ids {
    if not earlier.talk_ids.has(talk_id) { ticks.push(talk_id) }
  }

  ticks
}

fn State.has_anyone_heard(self, talk_id: Str) -> Bool {
  @attendance.all().values().any(row => opened(some(row))?.presence(talk_id) == :present)
    or @reading.all().values().any(row => opened(some(row))?.talk_ids.has(talk_id) == true)
}
