// The members who still need to catch up on a topic, and what each of them is missing.
import fields
import extra/data_table { DataTable }
import ../../src/board { Discussion, MemberCoverage }
import ../../src/coverage { Standing }
import ../../src/programme { Topic }
import ./standing { StandingBadge }

data Row {
  id: Text,
  name: Text,
  table_number: Int?,
  standing: Standing,
  missed: Text,
  minutes: Int,
  is_reminder_refused: Bool,
}

Row is fields.Fields

fn row_for(topic: Topic, member: MemberCoverage) -> Row {
  var missed = List<Text>()
  for index, viewpoint in topic.viewpoints {
    if member.coverage.hearings[index] is :missed(_) { missed.push(viewpoint.name) }
  }

  Row {
    id: member.id,
    name: member.name,
    table_number: member.table_number,
    standing: member.coverage.standing,
    missed: missed.join("; "),
    minutes: member.coverage.hearings.sum(it => if it is :missed(talk) {
      Int(talk.minutes)
    } else {
      0
    }),
    is_reminder_refused: member.is_reminder_refused,
  }
}

pub view CatchUpList(discussion: Discussion, unreachable: List<Text>) {
  var shows_everyone = false
  live rows = discussion.members
    .filter(member => @shows_everyone or member.coverage.standing.is_behind())
    .map(member => row_for(discussion.topic, member))
  live columns = [
    data_table.column("name", "Member"),
    data_table.column("table_number", "Table"),
    data_table.column("standing", "Standing", searchable: false),
    data_table.column("missed", "Has missed", cell_class: "wrap"),
    data_table.column("minutes", "Minutes"),
  ]
  live list = data_table.table(@rows, row => row.id, @columns, default_sort: "standing")

  <h2>"Who needs to catch up"</h2>
  <DataTable table={@list} label="Who needs to catch up" empty="Nobody has missed a viewpoint.">
    view cell(row, field) {
      match field {
        "name" => {
          <a href="/people/{row.id}">{row.name}</a>
          if unreachable.has(row.id) { " " <span class="badge warning">"Can't be emailed"</span> }
          if row.is_reminder_refused { " " <span class="badge warning">"Reminder refused"</span> }
        }
        "standing" => <StandingBadge standing={row.standing}/>
        else => "{@list.cell_text(row, field)}"
      }
    }
    view filters() {
      <label><input type="checkbox" checked={edit @shows_everyone}/> "Show everyone"</label>
    }
  </DataTable>
}
