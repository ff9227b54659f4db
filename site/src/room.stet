// The room from above, with a seat for each member. A table where several people have missed a side
// stands out, so that it can be briefed or mixed before the discussion.
import ../../src/board { MemberCoverage }
import ./seating { table_name, table_numbers }
import ./standing { Legend, standing_label }

pub view Room(members: List<MemberCoverage>) {
  <div class="card stack room">
    <header class="row">
      <h2>"The room"</h2>
      <Legend standings={members.map(member => member.coverage.standing)}/>
    </header>
    <div class="tables">
      for number in table_numbers(members.map(member => member.table_number)) key number else 0 {
        <RoundTable
          number={number}
          members={members.filter(member => member.table_number == number)}
        />
      }
    </div>
  </div>
}

const seats_radius = 39.0

view RoundTable(number: Int?, members: List<MemberCoverage>) {
  behind = members.count(member => member.coverage.standing.is_behind())

  <figure>
    <svg viewBox="-50 -50 100 100" role="img" aria-label={table_name(number)}>
      <circle class="top" r="26"/>
      <text>
        if number is some(shown) { "{shown}" } else { "?" }
      </text>
      for index, member in members {
        <Seat member={member} place={index} places={members.size}/>
      }
    </svg>
    <figcaption class.muted={behind == 0}>
      if behind > 0 { "{behind} of {members.size} behind" } else { "Nobody behind" }
    </figcaption>
  </figure>
}

// Someone who is behind has a larger seat, so the drawing doesn't rest on color alone.
view Seat(member: MemberCoverage, place: Int, places: Int) {
  standing = member.coverage.standing
  largest = min(9.0, 3.0 * seats_radius / F64(places))

  <circle
    class="seat {standing.name}"
    cy={-seats_radius}
    r={if standing.is_behind() { largest } else { largest * 0.55 }}
    transform="rotate({360.0 * F64(place) / F64(places)})"
  >
    <title>"{member.name}: {standing_label(standing)}"</title>
  </circle>
}
