import tasks
import server/scenarios { anonymous, kill, start, wait }
import ./attendance { Room, set_up }
import ./main { play }
import ./talks { talk_details }

with scenarios

fn anns_talk(room: Room) -> TalkRecord {
  copy room.ann.send(Server.catching_up.mine()).topics[0].viewpoints[0].talks[0]
}

test "no correction to attendance erases a member's reading" {
  play(() => {
    room = set_up()
    room.ann.send(Server.catching_up.set_read(room.talk_id, true))
    corrections: [Presence?] = [:present, :absent, none]
    for corrector in [copy room.fay, copy room.admin] {
      for presence in corrections {
        corrector.send(Server.attendance.mark(room.ann_id, room.talk_id, presence))
        expect anns_talk(room).is_read and anns_talk(room).presence == presence
        expect room.ann.send(Server.catching_up.mine()).topics[0].viewpoints[0].hearing is :heard(_)
      }
    }
  })
}

test "a tick and a correction that are made at once are both kept, through a restart" {
  play(() => {
    simulate(only: [], () => {
      room = set_up()
      clients = [copy room.ann, copy room.fay]
      racing = [
        Server.catching_up.set_read(room.talk_id, true),
        Server.attendance.mark(room.ann_id, room.talk_id, :absent),
      ]
      expect tasks.map_index(2, i => clients[i].post_call(racing[i]).status()) == [200, 200]
      kill()
      start([])
      expect anns_talk(room).is_read and anns_talk(room).presence == :absent
    })
  })
}

test "unticking a transcript leaves the member's attendance" {
  play(() => {
    room = set_up()
    room.fay.send(Server.attendance.mark(room.ann_id, room.talk_id, :present))
    for is_read in [true, false] {
      room.ann.send(Server.catching_up.set_read(room.talk_id, is_read))
    }

    expect not anns_talk(room).is_read and anns_talk(room).presence == :present
  })
}

test "a transcript can't be ticked off before its talk, or for a talk that isn't listed" {
  play(() => {
    room = set_up()
    talk_id = room.admin.send(
      Server.talks.add(talk_details(room.topic_id, 2, "Turf", starts: "2027-03-01 10:00"))
    )
    expect room.ann.send(Server.catching_up.set_read(talk_id, true)) fails e
      and e.message == "That talk doesn't begin until Mon 1 March, 10:00."
    expect room.ann.send(Server.catching_up.set_read("gone", true)) fails e
      and e.message == "That talk is no longer on the programme."
    wait(1h)
    room.ann.send(Server.catching_up.set_read(talk_id, true))
  })
}

test "only the secretariat opens someone else's record, and only a member ticks off reading" {
  play(() => {
    room = set_up()
    opening = Server.catching_up.of_member(room.bo_id)
    expect room.admin.send(opening).name == "bo"
    expect room.ann.send(opening) fails e and e.kind is :forbidden
    expect room.fay.send(opening) fails e and e.kind is :forbidden
    expect anonymous().send(opening) fails e and e.kind is :signed_out
    for outsider in [copy room.fay, copy room.admin] {
      expect outsider.send(Server.catching_up.set_read(room.talk_id, true)) fails e
        and e.kind is :forbidden
    }
  })
}
