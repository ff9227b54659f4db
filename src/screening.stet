// A screening replays the recordings of some of a topic's talks. It's part of the programme.
import ../share/clock { ClockTime }
import ./programme { Talk }

pub type Place = Text
  where not it.is_blank() and it.char_count() <= 100, "Name the place, in up to 100 characters."

pub data Screening {
  key id: Text,
  topic_id: Text,
  starts: ClockTime,
  place: Place,
  talk_ids: List<Text>,
}

// Gives "the screening on Sat 20 March, 09:00 (Room 2)".
pub fn Screening.in_words(self) -> Text { "the screening on {@starts.in_words()} ({@place})" }

pub fn Screening.may_replay(self, talk: Talk) -> Bool {
  talk.topic_id == @topic_id and talk.has_ended(@starts)
}

// One talk's turn at a screening. Its time isn't saved, so it follows the talks' lengths.
pub data Replay { screening_id: Text, place: Place, talk: Talk, starts: ClockTime }

pub fn Replay.ends(self) -> ClockTime { @starts.plus(1m * @talk.minutes) }

// A longer talk may already have pushed a replay past now. Leaving it there isn't putting it off.
pub fn Replay.is_put_off_in(self, changed: [Replay], now: ClockTime) -> Bool {
  changed.any(it => it.talk.id == @talk.id and it.starts != @starts and now < it.starts)
}

pub fn Screening.back_to_back(self, talks: [Talk]) -> List<Replay> {
  claim result.map(replay => replay.talk) == talks
  claim every replay in result { replay.screening_id == @id and replay.place == @place }
  claim every i in 0..result.size {
    result[i].starts
      == if i == 0 { @starts } else { result[i - 1].starts.plus(1m * talks[i - 1].minutes) }
  }

  var replays = List<Replay>()
  for talk in talks {
    starts = replays.last()?.ends() else @starts
    replays.push(Replay { screening_id: @id, place: @place, talk, starts })
  }

  replays
}
