// What the assembly will hear. Everyone who is signed in may see all of it.
import calls
import json { Json }
import ../share/clock { ClockTime }

// A form shows the message that follows each `where`.
pub type Title = Text
  where not it.is_blank() and it.char_count() <= 200, "Enter a title of up to 200 characters."

pub type Question = Text where it.char_count() <= 1_000, "Keep the question to 1,000 characters."

pub type ViewpointName = Text
  where not it.is_blank() and it.char_count() <= 100, "Name the viewpoint, in up to 100 characters."

// The id stays the same when a viewpoint is renamed, so that its talks still count for it.
pub data Viewpoint { key id: Int, name: ViewpointName }

pub type Viewpoints = List<Viewpoint> where it.size >= 2, "List at least two viewpoints."

pub data Topic {
  key id: Text,
  title: Title,
  question: Question,
  discussion: ClockTime,
  viewpoints: Viewpoints,
}

pub Topic is Json

pub fn Topic.lists(self, viewpoint_id: Int) -> Bool {
  @viewpoints.any(viewpoint => viewpoint.id == viewpoint_id)
}

// What the secretariat types for a topic.
pub data TopicDetails {
  title: Title,
  question: Question,
  discussion: ClockTime,
  viewpoints: Viewpoints,
}

pub fn Topic.details(self) -> TopicDetails {
  Topic { title, question, discussion, viewpoints, .. } = self
  TopicDetails { title, question, discussion, viewpoints }
}

pub type Speaker = Text
  where not it.is_blank() and it.char_count() <= 200, "Name the speaker, in up to 200 characters."

pub type Minutes = Int where 1 <= it <= 1_440, "Enter its length in minutes, from 1 to 1,440."

pub type WebAddress = Text
  where (it.starts_with("https://") or it.starts_with("http://")) and it.size <= 2_000,
    "Enter a link that starts with https://."

pub data Talk {
  key id: Text,
  topic_id: Text,
  viewpoint_id: Int,
  title: Title,
  speaker: Speaker,
  starts: ClockTime,
  minutes: Minutes,
  transcript: WebAddress? = none,
}

pub Talk is Json

// What the secretariat types for a talk.
pub data TalkDetails {
  topic_id: Text,
  viewpoint_id: Int,
  title: Title,
  speaker: Speaker,
  starts: ClockTime,
  minutes: Minutes,
  transcript: WebAddress? = none,
}

pub fn Talk.details(self) -> TalkDetails {
  Talk { topic_id, viewpoint_id, title, speaker, starts, minutes, transcript, .. } = self
  TalkDetails { topic_id, viewpoint_id, title, speaker, starts, minutes, transcript }
}

pub fn TalkDetails.with_id(self, id: Str) -> Talk {
  TalkDetails { topic_id, viewpoint_id, title, speaker, starts, minutes, transcript } = self
  Talk { id, topic_id, viewpoint_id, title, speaker, starts, minutes, transcript }
}

// A talk that an earlier release saved may have a link that the page won't show.
pub fn Talk.has_link(self) -> Bool { @transcript is some(link) and safe_href(link) is not none }

pub fn Talk.check_has_begun(self, now: ClockTime) {
  if now < @starts {
    fail calls.invalid("That talk doesn't begin until {@starts.in_words()}.")
  }
}

pub fn Talk.has_ended(self, now: ClockTime) -> Bool {
  // The claims about offers and ticks all call this, so only these would notice a mistake in it.
  claim result
    == (now.day.at(now.time).ms() >= @starts.day.at(@starts.time).ms() + @minutes * 60 * 1_000)
  claim if result { @starts < now }

  clock.has_ended(@starts, @minutes, now)
}

pub fn Talk.check_has_ended(self, now: ClockTime) {
  @check_has_begun(now)
  if not @has_ended(now) {
    fail calls.invalid("That talk is still being given. You can tick it off once it has ended.")
  }
}
