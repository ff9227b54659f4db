// What the assembly will hear. Everyone who is signed in may see all of it.
import json { Json }
import ../share/clock { ClockTime }

// A form shows the message that follows each `where`.
pub type Title = Text
  where not it.is_blank() and it.char_count() <= 200, "Enter a title of up to 200 characters."

pub type Question = Text where it.char_count() <= 1_000, "Keep the question to 1,000 characters."

pub type ViewpointName = Text
  where not it.is_blank() and it.char_count() <= 100, "Name the viewpoint, in up to 100 characters."

// The id stays the same when a viewpoint is renamed, so that its talks still count for it.
pub data Viewpoint { key id: Int, name: ViewpointName }

pub type Viewpoints = List<Viewpoint> where it.size >= 2, "List at least two viewpoints."

pub data Topic {
  key id: Text,
  title: Title,
  question: Question,
  discussion: ClockTime,
  viewpoints: Viewpoints,
}

pub Topic is Json
