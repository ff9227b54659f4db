// How a talk is described, on every screen that has one.
import icons { Icon }
import ../../src/programme { Talk }

pub view TalkText(talk: Talk) {
  <div class="talk-text">
    <strong>{talk.title}</strong>
    <small>{talk.speaker}</small>
    <small>"{talk.minutes} min · {talk.starts.in_words()}"</small>
  </div>
}

// Draws nothing if the secretariat hasn't given a link.
pub view TranscriptLink(talk: Talk, ...a) {
  address = talk.transcript else return
  link = safe_href(address) else return
  <a href={link} target="_blank" rel="noreferrer" aria-label="Transcript of {talk.title}" ...>
    "Transcript"
    <Icon name={icons.external_link}/>
  </a>
}
