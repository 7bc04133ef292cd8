// What a caregiver needs to read a section aloud. None of it says which reply is the right one.
import server/backend { User }
import ../share/language { Language }
import ./access
import ./consent_form { Section }
import ./reading { Reading, Stage }
import ./sections { Heading }
import ./state { State }

pub data Prompt {
  wording_id: Text,
  language: Language,
  title: Text,
  text: Text,
  question: Text,
  replies: List<Text>,
  explanation: Text,
}

// How far the latest reading has got.
pub data Progress {
  reading_id: Text,
  stage: Stage,
  attempt_count: Int,
  wording_id: Text?,   // the one that was last replied to
  is_rewritten: Bool,  // whether that one has been replaced
}

pub data Sitting { heading: Heading, tamil: Prompt, sinhala: Prompt, progress: Progress? }

export query sitting(user: User, db: State, child_id: Text, section_id: Text) -> Sitting {
  section = access.section(db, section_id)
  history = access.readings(db, user, child_id, section_id)
  Sitting {
    heading: sections.heading_of(db, section),
    tamil: prompt(db, section.tamil_id),
    sinhala: prompt(db, section.sinhala_id),
    progress: history.last().map(((id, latest)) => progress(section, id, latest)),
  }
}

fn prompt(db: State, wording_id: Str) -> Prompt {
  wording = db.wording(wording_id)
  script = wording.script
  Prompt {
    wording_id,
    language: wording.language,
    title: script.title,
    text: script.text,
    question: script.question,
    replies: script.replies(),
    explanation: script.explanation,
  }
}

fn progress(section: Section, reading_id: Str, latest: Reading) -> Progress {
  Progress {
    reading_id,
    stage: latest.stage(),
    attempt_count: latest.attempts.size,
    wording_id: latest.attempts.last()?.wording_id,
    is_rewritten: latest.attempts.last() is some(last)
      and last.wording_id != section.tamil_id
      and last.wording_id != section.sinhala_id,
  }
}
