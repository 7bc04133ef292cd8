// The consent form: its sections, and the words that are read aloud for each.
import ../share/language { Language }

// A form shows the message that follows each `where`.
pub type Name = Text
  where not it.is_blank() and it.char_count() <= 100, "Fill this in, with up to 100 letters."

pub type Sentence = Text
  where not it.is_blank() and it.char_count() <= 300, "Fill this in, with up to 300 letters."

pub type Passage = Text
  where not it.is_blank() and it.char_count() <= 2_000, "Fill this in, with up to 2,000 letters."

// All that a caregiver says for one section, in one language.
pub data Script {
  title: Name,
  text: Passage,
  question: Sentence,
  right_reply: Sentence,
  wrong_reply: Sentence,
  other_wrong_reply: Sentence?,
  explanation: Passage,  // for a parent who didn't understand the text
}

// These are sorted, so that a reply's place doesn't say whether it's the right one.
pub fn Script.replies(self) -> List<Text> {
  var replies: List<Text> = [@right_reply, @wrong_reply]
  if @other_wrong_reply is some(reply) { replies.push(reply) }
  replies.sorted()
}

// One version of a section in one language. A rewrite adds another, so the words that a parent
// heard stay on record.
pub data Wording {
  section_id: Text,
  language: Language,
  version: Int,
  written_at: Moment,
  script: Script,
}

// `tamil_id` and `sinhala_id` are its current wordings. A retired section is no longer read aloud.
pub data Section {
  name: Name,
  position: Int,
  tamil_id: Text,
  sinhala_id: Text,
  is_retired: Bool = false,
}

pub fn Section.wording_id(self, language: Language) -> Text {
  match language {
    :tamil => @tamil_id
    :sinhala => @sinhala_id
  }
}
