// One child's form, with everything that's been recorded on it.
import server/backend { User }
import ../share/language { Language }
import ./access
import ./account
import ./families { Family }
import ./reading { Answer, Choice, Reading, Reply, Stamp, Standing, deciding }
import ./register
import ./sections { Heading }
import ./state { State }

pub type Action =
  | asked(language: Language, reply: Reply, is_correct: Bool)
  | recorded(Choice)
  | witnessed(Choice)
  | set_aside

pub data Event { staff_name: Text, at: Moment, what: Action }

// The words that a parent was last read, which may have been rewritten since.
pub data Heard { language: Language, text: Text }

pub data Entry {
  key section_id: Text,
  heading: Heading,
  is_retired: Bool,
  standing: Standing,
  heard: Heard?,
  events: List<Event>,
}

pub data ChildForm { family: Family, has_left: Bool, entries: List<Entry> }

export query of_child(user: User, db: State, id: Text) -> ChildForm {
  claim if succeeds and db.is_valid() {
    every entry in result.entries { db.bears_out(entry.standing, id, entry.section_id) }
  }

  child = access.child(db, user, id)
  parent = families.details_of(access.parent(db, user, child.parent_id))
  var entries = List<Entry>()
  for (section_id, section) in db.sections_in_order() {
    history = access.readings(db, user, id, section_id)
    if section.is_retired and history.is_empty() { continue }
    entries.push(Entry {
      section_id,
      heading: sections.heading_of(db, section),
      is_retired: section.is_retired,
      standing: register.standing_for(db, user, id, section_id),
      heard: if deciding(history) is some(current) { heard_at(db, current) } else { none },
      events: history.flat_map(((_, saved)) => events(db, saved)),
    })
  }

  ChildForm { family: Family { child_name: child.name, parent }, has_left: child.has_left, entries }
}

pub fn heard_at(db: State, saved: Reading) -> Heard? {
  wording = db.wording((try saved.attempts.last()).wording_id)
  Heard { language: wording.language, text: wording.script.text }
}

// A reading's parts can only be added in this order, but a no may be repeated before its witness
// or after.
pub fn events(db: State, saved: Reading) -> List<Event> {
  var found = saved.attempts.map(attempt => {
    spoken = db.wording(attempt.wording_id).language
    event(db, attempt.asked, :asked(spoken, attempt.reply, attempt.is_correct))
  })

  if saved.yes is some(yes) { found += answer_events(db, yes, :yes, []) }
  if saved.set_aside is some(stamp) { found.push(event(db, stamp, :set_aside)) }
  if saved.no is some(no) { found += answer_events(db, no, :no, saved.repeated_nos) }
  found
}

fn answer_events(db: State, answer: Answer, choice: Choice, repeats: [Stamp]) -> List<Event> {
  var found: List<Event> = [event(db, answer.recorded, :recorded(choice))]
  found += repeats.map(stamp => event(db, stamp, :recorded(choice)))
  if answer.witnessed is some(stamp) {
    earlier_repeats = repeats.count(repeat => repeat.at < stamp.at)
    found.insert(1 + earlier_repeats, event(db, stamp, :witnessed(choice)))
  }

  found
}

fn event(db: State, stamp: Stamp, what: Action) -> Event {
  Event { staff_name: account.name_of(db, stamp.staff_id), at: stamp.at, what }
}
