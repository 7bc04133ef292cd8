// One child's form, with all that was recorded at its readings. family_history.stet adds how its
// names and parents have changed.
import server/backend { User }
import ../share/language { Language }
import ./access
import ./account
import ./families { Family, ListedParent, ParentDetails }
import ./family_history { Change, lists_changes }
import ./reading { Answer, Choice, Reading, Reply, Stamp, Standing, deciding }
import ./register
import ./sections { Heading }
import ./state { Child, State }

pub type Action =
  | asked(language: Language, reply: Reply, is_correct: Bool)
  | recorded(Choice)
  | witnessed(Choice)
  | set_aside
  | ended_by_change(had_yes: Bool)

pub data Event { staff_name: Text, at: Moment, what: Action }

// The words that a parent was last read, which may have been rewritten since.
pub data Heard { language: Language, text: Text }

// `whose` is given once the child has had two parents.
pub data ListedReading { whose: ParentDetails?, events: List<Event> }

pub data Entry {
  key section_id: Text,
  heading: Heading,
  is_retired: Bool,
  standing: Standing,
  heard: Heard?,
  readings: List<ListedReading>,
}

pub data ChildForm {
  family: Family,
  parent_id: Text,
  earlier_parents: List<ListedParent>,
  has_left: Bool,
  changes: List<Change>,
  entries: List<Entry>,
}

export query of_child(user: User, db: State, id: Text) -> ChildForm {
  claim if succeeds and db.is_valid() {
    every entry in result.entries { db.bears_out(entry.standing, id, entry.section_id) }
  }

  // Every change of parent is on the form. So is every name or home that this child, or any of
  // their parents, had before a correction.
  claim if succeeds and db.saved_child(id) is some(enrolled) {
    lists_changes(result.changes, db, id, enrolled)
  }

  child = access.child(db, user, id)
  parent = families.parent_details(db, user, child.parent_id)
  var entries = List<Entry>()
  for (section_id, section) in db.sections_in_order() {
    history = access.readings(db, user, id, section_id)
    if section.is_retired and history.is_empty() { continue }
    entries.push(Entry {
      section_id,
      heading: sections.heading_of(db, section),
      is_retired: section.is_retired,
      standing: register.standing_for(db, user, id, section_id),
      heard: if deciding(history) is some(current) { heard_at(db, current) } else { none },
      readings: history.map(((reading_id, saved)) => ListedReading {
        whose: whose_reading(db, user, child, reading_id),
        events: events(db, saved),
      }),
    })
  }

  ChildForm {
    family: Family { child_name: child.name, parent },
    parent_id: child.parent_id,
    earlier_parents: child.earlier_parent_ids().map(it => families.listed(db, user, it)),
    has_left: child.has_left,
    changes: family_history.for_child(db, user, id, child),
    entries,
  }
}

// A reading needn't say whose it is until the child has had two parents, so it isn't looked up.
pub fn whose_reading(db: State, user: User, child: Child, reading_id: Str) -> ParentDetails? {
  if not child.has_changed_parent() { return none }
  families.parent_details(db, user, db.giver_of(reading_id))
}

pub fn heard_at(db: State, saved: Reading) -> Heard? {
  wording = db.wording((try saved.attempts.last()).wording_id)
  Heard { language: wording.language, text: wording.script.text }
}

// A reading's parts can only be added in this order, but a no may be repeated before its witness
// or after.
pub fn events(db: State, saved: Reading) -> List<Event> {
  var found = saved.attempts.map(attempt => {
    spoken = db.wording(attempt.wording_id).language
    event(db, attempt.asked, :asked(spoken, attempt.reply, attempt.is_correct))
  })

  if saved.yes is some(yes) { found += answer_events(db, yes, :yes, []) }
  if saved.set_aside is some(stamp) { found.push(event(db, stamp, :set_aside)) }
  if saved.ended is some(ending) and ending.cause is :change_of_parent {
    found.push(event(db, ending.made, :ended_by_change(saved.yes is not none)))
  }

  if saved.no is some(no) { found += answer_events(db, no, :no, saved.repeated_nos) }
  found
}

fn answer_events(db: State, answer: Answer, choice: Choice, repeats: [Stamp]) -> List<Event> {
  var found: List<Event> = [event(db, answer.recorded, :recorded(choice))]
  found += repeats.map(stamp => event(db, stamp, :recorded(choice)))
  if answer.witnessed is some(stamp) {
    earlier_repeats = repeats.count(repeat => repeat.at < stamp.at)
    found.insert(1 + earlier_repeats, event(db, stamp, :witnessed(choice)))
  }

  found
}

fn event(db: State, stamp: Stamp, what: Action) -> Event {
  Event { staff_name: account.name_of(db, stamp.staff_id), at: stamp.at, what }
}
