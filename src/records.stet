// One child's form, with everything that's been recorded on it.
import server/backend { User }
import ../share/language { Language }
import ../share/parent_label { with_home }
import ./access
import ./account
import ./families { Family, ListedParent, ParentDetails }
import ./reading { Answer, Choice, Reading, Reply, Stamp, Standing, deciding }
import ./register
import ./sections { Heading }
import ./state { Child, Correction, State, Takeover }

pub type Action =
  | asked(language: Language, reply: Reply, is_correct: Bool)
  | recorded(Choice)
  | witnessed(Choice)
  | set_aside
  | ended_by_change(had_yes: Bool)

pub data Event { staff_name: Text, at: Moment, what: Action }

// The words that a parent was last read, which may have been rewritten since.
pub data Heard { language: Language, text: Text }

// `whose` is given once the child has had two parents.
pub data ListedReading { whose: ParentDetails?, events: List<Event> }

pub data Entry {
  key section_id: Text,
  heading: Heading,
  is_retired: Bool,
  standing: Standing,
  heard: Heard?,
  readings: List<ListedReading>,
}

pub type Detail = child_name | parent_name | home | parent

// `whose` is given for a parent's name or home, once the child has had two parents.
pub data Change {
  detail: Detail,
  was: Text,
  became: Text,
  staff_name: Text,
  at: Moment,
  whose: ParentDetails? = none,
}

pub data ChildForm {
  family: Family,
  parent_id: Text,
  earlier_parents: List<ListedParent>,
  has_left: Bool,
  changes: List<Change>,
  entries: List<Entry>,
}

export query of_child(user: User, db: State, id: Text) -> ChildForm {
  claim if succeeds and db.is_valid() {
    every entry in result.entries { db.bears_out(entry.standing, id, entry.section_id) }
  }

  // Every change of parent is on the form. So is every name or home that this child, or any of
  // their parents, had before a correction.
  claim if succeeds and db.saved_child(id) is some(enrolled) {
    lists_changes(result.changes, db, id, enrolled)
  }

  child = access.child(db, user, id)
  parent = families.parent_details(db, user, child.parent_id)
  var entries = List<Entry>()
  for (section_id, section) in db.sections_in_order() {
    history = access.readings(db, user, id, section_id)
    if section.is_retired and history.is_empty() { continue }
    entries.push(Entry {
      section_id,
      heading: sections.heading_of(db, section),
      is_retired: section.is_retired,
      standing: register.standing_for(db, user, id, section_id),
      heard: if deciding(history) is some(current) { heard_at(db, current) } else { none },
      readings: history.map(((reading_id, saved)) => ListedReading {
        whose: whose_reading(db, user, child, reading_id),
        events: events(db, saved),
      }),
    })
  }

  ChildForm {
    family: Family { child_name: child.name, parent },
    parent_id: child.parent_id,
    earlier_parents: child.earlier_parent_ids().map(it => families.listed(db, user, it)),
    has_left: child.has_left,
    changes: changes_for(db, user, id, child),
    entries,
  }
}

// One save's changes. Those that have no `order` go by `since`, which follows the clock but never
// goes back among one parent's.
data Save { order: Text, since: Moment, changes: List<Change> }

fn changes_for(db: State, user: User, child_id: Text, child: Child) -> List<Change> {
  claim if succeeds { lists_changes(result, db, child_id, child) }

  var saves = child.takeovers.map(it => Save {
    order: it.order,
    since: it.made.at,
    changes: [change_of_parent(db, it)],
  })

  parent_ids = child.earlier_parent_ids() + [child.parent_id]
  for at, id in parent_ids {
    invariant every it in child.takeovers {
      any save in saves { lists_takeover(save.changes, it) }
    }

    invariant every i in 0..at {
      every number: Int {
        if db.saved_correction(parent_ids[i], number) is some(saved) {
          any save in saves { lists_correction(save.changes, saved, child_id) }
        }
      }
    }

    saves += saves_of(db, access.corrections(db, user, id), child_id, whose(db, user, child, id))
  }

  oldest_first(saves)
}

fn oldest_first(saves: [Save]) -> List<Change> {
  claim every save in saves {
    every it in save.changes {
      any listed in result { listed == it }
    }
  }

  saves.sorted_by(it => (it.order[..], it.since)).flat_map(it => copy it.changes)
}

fn saves_of(
  db: State,
  corrections: [Correction],
  child_id: Text,
  owner: ParentDetails?,
) -> List<Save> {
  claim every saved in corrections {
    any save in result { lists_correction(save.changes, saved, child_id) }
  }

  var saves = List<Save>()
  for saved in corrections {
    since = max(saved.made.at, saves.last()?.since else saved.made.at)
    saves.push(Save { order: saved.order, since, changes: changes_in(db, saved, child_id, owner) })
  }

  saves
}

// A form has no need to say which parent it means until the child has had two.
fn whose(db: State, user: User, child: Child, parent_id: Str) -> ParentDetails? {
  if child.has_changed_parent() { families.parent_details(db, user, parent_id) } else { none }
}

// A reading needn't say whose it is until the child has had two parents, so it isn't looked up.
pub fn whose_reading(db: State, user: User, child: Child, reading_id: Str) -> ParentDetails? {
  if not child.has_changed_parent() { return none }
  families.parent_details(db, user, db.giver_of(reading_id))
}

fn change_of_parent(db: State, takeover: Takeover) -> Change {
  Takeover { was, became, made, .. } = takeover
  change(db, made, :parent, with_home(was.name, was.home), with_home(became.name, became.home))
}

// A sibling's name isn't on this child's form, so a change to it is left out.
fn changes_in(db: State, saved: Correction, child_id: Text, owner: ParentDetails?) -> List<Change> {
  claim lists_correction(result, saved, child_id)

  Correction { was, became, made, .. } = saved
  var found = List<Change>()
  if saved.child_id == child_id and was.child != became.child {
    found.push(change(db, made, :child_name, was.child, became.child))
  }

  if was.parent != became.parent {
    found.push(change(db, made, :parent_name, was.parent, became.parent, owner))
  }

  if was.home != became.home {
    found.push(change(db, made, :home, was.home, became.home, owner))
  }

  found
}

fn change(
  db: State,
  stamp: Stamp,
  detail: Detail,
  was: Text,
  became: Text,
  owner: ParentDetails? = none,
) -> Change {
  Change {
    detail,
    was,
    became,
    staff_name: account.name_of(db, stamp.staff_id),
    at: stamp.at,
    whose: owner,
  }
}

spec fn lists_changes(listed: [Change], db: State, child_id: Text, child: Child) -> Bool {
  (every it in child.takeovers { lists_takeover(listed, it) }) and every parent_id: Text {
    if child.has_had(parent_id) { lists_corrections(listed, db, child_id, parent_id) }
  }
}

spec fn lists_takeover(listed: [Change], takeover: Takeover) -> Bool {
  Takeover { was, became, .. } = takeover
  lists(listed, :parent, with_home(was.name, was.home), with_home(became.name, became.home))
}

spec fn lists_corrections(listed: [Change], db: State, child_id: Text, parent_id: Text) -> Bool {
  every number: Int {
    if db.saved_correction(parent_id, number) is some(saved) {
      lists_correction(listed, saved, child_id)
    }
  }
}

spec fn lists_correction(listed: [Change], saved: Correction, child_id: Text) -> Bool {
  lists(listed, :parent_name, saved.was.parent, saved.became.parent)
    and lists(listed, :home, saved.was.home, saved.became.home)
    and (saved.child_id != child_id
      or lists(listed, :child_name, saved.was.child, saved.became.child))
}

spec fn lists(listed: [Change], detail: Detail, was: Text, became: Text) -> Bool {
  was == became or any it in listed {
    it.detail == detail and it.was == was and it.became == became
  }
}

pub fn heard_at(db: State, saved: Reading) -> Heard? {
  wording = db.wording((try saved.attempts.last()).wording_id)
  Heard { language: wording.language, text: wording.script.text }
}

// A reading's parts can only be added in this order, but a no may be repeated before its witness
// or after.
pub fn events(db: State, saved: Reading) -> List<Event> {
  var found = saved.attempts.map(attempt => {
    spoken = db.wording(attempt.wording_id).language
    event(db, attempt.asked, :asked(spoken, attempt.reply, attempt.is_correct))
  })

  if saved.yes is some(yes) { found += answer_events(db, yes, :yes, []) }
  if saved.set_aside is some(stamp) { found.push(event(db, stamp, :set_aside)) }
  if saved.ended is some(ending) and ending.cause is :change_of_parent {
    found.push(event(db, ending.made, :ended_by_change(saved.yes is not none)))
  }

  if saved.no is some(no) { found += answer_events(db, no, :no, saved.repeated_nos) }
  found
}

fn answer_events(db: State, answer: Answer, choice: Choice, repeats: [Stamp]) -> List<Event> {
  var found: List<Event> = [event(db, answer.recorded, :recorded(choice))]
  found += repeats.map(stamp => event(db, stamp, :recorded(choice)))
  if answer.witnessed is some(stamp) {
    earlier_repeats = repeats.count(repeat => repeat.at < stamp.at)
    found.insert(1 + earlier_repeats, event(db, stamp, :witnessed(choice)))
  }

  found
}

fn event(db: State, stamp: Stamp, what: Action) -> Event {
  Event { staff_name: account.name_of(db, stamp.staff_id), at: stamp.at, what }
}
