// How a supervisor writes the consent form.
import calls { Edit }
import server/backend { Tx }
import ../share/language { Language }
import ./access
import ./consent_form { Name, Script, Section, Wording }
import ./roles { Supervisor }
import ../share/same_words
import ./state { State }
import ./suggested

// What a section is called. The page shows the one that suits its reader's language.
pub data Heading { name: Text, tamil: Text, sinhala: Text }

pub fn heading_of(db: State, section: Section) -> Heading {
  Heading {
    name: section.name,
    tamil: db.wording(section.tamil_id).script.title,
    sinhala: db.wording(section.sinhala_id).script.title,
  }
}

pub data ListedSection { key id: Text, heading: Heading, is_retired: Bool }

export query list(_: Supervisor, db: State) -> List<ListedSection> {
  db.sections_in_order().map(((id, section)) => ListedSection {
    id,
    heading: heading_of(db, section),
    is_retired: section.is_retired,
  })
}

// A section is written in both languages at once, so no parent meets one that isn't in theirs.
pub data NewSection { name: Name, tamil: Script, sinhala: Script }

export mutation add(_: Supervisor, edit db: State, edit tx: Tx, section: NewSection) -> Text {
  check_replies_differ(section.tamil)
  check_replies_differ(section.sinhala)
  add_section(edit db, edit tx, section)
}

export mutation add_suggested(_: Supervisor, edit db: State, edit tx: Tx) {
  if db.sections.size() > 0 { fail calls.invalid("The form already has sections.") }
  for section in suggested.all() { _ = add_section(edit db, edit tx, section) }
}

fn add_section(edit db: State, edit tx: Tx, section: NewSection) -> Text {
  id = tx.new_id()
  tamil_id = add_wording(edit db, edit tx, id, :tamil, 1, section.tamil)
  sinhala_id = add_wording(edit db, edit tx, id, :sinhala, 1, section.sinhala)
  position = db.sections.size()
  db.sections.insert(id, Section { name: section.name, position, tamil_id, sinhala_id })
  id
}

fn add_wording(
  edit db: State,
  edit tx: Tx,
  section_id: Str,
  language: Language,
  version: Int,
  script: Script,
) -> Text {
  id = tx.new_id()
  db.wordings.insert(id, Wording { section_id, language, version, written_at: tx.now, script })
  id
}

// If a wrong reply read the same as the right one, a caregiver couldn't tell which to pick.
fn check_replies_differ(script: Script) {
  replies = script.replies().map(reply => same_words.key(reply))
  if Set.of(replies).size < replies.size {
    fail calls.invalid("Each of a question's replies has to be different.")
  }
}

export mutation rewrite(
  _: Supervisor,
  edit db: State,
  edit tx: Tx,
  id: Text,
  language: Language,
  change: Edit<Script>,
) -> Script {
  var section = access.section(db, id)
  current = db.wording(section.wording_id(language))
  script = change.over(current.script)
  check_replies_differ(script)

  // A new version's rate starts from nothing, so saving the same words mustn't make one.
  if script == current.script { return script }

  wording_id = add_wording(edit db, edit tx, id, language, current.version + 1, script)
  match language {
    :tamil => section.tamil_id = wording_id
    :sinhala => section.sinhala_id = wording_id
  }

  db.sections.put(id, section)
  script
}

export mutation set_retired(_: Supervisor, edit db: State, id: Text, is_retired: Bool) {
  db.sections.put(id, Section { ..access.section(db, id), is_retired })
}

// Puts a section just before another, or else at the end.
export mutation move(_: Supervisor, edit db: State, id: Text, before: Text?) {
  moved = access.section(db, id)
  var order = db.sections_in_order().filter(((other, _)) => other != id)
  order.insert(order.find_where(((other, _)) => before == other) else order.size, (id, moved))
  for position, (section_id, section) in order {
    db.sections.put(section_id, Section { ..section, position })
  }
}
