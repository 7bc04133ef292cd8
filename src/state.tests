// These tests break each rule on purpose. The mutations never do, so nothing else would notice if
// a rule were weakened or removed.

import ./sections { script }

fn photos() -> Section {
  Section { name: "Photos", position: 0, tamil_id: "ta", sinhala_id: "si" }
}

fn wording(section_id: Str) -> Wording {
  Wording {
    section_id,
    language: :tamil,
    version: 1,
    written_at: Moment.epoch(),
    script: script("Photos"),
  }
}

fn sample_state() -> State {
  var db = State {}
  db.sections.insert("photos", photos())
  db.wordings.insert("ta", wording("photos"))
  db
}

fn is_allowed(user_id: Str, role: Role, make_edit: fn(edit State)) -> Bool {
  before = sample_state()
  var after = copy before, tx = saved_state.fake_tx(user_id, Moment.epoch(), role.rank())
  make_edit(edit after)
  saved_state.run_rules(before, after, edit tx)
  tx.broken_rule is none
}

test "only a supervisor names other staff" {
  expect is_allowed("ann", :caregiver, db => db.names.put("ann", "Ann"))
  expect not is_allowed("bo", :caregiver, db => db.names.put("ann", "Ann"))
  expect is_allowed("bo", :supervisor, db => db.names.put("ann", "Ann"))
}

test "only a supervisor writes the form" {
  section = Section { ..photos(), is_retired: true }
  expect is_allowed("ann", :supervisor, db => db.sections.put("photos", section))
  expect not is_allowed("ann", :caregiver, db => db.sections.put("photos", section))
  expect not is_allowed("ann", :caregiver, db => db.wordings.put("new", wording("photos")))
}

test "the words that were read are never changed" {
  expect is_allowed("ann", :supervisor, db => db.wordings.put("new", wording("photos")))
  expect not is_allowed("ann", :supervisor, db => db.wordings.put("ta", wording("walks")))
  expect not is_allowed("ann", :supervisor, db => db.wordings.remove("ta"))
}
