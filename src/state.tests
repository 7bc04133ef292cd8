// These tests break each rule on purpose. The mutations never do, so nothing else would notice if
// a rule were weakened or removed.

import ./creche { script }
import ./reading { Answer, Attempt, attempt, ended_by, reading_with, stamp }

fn photos() -> Section {
  Section { name: "Photos", position: 0, tamil_id: "ta", sinhala_id: "si" }
}

fn wording(section_id: Str) -> Wording {
  Wording {
    section_id,
    language: :tamil,
    version: 1,
    written_at: Moment.epoch(),
    script: script("Photos"),
  }
}

// Ann has read the section to Kavin's mother, who didn't know the answer.
fn sample_state() -> State {
  var db = State {}
  db.names.insert("devi", "Devi")
  db.names.insert("bo", "Bo")
  db.sections.insert("photos", photos())
  db.wordings.insert("ta", wording("photos"))
  put_names(edit db, enrolled)
  put_reading(edit db, reading_with([attempt("ann", false)]))
  db
}

const enrolled = Names { child: "Kavin", parent: "Selvi", home: "Line 4" }

fn put_names(edit db: State, names: Names) {
  parent = Parent { name: names.parent, home: names.home, language: :tamil }
  db.parents.put("selvi", Private("selvi", parent))
  db.children.put("kavin", Private("selvi", Child { name: names.child, parent_id: "selvi" }))
}

fn put_reading(edit db: State, changed: Reading) { db.readings.put("1", Private("selvi", changed)) }

fn may_save(user_id: Str, changed: Reading) -> Bool {
  is_allowed(user_id, :supervisor, db => put_reading(edit db, changed))
}

fn second_try(added: Attempt) -> Reading { reading_with([attempt("ann", false), added]) }

fn is_allowed(user_id: Str, role: Role, make_edit: fn(edit State)) -> Bool {
  is_allowed_from(sample_state(), user_id, role, make_edit)
}

fn is_allowed_from(before: State, user_id: Str, role: Role, make_edit: fn(edit State)) -> Bool {
  var after = copy before, tx = saved_state.fake_tx(user_id, Moment.epoch(), role.rank())
  make_edit(edit after)
  saved_state.run_rules(before, after, edit tx)
  tx.broken_rule is none
}

test "only a supervisor names other staff" {
  expect is_allowed("ann", :caregiver, db => db.names.put("ann", "Ann"))
  expect not is_allowed("bo", :caregiver, db => db.names.put("ann", "Ann"))
  expect is_allowed("bo", :supervisor, db => db.names.put("ann", "Ann"))
}

test "nobody is given another staff member's name" {
  expect not is_allowed("devi", :supervisor, db => db.names.put("new", " DEVI"))
  expect not is_allowed(each("devi", "bo"), :supervisor, db => db.names.put("bo", "Devi"))
  expect is_allowed("devi", :supervisor, db => db.names.put("bo", each("BO", "Bo P")))
  expect is_allowed("new", :supervisor, db => db.names.put("new", "Devi"))
}

test "only a supervisor writes the form" {
  section = Section { ..photos(), is_retired: true }
  expect is_allowed("ann", :supervisor, db => db.sections.put("photos", section))
  expect not is_allowed("ann", :caregiver, db => db.sections.put("photos", section))
  expect not is_allowed("ann", :caregiver, db => db.wordings.put("new", wording("photos")))
}

test "the words that were read are never changed" {
  expect is_allowed("ann", :supervisor, db => db.wordings.put("new", wording("photos")))
  expect not is_allowed("ann", :supervisor, db => db.wordings.put("ta", wording("walks")))
  expect not is_allowed("ann", :supervisor, db => db.wordings.remove("ta"))
}

test "only a supervisor changes a family" {
  nila = Private("selvi", Child { name: "Nila", parent_id: "selvi" })
  expect is_allowed("ann", :caregiver, db => db.children.put("nila", nila))
  left = Private("selvi", Child { name: "Kavin", parent_id: "selvi", has_left: true })
  expect not is_allowed("ann", :caregiver, db => db.children.put("kavin", left))
  expect is_allowed("ann", :supervisor, db => db.children.put("kavin", left))
}

fn correction_to(became: Names) -> Correction {
  Correction { child_id: "kavin", was: enrolled, became, made: stamp("devi") }
}

fn may_rename(names: Names, trace: Correction?, role: Role = :supervisor) -> Bool {
  is_allowed("devi", role, db => {
    put_names(edit db, names)
    if trace is some(added) { db.corrections.put(("selvi", 0), Private("selvi", added)) }
  })
}

test "a name or a home changes only with a correction" {
  names = each(
    Names { ..enrolled, child: "Kevin" },
    Names { ..enrolled, parent: "SELVI" },
    Names { ..enrolled, home: "Line 5" },
  )

  expect may_rename(names, correction_to(names))
  expect not may_rename(each(copy names, copy enrolled), correction_to(names), role: :caregiver)
  expect not may_rename(names, none)
  expect not may_rename(names, correction_to(enrolled))
  expect not may_rename(names, Correction { ..correction_to(names), was: names })
  expect may_rename(names, Correction { ..correction_to(names), child_id: "nila" })
    == (names.child == "Kavin")
  expect not is_allowed("devi", :supervisor, db => db.parents.remove("selvi"))
}

test "a correction is signed, and kept for good" {
  names = Names { ..enrolled, parent: "Kumari" }
  made = each(stamp("bo"), Stamp { staff_id: "devi", at: Moment.epoch() + 1h })
  expect not may_rename(names, Correction { ..correction_to(names), made })

  var before = sample_state()
  before.corrections.put(("selvi", 0), Private("selvi", correction_to(names)))
  expect not is_allowed_from(before, "devi", :supervisor, db => db.corrections.remove(("selvi", 0)))
  expect not is_allowed_from(before, "devi", :supervisor, db => {
    db.corrections.put(("selvi", 0), Private("selvi", correction_to(enrolled)))
  })
}

test "the record is only added to, in one's own name" {
  expect may_save("bo", second_try(attempt("bo", true)))
  expect not may_save("ann", second_try(attempt("bo", true)))
  expect not may_save("ann", reading_with([attempt("ann", true)]))
  expect not is_allowed("ann", :supervisor, db => db.readings.remove("1"))

  asked = reading_with([attempt("ann", false)])
  expect may_save("ann", Reading { ..asked, no: Answer { recorded: stamp("ann") } })
  expect not may_save("bo", Reading { ..asked, no: Answer { recorded: stamp("ann") } })
  forged = Answer { recorded: stamp("ann"), witnessed: stamp("bo") }
  expect not may_save(each("ann", "bo"), Reading { ..asked, no: forged })
}

test "a no is repeated only in one's own name, and none is lost" {
  first = Reading { ..reading_with([]), no: Answer { recorded: stamp("ann") } }
  second = Reading { ..first, repeated_nos: [stamp("bo")] }
  expect record_rules.only_adds(first, second, "bo")
  expect not record_rules.only_adds(first, second, "ann")
  expect not record_rules.only_adds(second, first, "bo")
  replaced = Reading { ..first, repeated_nos: [stamp("cy"), stamp("cy")] }
  expect not record_rules.only_adds(second, replaced, "cy")
}

test "a reading is ended in one's own name, and its yes then stays as it was" {
  yes = Answer { recorded: stamp("ann") }
  waiting = Reading { ..reading_with([attempt("ann", true)]), yes }
  ended = ended_by("devi", waiting)
  expect record_rules.only_adds(waiting, ended, "devi")
  expect not record_rules.only_adds(waiting, ended, "bo")
  expect record_rules.only_adds(ended, Reading { ..ended, no: yes }, "ann")
  changed = each(
    copy waiting,
    ended_by("bo", waiting),
    Reading { ..ended, yes: Answer { ..yes, witnessed: stamp("bo") } },
    Reading { ..ended, set_aside: stamp("bo") },
  )

  expect not record_rules.only_adds(ended, changed, "bo")
}

test "only the section's right reply is marked correct" {
  right = attempt("ann", true)
  expect not may_save("ann", second_try(Attempt { ..right, reply: :listed("The manager") }))
  expect not may_save("ann", second_try(Attempt { ..right, is_correct: false }))
  expect not is_allowed("ann", :supervisor, db => {
    db.wordings.put("other", wording("walks"))
    put_reading(edit db, second_try(Attempt { ..right, wording_id: "other" }))
  })
}

test "a new reading's id sorts after every saved one" {
  refused = Reading {
    child_id: "kavin",
    section_id: "walks",
    no: Answer { recorded: stamp("ann") },
  }

  expect is_allowed("ann", :caregiver, db => db.readings.put("2", Private("selvi", refused)))
  expect not is_allowed("ann", :caregiver, db => db.readings.put("0", Private("selvi", refused)))
}

// Adds all the rows to an empty State, as a start does, and returns the name of any broken rule.
fn broken_at_start(db: State) -> Text? {
  var tx = saved_state.fake_tx("ann", Moment.epoch(), Role.supervisor.rank())
  saved_state.run_rules(State {}, db, edit tx)
  tx.broken_rule.map(rule => "{rule.text()}")
}

fn with_readings(readings: [Reading]) -> State {
  var db = sample_state()
  for i, saved in readings { db.readings.put("{i + 1}", Private("selvi", saved)) }
  db
}

test "only a child's latest reading of a section is live" {
  (open, answer) = (reading_with([attempt("ann", true)]), Answer { recorded: stamp("ann") })
  live = each(copy open, Reading { ..open, yes: answer })
  over = each(Reading { ..live, no: answer }, Reading { ..live, set_aside: stamp("ann") })
  expect broken_at_start(with_readings([over, over, live])) is none
  expect broken_at_start(with_readings([over, live, each(copy live, copy over)]))
    == "only a child's latest reading of a section is live"

  other_section = Reading { child_id: "kavin", section_id: "walks", no: answer }
  expect broken_at_start(with_readings([live, other_section])) is none
}

const takeover = Takeover {
  was: Adult { id: "selvi", name: "Selvi", home: "Line 4" },
  became: Adult { id: "rani", name: "Rani", home: "Line 7" },
  made: stamp("devi"),
  order: "1",
}

fn give_to_rani(edit db: State, takeovers: [Takeover]) {
  db.parents.put("rani", Private("rani", Parent {
    name: "Rani",
    home: "Line 7",
    language: :sinhala,
  }))

  db.children.put("kavin", Private("rani", Child { name: "Kavin", parent_id: "rani", takeovers }))
  put_reading(edit db, ended_by("devi", reading_with([attempt("ann", false)])))
}

test "a child and each change of parent stay on record" {
  expect is_allowed("devi", :supervisor, db => give_to_rani(edit db, [takeover]))
  expect not is_allowed("devi", :caregiver, db => give_to_rani(edit db, [takeover]))
  expect not is_allowed("devi", :supervisor, db => give_to_rani(edit db, []))
  expect not is_allowed("devi", :supervisor, db => db.children.remove("kavin"))
  untrue = each(
    Takeover { ..takeover, made: stamp("bo") },
    Takeover { ..takeover, was: Adult { ..takeover.was, home: "Line 5" } },
    Takeover { ..takeover, became: takeover.was },
  )

  expect not is_allowed("devi", :supervisor, db => give_to_rani(edit db, [untrue]))
  var moved = sample_state()
  give_to_rani(edit moved, [takeover])
  expect not is_allowed_from(moved, "devi", :supervisor, db => give_to_rani(edit db, [untrue]))
}

test "a reading stays under the parent who gave it" {
  expect not is_allowed("devi", :supervisor, db => {
    give_to_rani(edit db, [takeover])
    db.readings.put("1", Private("rani", reading_with([attempt("ann", false)])))
  })
}

const under_parents = "a live reading is the present parent's, and any other is a parent's"

test "a reading's owner is a parent that its child has had" {
  var db = sample_state()
  expect broken_at_start(db) is none
  (owner, child_id) = each(("kumari", "kavin"), ("kavin", "kavin"), ("selvi", "nobody"))
  asked = Reading { ..reading_with([attempt("ann", false)]), child_id }
  db.readings.put("1", Private(owner, each(copy asked, ended_by("ann", asked))))
  expect broken_at_start(db) == under_parents
}

test "only the present parent's reading is live" {
  var db = sample_state()
  give_to_rani(edit db, [takeover])
  expect owners_are_parents(db)
  put_reading(edit db, reading_with([attempt("ann", false)]))
  expect not owners_are_parents(db)
}

test "a reading begins with a reply or a no" {
  expect broken_at_start(with_readings([reading_with([])]))
    == "a reading begins with a reply or a no"
}
