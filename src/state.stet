// What the server saves, and the rules that every change to it has to follow.
part on_record
part start_checks

import server/members
import server/private_rows { Private }
import server/saved_state
import server/store
import ../share/language { Language }
import ./consent_form { Name, Section, Wording }
import ./reading { Attempt, Reading, Stamp, Standing }
import ./record_rules
import ./roles { Role }
import ../share/same_words

// `home` is their division and line room, which tells apart two parents with the same name.
pub data Parent { name: Name, home: Name, language: Language }

// A parent, by the name and home that they had at the time.
pub data Adult { id: Text, name: Name, home: Name }

// One change of who answers for a child. `order` is an id, so it sorts after earlier changes and
// corrections, whatever the clock says.
pub data Takeover { was: Adult, became: Adult, made: Stamp, order: Text }

// `parent_id` is who answers for them now.
pub data Child {
  name: Name,
  parent_id: Text,
  has_left: Bool = false,
  takeovers: List<Takeover> = [],
}

pub fn Child.has_had(self, parent_id: Str) -> Bool {
  claim result == (parent_id == @parent_id or any it in @takeovers { it.was.id == parent_id })

  parent_id == @parent_id or @takeovers.any(it => it.was.id == parent_id)
}

// While this is false, as it is for most children, every reading of theirs is the present parent's
// (`readings_are_under_parents`). So a query can skip finding out whose each is.
pub fn Child.has_changed_parent(self) -> Bool { not @takeovers.is_empty() }

// Everyone else who has answered for them, once each.
pub fn Child.earlier_parent_ids(self) -> List<Text> {
  claim every id: Text { result.has(id) == (@has_had(id) and id != @parent_id) }

  var ids = List<Text>()
  for takeover in @takeovers {
    if takeover.was.id != @parent_id and not ids.has(takeover.was.id) { ids.push(takeover.was.id) }
  }

  ids
}

pub fn Child.first_parent_id(self) -> Text { @takeovers.first()?.was.id else @parent_id }

// The words that say whose form it is.
pub data Names { child: Name, parent: Name, home: Name }

// One save that changed any of those, on this child's form. `order` is as for a Takeover, but is
// empty if this was saved before parents could change.
pub data Correction { child_id: Text, was: Names, became: Names, made: Stamp, order: Text = "" }

pub data ReadingIndexes { child_and_section: store.Index<(Text, Text)> }

pub ReadingIndexes is store.Indexes<Text, Private<Reading>> {
  fn add_keys(edit self, _id: Text, stored: Private<Reading>) {
    row = stored.read_for_index(@child_and_section)
    @child_and_section.add((row.child_id, row.section_id))
  }
}

pub type State {
  pub names: store.Table<Text, Name> = store.Table(),  // the staff's, by account id
  pub sections: store.Table<Text, Section> = store.Table(),
  pub wordings: store.Table<Text, Wording> = store.Table(),

  // The owner of each of these rows is a parent's id, which for a reading is whoever gave it.
  // Exports read them through access.stet.
  pub parents: store.Table<Text, Private<Parent>> = store.Table(),
  pub children: store.Table<Text, Private<Child>> = store.Table(),
  pub readings: store.Table<Text, Private<Reading>, store.InMemory, ReadingIndexes> = store.Table(),

  // A family's are numbered from 0, under the parent's id, so their order doesn't go by the clock.
  pub corrections: store.Table<(Text, Int), Private<Correction>> = store.Table(),
}

pub State is store.Tables

pub fn State.wording(self, id: Str) -> Wording {
  @wordings.get(id) else panic("a wording is never removed")
}

// The id of the parent whose reading it is.
pub fn State.giver_of(self, reading_id: Str) -> Text {
  @readings.get(reading_id)?.owner else panic("a reading is never removed")
}

pub fn State.sections_in_order(self) -> List<(Text, Section)> {
  claim every id: Text {
    @sections.row(id) is none or any (listed, _) in result { listed == id }
  }

  @sections.all().to_list().sorted_by(((_, section)) => section.position)
}

pub fn State.readings_for(self, child_id: Str, section_id: Str) -> List<(Text, Private<Reading>)> {
  // The index gives all of this child's readings of this section, and no others, in order of id.
  claim every (id, stored) in result {
    identical(@readings.row(id), some(stored)) and @saved_for(id, child_id, section_id) is not none
  }

  claim every id: Text {
    if @saved_for(id, child_id, section_id) is not none {
      any (listed, _) in result { listed == id }
    }
  }

  claim every i in 0..result.size {
    every j in i + 1..result.size { result[i].0 < result[j].0 }
  }

  @readings.all_with_key(it => it.child_and_section, (child_id, section_id)).to_list()
}

pub fn State.last_reading_id(self) -> Text? {
  claim if result is some(last) { @readings.row(last) is not none }
  claim every id: Text {
    @readings.row(id) is none or (result is some(last) and id <= last)
  }

  @readings.all().reversed().limit(1).keys().first()
}

pub fn State.next_correction_key(self, parent_id: Text) -> (Text, Int) {
  (parent_id, @corrections.count_under(parent_id))
}

pub const database = saved_state.Database<State>.new()

// Staff sign in with an email address that they've shown is theirs. Their session is in a cookie.
pub const store_options: saved_state.Options = saved_state.Options {
  members: members.Options {
    token_transport: :cookie,
    names: :confirmed_emails,
    top_role: Role.supervisor.rank(),  // so that a supervisor who leaves can be removed by another
  },
}

pub State is saved_state.Stored {
  keeps_members = true
  keeps_jobs = true
  staff_role = Role.supervisor.rank()

  // This runs after every change. If a rule is broken, nothing is saved. A `keeps_rule` is also
  // proved of every route, by the `proved require` after it. The prover doesn't follow that pair
  // into a helper, so it's written out each time.
  fn rules(before: State, after: State, edit tx: saved_state.Tx) {
    // A new table won't compile until it's listed here. Give it its rules too.
    State {
      names: _,
      sections: _,
      wordings: _,
      parents: _,
      children: _,
      readings: _,
      corrections: _,
    } = after

    staff_rules(before, after, edit tx)
    form_rules(before, after, edit tx)
    family_rules(before, after, edit tx)
    reading_rules(before, after, edit tx)

    // These read every row, so they're proved and have no guard.
    if not tx.skips_proof {
      proved require if before.is_valid() { after.keeps_first_attempts(before) }
      proved require if before.is_valid() { after.moves_end_every_yes(before) }
    }
  }

  // This also runs after every change, and a new release runs it on the rows that it starts with.
  fn invariants(before: State, after: State, edit checks: saved_state.Checks) {
    // A start has an empty `before`, and tests every row. Each later change is proved instead.
    is_proved = before.readings.size() > 0
    one_is_live = is_proved or earlier_readings_are_over(after)
    checks.guard_rule("only a child's latest reading of a section is live", one_is_live)
    under_parents = is_proved or owners_are_parents(after)
    checks.guard_rule(
      "a live reading is the present parent's, and any other is a parent's",
      under_parents,
    )
    have_begun = is_proved or readings_have_begun(after)
    checks.guard_rule("a reading begins with a reply or a no", have_begun)

    // `have_passed` implies the three results above, but the proof of a start needs them named.
    if one_is_live and under_parents and have_begun and checks.have_passed() {
      proved require if before.is_valid() { after.is_valid() }
    }
  }
}

fn is_by_supervisor(tx: saved_state.Tx) -> Bool { tx.role >= Role.supervisor.rank() }

fn inside<T>(stored: Private<T>) -> read T {
  stored.read(private_rows.read_as(stored.owner)) else panic("that's the row's own Reader")
}

// ## The staff

fn staff_rules(before: State, after: State, edit tx: saved_state.Tx) {
  only_own_name = after.names.all_changes(before.names, (id, _, _) => id == tx.user_id)
  tx.guard_rule("only a supervisor names other staff", is_by_supervisor(tx) or only_own_name)

  // This isn't an invariant, since saved namesakes stay. A supervisor who's added at start-up
  // names themselves, and is never refused.
  no_new_namesake = after.names.all_changes(before.names, (id, old_name, new_name) => {
    key = same_words.key(new_name else return true)
    is_kept = if old_name is some(name) { same_words.key(name) == key } else { id == tx.user_id }
    is_kept or after.names.all().values().count(name => same_words.key(name) == key) == 1
  })

  tx.guard_rule("nobody is given another staff member's name", no_new_namesake)
}

// ## The consent form

fn form_rules(before: State, after: State, edit tx: saved_state.Tx) {
  form_is_untouched = after.sections.all_changes(before.sections, (_, _, _) => false)
    and after.wordings.all_changes(before.wordings, (_, _, _) => false)
  may_write = is_by_supervisor(tx) or form_is_untouched
  kept_may_write = tx.keeps_rule("only a supervisor writes the form", may_write)
  proved require kept_may_write

  wordings_stay = after.wordings.all_old_rows(before.wordings, _ => false)
  kept_wordings_stay = tx.keeps_rule("the words that were read are never changed", wordings_stay)
  proved require kept_wordings_stay
}

// ## Families

fn family_rules(before: State, after: State, edit tx: saved_state.Tx) {
  only_enrols = after.parents.all_old_rows(before.parents, _ => false)
    and after.children.all_old_rows(before.children, _ => false)
    and after.corrections.all_changes(before.corrections, (_, _, _) => false)
  may_edit = is_by_supervisor(tx) or only_enrols
  kept_may_edit = tx.keeps_rule("only a supervisor changes a family", may_edit)
  proved require kept_may_edit

  made = Stamp { staff_id: tx.user_id, at: tx.now }
  moves_traced = after.children.all_changes(before.children, (_, old_row, new_row) => {
    later = inside(new_row else return false)
    earlier = inside(old_row else return later.takeovers.is_empty())
    (later.parent_id == earlier.parent_id and later.takeovers == earlier.takeovers)
      or adds_takeover(after, earlier, later, made)
  })

  kept_moves_traced =
    tx.keeps_rule("a child and each change of parent stay on record", moves_traced)
  proved require kept_moves_traced

  all_signed = after.corrections.all_changes(before.corrections, (_, old_row, new_row) => {
    old_row is none and new_row is some(added) and inside(added).made == made
  })

  kept_all_signed = tx.keeps_rule("a correction is signed, and kept for good", all_signed)
  proved require kept_all_signed

  renames_traced = parents_are_traced(before, after) and children_are_traced(before, after)
  kept_renames_traced =
    tx.keeps_rule("a name or a home changes only with a correction", renames_traced)
  proved require kept_renames_traced
}

fn adds_takeover(after: State, earlier: Child, later: Child, made: Stamp) -> Bool {
  count = earlier.takeovers.size
  later.takeovers.size == count + 1
    and later.takeovers[..count] == earlier.takeovers
    and later.takeovers[count].made == made
    and adult(after, earlier.parent_id) == later.takeovers[count].was
    and adult(after, later.parent_id) == later.takeovers[count].became
}

fn adult(db: State, id: Text) -> Adult? {
  parent = inside(try db.parents.get(id))
  Adult { id, name: parent.name, home: parent.home }
}

fn parents_are_traced(before: State, after: State) -> Bool {
  after.parents.all_changes(before.parents, (id, old_row, new_row) => {
    earlier = inside(old_row else return true)
    later = inside(new_row else return false)
    if later.name == earlier.name and later.home == earlier.home { return true }
    added_correction(before, after, id) is some(added)
      and (added.was.parent, added.was.home) == (earlier.name, earlier.home)
      and (added.became.parent, added.became.home) == (later.name, later.home)
  })
}

fn children_are_traced(before: State, after: State) -> Bool {
  after.children.all_changes(before.children, (id, old_row, new_row) => {
    earlier = inside(old_row else return true)
    later = inside(new_row else return false)
    if later.name == earlier.name { return true }
    added_correction(before, after, earlier.parent_id) is some(added)
      and added.child_id == id
      and (added.was.child, added.became.child) == (earlier.name, later.name)
  })
}

fn added_correction(before: State, after: State, parent_id: Text) -> Correction? {
  key = before.next_correction_key(parent_id)
  if before.corrections.has(key) { return none }
  inside(try after.corrections.get(key))
}

// ## Readings

fn reading_rules(before: State, after: State, edit tx: saved_state.Tx) {
  givers_stay = after.readings.all_changes(before.readings, (_, old_row, new_row) => {
    old_row is none or new_row?.owner == old_row?.owner
  })

  kept_givers_stay = tx.keeps_rule("a reading stays under the parent who gave it", givers_stay)
  proved require kept_givers_stay

  only_adds = all_readings(before, after, (earlier, later) => {
    record_rules.only_adds(earlier, later, tx.user_id)
  })

  kept_only_adds = tx.keeps_rule("the record is only added to, in one's own name", only_adds)
  proved require kept_only_adds

  marks_true = all_readings(before, after, (earlier, later) => {
    record_rules.marks_truly(earlier, later, after.wordings)
  })

  kept_marks_true = tx.keeps_rule("only the section's right reply is marked correct", marks_true)
  proved require kept_marks_true

  // "Latest" and "first" go by id.
  last_id = before.last_reading_id()
  in_order = after.readings.all_changes(before.readings, (id, old_row, _) => {
    old_row is not none or not (last_id is some(last) and id <= last)
  })

  kept_in_order = tx.keeps_rule("a new reading's id sorts after every saved one", in_order)
  proved require kept_in_order
}

// Tests each reading that has changed. A new one is compared with a blank, and a removed one fails.
fn all_readings(before: State, after: State, rule: fn(Reading, Reading) -> Bool) -> Bool {
  after.readings.all_changes(before.readings, (_, old_row, new_row) => {
    later = inside(new_row else return false)
    if old_row is some(previous) {
      rule(inside(previous), later)
    } else {
      rule(Reading { child_id: later.child_id, section_id: later.section_id }, later)
    }
  })
}
