// What the server saves, and the rules that every change to it has to follow.
part on_record

import server/members
import server/private_rows { Private }
import server/saved_state
import server/store
import ../share/language { Language }
import ./consent_form { Name, Section, Wording }
import ./reading { Reading }
import ./record_rules
import ./roles { Role }

// `home` is their division and line room, which tells apart two parents with the same name.
pub data Parent { name: Name, home: Name, language: Language }

pub data Child { name: Name, parent_id: Text, has_left: Bool = false }

pub data ReadingIndexes { child_and_section: store.Index<(Text, Text)> }

pub ReadingIndexes is store.Indexes<Text, Private<Reading>> {
  fn add_keys(edit self, _id: Text, stored: Private<Reading>) {
    row = stored.read_for_index(@child_and_section)
    @child_and_section.add((row.child_id, row.section_id))
  }
}

pub type State {
  pub names: store.Table<Text, Name> = store.Table(),  // the staff's, by account id
  pub sections: store.Table<Text, Section> = store.Table(),
  pub wordings: store.Table<Text, Wording> = store.Table(),

  // The owner of each of these rows is the parent's id. Exports read them through access.stet.
  pub parents: store.Table<Text, Private<Parent>> = store.Table(),
  pub children: store.Table<Text, Private<Child>> = store.Table(),
  pub readings: store.Table<Text, Private<Reading>, store.InMemory, ReadingIndexes> = store.Table(),
}

pub State is store.Tables

pub fn State.wording(self, id: Str) -> Wording {
  @wordings.get(id) else panic("a wording is never removed")
}

pub fn State.sections_in_order(self) -> List<(Text, Section)> {
  @sections.all().to_list().sorted_by(((_, section)) => section.position)
}

pub const database = saved_state.Database<State>.new()

// Staff sign in with an email address that they've shown is theirs. Their session is in a cookie.
pub const store_options: saved_state.Options = saved_state.Options {
  members: members.Options {
    token_transport: :cookie,
    names: :confirmed_emails,
    top_role: Role.supervisor.rank(),  // so that a supervisor who leaves can be removed by another
  },
}

pub State is saved_state.Stored {
  keeps_members = true
  keeps_jobs = true
  staff_role = Role.supervisor.rank()

  // This runs after every change. If a rule is broken, nothing is saved.
  fn rules(before: State, after: State, edit tx: saved_state.Tx) {
    State { names, sections, wordings, parents, children, readings } = after
    is_supervisor = tx.role >= Role.supervisor.rank()

    same_names = names.all_changes(before.names, (id, _, _) => id == tx.user_id)
    tx.guard_rule("only a supervisor names other staff", is_supervisor or same_names)

    same_form = sections.all_changes(before.sections, (_, _, _) => false)
      and wordings.all_changes(before.wordings, (_, _, _) => false)
    kept_form = tx.keeps_rule("only a supervisor writes the form", is_supervisor or same_form)
    proved require kept_form

    same_wordings = wordings.all_old_rows(before.wordings, _ => false)
    kept_wordings = tx.keeps_rule("the words that were read are never changed", same_wordings)
    proved require kept_wordings

    same_families = parents.all_old_rows(before.parents, _ => false)
      and children.all_old_rows(before.children, _ => false)
    kept_families =
      tx.keeps_rule("only a supervisor changes a family", is_supervisor or same_families)
    proved require kept_families

    only_added_to = all_readings(before, after, (earlier, later) => {
      record_rules.only_adds(earlier, later, tx.user_id)
    })

    kept_record = tx.keeps_rule("the record is only added to, in one's own name", only_added_to)
    proved require kept_record

    marked_truly = all_readings(before, after, (earlier, later) => {
      record_rules.marks_truly(earlier, later, wordings)
    })

    kept_marks = tx.keeps_rule("only the section's right reply is marked correct", marked_truly)
    proved require kept_marks

    // "Latest" and "first" go by id. `new_id` promises this order even if the clock is set back,
    // but has no claim that a proof could use.
    in_order = readings.all_changes(before.readings, (id, old_row, _) => {
      old_row is not none or before.readings.all().after(id).keys().is_empty()
    })

    tx.guard_rule("a new reading's id sorts after every saved one", in_order)
  }
}

// Tests each reading that has changed. A new one is compared with a blank, and a removed one fails.
fn all_readings(before: State, after: State, rule: fn(Reading, Reading) -> Bool) -> Bool {
  after.readings.all_changes(before.readings, (_, old_row, new_row) => {
    stored = new_row else return false
    later = stored.read(private_rows.read_as(stored.owner)) else return false
    if old_row is some(previous) {
      previous.read(private_rows.read_as(previous.owner)) is some(earlier) and rule(earlier, later)
    } else {
      rule(Reading { child_id: later.child_id, section_id: later.section_id }, later)
    }
  })
}
