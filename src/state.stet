// What the server saves, and the rules that every change to it has to follow.
import server/members
import server/saved_state
import server/store
import ./consent_form { Name, Section, Wording }
import ./roles { Role }

pub type State {
  pub names: store.Table<Text, Name> = store.Table(),  // the staff's, by account id
  pub sections: store.Table<Text, Section> = store.Table(),
  pub wordings: store.Table<Text, Wording> = store.Table(),
}

pub State is store.Tables

pub fn State.wording(self, id: Str) -> Wording {
  @wordings.get(id) else panic("a wording is never removed")
}

pub fn State.sections_in_order(self) -> List<(Text, Section)> {
  @sections.all().to_list().sorted_by(((_, section)) => section.position)
}

pub const database = saved_state.Database<State>.new()

// Staff sign in with an email address that they've shown is theirs. Their session is in a cookie.
pub const store_options: saved_state.Options = saved_state.Options {
  members: members.Options {
    token_transport: :cookie,
    names: :confirmed_emails,
    top_role: Role.supervisor.rank(),  // so that a supervisor who leaves can be removed by another
  },
}

pub State is saved_state.Stored {
  keeps_members = true
  keeps_jobs = true
  staff_role = Role.supervisor.rank()

  // This runs after every change. If a rule is broken, nothing is saved.
  fn rules(before: State, after: State, edit tx: saved_state.Tx) {
    State { names, sections, wordings } = after
    is_supervisor = tx.role >= Role.supervisor.rank()

    same_names = names.all_changes(before.names, (id, _, _) => id == tx.user_id)
    tx.guard_rule("only a supervisor names other staff", is_supervisor or same_names)

    same_form = sections.all_changes(before.sections, (_, _, _) => false)
      and wordings.all_changes(before.wordings, (_, _, _) => false)
    kept_form = tx.keeps_rule("only a supervisor writes the form", is_supervisor or same_form)
    proved require kept_form

    same_wordings = wordings.all_old_rows(before.wordings, _ => false)
    kept_wordings = tx.keeps_rule("the words that were read are never changed", same_wordings)
    proved require kept_wordings
  }
}
