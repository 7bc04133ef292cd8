// The list at the top of a child's form: each change of parent, and each corrected name or home.
import server/backend { User }
import ../share/parent_label { with_home }
import ./access
import ./account
import ./families { ParentDetails }
import ./reading { Stamp }
import ./state { Child, Correction, State, Takeover }

pub type Detail = child_name | parent_name | home | parent

// One line of the list. `whose` is given for a parent's name or home, once the child has had two
// parents.
pub data Change {
  detail: Detail,
  was: Text,
  became: Text,
  staff_name: Text,
  at: Moment,
  whose: ParentDetails? = none,
}

// The lines for one takeover or one correction, and what they're sorted by. Those that have no
// `order` go by `since`, which follows the clock but never goes back among one parent's.
data Save { order: Text, since: Moment, changes: List<Change> }

// Returns the whole list, oldest first.
pub fn for_child(db: State, user: User, child_id: Text, child: Child) -> List<Change> {
  claim if succeeds { lists_changes(result, db, child_id, child) }

  var saves = child.takeovers.map(it => takeover_save(db, it))
  parent_ids = child.earlier_parent_ids() + [child.parent_id]
  for at, id in parent_ids {
    invariant every it in child.takeovers {
      any save in saves { lists_takeover(save.changes, it) }
    }

    invariant every i in 0..at {
      every number: Int {
        if db.saved_correction(parent_ids[i], number) is some(saved) {
          any save in saves { lists_correction(save.changes, saved, child_id) }
        }
      }
    }

    // A form has no need to say which parent it means until the child has had two.
    whose = if child.has_changed_parent() {
      some(families.parent_details(db, user, id))
    } else {
      none
    }

    saves += correction_saves(db, access.corrections(db, user, id), child_id, whose)
  }

  oldest_first(saves)
}

fn takeover_save(db: State, takeover: Takeover) -> Save {
  Takeover { was, became, made, order } = takeover
  (from, to) = (with_home(was.name, was.home), with_home(became.name, became.home))
  Save { order, since: made.at, changes: [line(db, made, :parent, from, to)] }
}

// `corrections` are one parent's, in the order that they were saved.
fn correction_saves(
  db: State,
  corrections: [Correction],
  child_id: Text,
  whose: ParentDetails?,
) -> List<Save> {
  claim every saved in corrections {
    any save in result { lists_correction(save.changes, saved, child_id) }
  }

  var saves = List<Save>()
  for saved in corrections {
    since = max(saved.made.at, saves.last()?.since else saved.made.at)
    changes = corrected_details(db, saved, child_id, whose)
    saves.push(Save { order: saved.order, since, changes })
  }

  saves
}

// A sibling's name isn't on this child's form, so a change to it is left out.
fn corrected_details(
  db: State,
  saved: Correction,
  child_id: Text,
  whose: ParentDetails?,
) -> List<Change> {
  claim lists_correction(result, saved, child_id)

  Correction { was, became, made, .. } = saved
  var found = List<Change>()
  if saved.child_id == child_id and was.child != became.child {
    found.push(line(db, made, :child_name, was.child, became.child))
  }

  if was.parent != became.parent {
    found.push(line(db, made, :parent_name, was.parent, became.parent, whose))
  }

  if was.home != became.home {
    found.push(line(db, made, :home, was.home, became.home, whose))
  }

  found
}

fn line(
  db: State,
  made: Stamp,
  detail: Detail,
  was: Text,
  became: Text,
  whose: ParentDetails? = none,
) -> Change {
  Change { detail, was, became, staff_name: account.name_of(db, made.staff_id), at: made.at, whose }
}

fn oldest_first(saves: [Save]) -> List<Change> {
  claim every save in saves {
    every it in save.changes {
      any listed in result { listed == it }
    }
  }

  saves.sorted_by(it => (it.order[..], it.since)).flat_map(it => copy it.changes)
}

// ## What the claims mean by a complete list

pub spec fn lists_changes(listed: [Change], db: State, child_id: Text, child: Child) -> Bool {
  (every it in child.takeovers { lists_takeover(listed, it) }) and every parent_id: Text {
    if child.has_had(parent_id) { lists_corrections(listed, db, child_id, parent_id) }
  }
}

spec fn lists_takeover(listed: [Change], takeover: Takeover) -> Bool {
  Takeover { was, became, .. } = takeover
  lists(listed, :parent, with_home(was.name, was.home), with_home(became.name, became.home))
}

spec fn lists_corrections(listed: [Change], db: State, child_id: Text, parent_id: Text) -> Bool {
  every number: Int {
    if db.saved_correction(parent_id, number) is some(saved) {
      lists_correction(listed, saved, child_id)
    }
  }
}

spec fn lists_correction(listed: [Change], saved: Correction, child_id: Text) -> Bool {
  lists(listed, :parent_name, saved.was.parent, saved.became.parent)
    and lists(listed, :home, saved.was.home, saved.became.home)
    and (saved.child_id != child_id
      or lists(listed, :child_name, saved.was.child, saved.became.child))
}

spec fn lists(listed: [Change], detail: Detail, was: Text, became: Text) -> Bool {
  was == became or any it in listed {
    it.detail == detail and it.was == was and it.became == became
  }
}
