// The answers that are waiting for a witness.
import server/backend { User }
import ./access
import ./account
import ./families { ParentDetails }
import ./reading { Choice, last_answered }
import ./records { Heard }
import ./sections { Heading }
import ./state { Child, State }

pub data WaitingAnswer {
  key reading_id: Text,
  heading: Heading,
  choice: Choice,
  whose: ParentDetails?,  // once the child has had two parents
  heard: Heard?,
  recorded_by: Text,
  recorded_at: Moment,
  may_witness: Bool,
}

pub data WaitingChild {
  key id: Text,
  name: Text,
  parent: ParentDetails,
  answers: List<WaitingAnswer>,
}

export query waiting(user: User, db: State) -> List<WaitingChild> {
  var found = List<WaitingChild>()
  for (id, child) in access.children(db, user) {
    answers = waiting_answers(db, user, id, child)
    if answers.is_empty() { continue }
    parent = families.details_of(access.parent(db, user, child.parent_id))
    found.push(WaitingChild { id, name: child.name, parent, answers })
  }

  found
}

// How many answers this user could witness.
export query count_for_me(user: User, db: State) -> Int {
  waiting(user, db).sum(child => child.answers.count(answer => answer.may_witness))
}

fn waiting_answers(db: State, user: User, child_id: Str, child: Child) -> List<WaitingAnswer> {
  var found = List<WaitingAnswer>()
  for (section_id, section) in db.sections_in_order() {
    history = access.readings(db, user, child_id, section_id)
    (reading_id, current) = last_answered(history) else continue
    :waiting(choice) = current.stage() else continue
    answer = current.answer() else continue
    found.push(WaitingAnswer {
      reading_id,
      heading: sections.heading_of(db, section),
      choice,
      whose: records.whose_reading(db, user, child, reading_id),
      heard: records.heard_at(db, current),
      recorded_by: account.name_of(db, answer.recorded.staff_id),
      recorded_at: answer.recorded.at,
      may_witness: current.may_witness(user.id),
    })
  }

  found
}
