// The answers that are waiting for a witness.
import calls { Seen }
import server/backend { Tx, User }
import ./access
import ./account
import ./consent
import ./families { ListedParent, ParentDetails }
import ./reading { Choice, last_answered }
import ./records { Heard }
import ./sections { Heading }
import ./state { Child, State }

pub data WaitingAnswer {
  key reading_id: Text,
  heading: Heading,
  choice: Choice,
  whose: ParentDetails?,  // once the child has had two parents
  heard: Heard?,
  recorded_by: Text,
  recorded_at: Moment,
  may_witness: Bool,
  is_listed: Bool,  // under "I heard all of these"
}

pub data WaitingChild {
  key id: Text,
  name: Text,
  parent: ParentDetails,
  answers: List<WaitingAnswer>,
}

export query waiting(user: User, db: State) -> List<WaitingChild> {
  var found = List<WaitingChild>()
  for (id, child) in access.children(db, user) {
    answers = waiting_answers(db, user, id, child)
    if answers.is_empty() { continue }
    parent = families.details_of(access.parent(db, user, child.parent_id))
    found.push(WaitingChild { id, name: child.name, parent, answers })
  }

  found
}

// How many answers this user could witness.
export query count_for_me(user: User, db: State) -> Int {
  waiting(user, db).sum(child => child.answers.count(answer => answer.may_witness))
}

pub data ListedAnswer { key reading_id: Text, heading: Heading, choice: Choice }

// The present parent's waiting answers that one witness may confirm, in the form's order.
pub data AnswerList {
  child_id: Text,
  child_name: Text,
  parent: ListedParent,
  answers: List<ListedAnswer>,
}

export query answer_list(user: User, db: State, child_id: Text) -> AnswerList {
  child = access.child(db, user, child_id)
  answers = waiting_answers(db, user, child_id, child)
    .filter(it => it.is_listed)
    .map(it => ListedAnswer { reading_id: it.reading_id, heading: it.heading, choice: it.choice })
  parent = families.listed(db, user, child.parent_id)
  AnswerList { child_id, child_name: child.name, parent, answers }
}

// This is one change to the store, so if it fails, no answer is witnessed.
export mutation confirm_list(user: User, edit db: State, edit tx: Tx, shown: Seen<AnswerList>) {
  // An answer that has arrived since makes no difference, and nor does a new order of sections.
  current = answer_list(user, db, shown.value.child_id)
  still_waiting = shown.value.answers.filter(it => current.answers.has(it))
  shown.check_unchanged(
    AnswerList { ..current, answers: still_waiting },
    message: "Nothing was confirmed, because the list has changed. Please look at it again.",
  )

  for answer in shown.value.answers {
    consent.witness(user, edit db, edit tx, answer.reading_id, answer.choice)
  }
}

fn waiting_answers(db: State, user: User, child_id: Str, child: Child) -> List<WaitingAnswer> {
  var found = List<WaitingAnswer>()
  for (section_id, section) in db.sections_in_order() {
    history = access.readings(db, user, child_id, section_id)
    (reading_id, current) = last_answered(history) else continue
    :waiting(choice) = current.stage() else continue
    answer = current.answer() else continue
    may_witness = current.may_witness(user.id)
    is_present_parents = child.takeovers.is_empty() or db.giver_of(reading_id) == child.parent_id
    found.push(WaitingAnswer {
      reading_id,
      heading: sections.heading_of(db, section),
      choice,
      whose: records.whose_reading(db, user, child, reading_id),
      heard: records.heard_at(db, current),
      recorded_by: account.name_of(db, answer.recorded.staff_id),
      recorded_at: answer.recorded.at,
      may_witness,
      is_listed: may_witness and is_present_parents,
    })
  }

  found
}
