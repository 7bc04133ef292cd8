// The answers that are waiting for a witness.
import calls { Seen }
import server/backend { Tx, User }
import ./access
import ./account
import ./consent { gains_witness }
import ./families { ListedParent, ParentDetails }
import ./reading { Choice, Stamp, last_answered }
import ./records { Heard }
import ./sections { Heading }
import ./state { Child, State }

pub data WaitingAnswer {
  key reading_id: Text,
  heading: Heading,
  choice: Choice,
  whose: ParentDetails?,  // once the child has had two parents
  heard: Heard?,
  recorded_by: Text,
  recorded_at: Moment,
  may_witness: Bool,
  is_listed: Bool,  // under "I heard all of these"
}

pub data WaitingChild {
  key id: Text,
  name: Text,
  parent: ParentDetails,
  answers: List<WaitingAnswer>,
}

export query waiting(user: User, db: State) -> List<WaitingChild> {
  var found = List<WaitingChild>()
  for (id, child) in access.children(db, user) {
    answers = waiting_answers(db, user, id, child)
    if answers.is_empty() { continue }
    parent = families.parent_details(db, user, child.parent_id)
    found.push(WaitingChild { id, name: child.name, parent, answers })
  }

  found
}

// How many answers this user could witness.
export query count_for_me(user: User, db: State) -> Int {
  waiting(user, db).sum(child => child.answers.count(answer => answer.may_witness))
}

pub data ListedAnswer { key reading_id: Text, heading: Heading, choice: Choice }

// The present parent's waiting answers that one witness may confirm, in the form's order.
pub data AnswerList {
  child_id: Text,
  child_name: Text,
  parent: ListedParent,
  answers: List<ListedAnswer>,
}

export query answer_list(user: User, db: State, child_id: Text) -> AnswerList {
  claim if succeeds and db.is_valid() {
    every it in result.answers {
      is_present_parents_answer(db, it.reading_id, child_id, it.heading)
    }
  }

  child = access.child(db, user, child_id)
  answers = waiting_answers(db, user, child_id, child)
    .filter(it => it.is_listed)
    .map(it => ListedAnswer { reading_id: it.reading_id, heading: it.heading, choice: it.choice })
  parent = families.listed(db, user, child.parent_id)
  AnswerList { child_id, child_name: child.name, parent, answers }
}

// This is one change to the store, so if it fails, no answer is witnessed.
export mutation confirm_list(user: User, edit db: State, edit tx: Tx, shown: Seen<AnswerList>) {
  spec witnessed = Stamp { staff_id: (old tx).user_id, at: (old tx).now }

  // Every answer on the list is witnessed, as the yes or no that it showed, and no other changes.
  claim if succeeds { witnesses_just(shown.value.answers, old db, db, witnessed) }

  // They're all this child's, from the present parent, and for the sections that were shown.
  claim if succeeds {
    (old db).saved_child(shown.value.child_id)?.parent_id == shown.value.parent.id
      and if (old db).is_valid() {
        every it in shown.value.answers {
          is_present_parents_answer(old db, it.reading_id, shown.value.child_id, it.heading)
        }
      }
  }

  // No child gets a permission unless the witness was shown a yes for it.
  claim if succeeds {
    every child_id: Text {
      every section_id: Text {
        if db.has_permission(child_id, section_id)
            and not (old db).has_permission(child_id, section_id) {
          any it in shown.value.answers {
            it.choice == :yes and db.saved_for(it.reading_id, child_id, section_id) is not none
          }
        }
      }
    }
  }

  // An answer that has arrived since makes no difference, and nor does a new order of sections.
  current = answer_list(user, db, shown.value.child_id)
  still_waiting = shown.value.answers.filter(it => current.answers.has(it))
  shown.check_unchanged(
    AnswerList { ..current, answers: still_waiting },
    message: "Nothing was confirmed, because the list has changed. Please look at it again.",
  )

  witness_each(user, edit db, edit tx, shown.value.answers)
}

fn witness_each(user: User, edit db: State, edit tx: Tx, answers: [ListedAnswer]) {
  spec witnessed = Stamp { staff_id: (old tx).user_id, at: (old tx).now }
  claim identical(db, State { ..old db, readings: db.readings })
  claim identical(tx, old tx)
  claim if succeeds { witnesses_just(answers, old db, db, witnessed) }

  for at, answer in answers {
    invariant identical(db, State { ..old db, readings: db.readings }) and identical(tx, old tx)
    invariant witnesses_just(answers[..at], old db, db, witnessed)

    consent.witness(user, edit db, edit tx, answer.reading_id, answer.choice)
  }
}

spec fn witnesses_just(
  listed: [ListedAnswer],
  before: State,
  after: State,
  witnessed: Stamp,
) -> Bool {
  (every it in listed {
    gains_witness(before, after, it.reading_id, it.choice, witnessed)
  })
    and every id: Text {
      (any it in listed { it.reading_id == id })
        or identical(after.readings.row(id), before.readings.row(id))
    }
}

spec fn is_present_parents_answer(db: State, id: Text, child_id: Str, heading: Heading) -> Bool {
  db.saved(id) is some(given)
    and given.child_id == child_id
    and db.giver(id) == db.saved_child(child_id)?.parent_id
    and db.sections.row(given.section_id) is some(section)
    and heading == sections.heading_of(db, section)
}

fn waiting_answers(db: State, user: User, child_id: Str, child: Child) -> List<WaitingAnswer> {
  claim if succeeds and db.is_valid() and db.saved_child(child_id) == child {
    every it in result {
      if it.is_listed {
        is_present_parents_answer(db, it.reading_id, child_id, it.heading)
      }
    }
  }

  var found = List<WaitingAnswer>()
  for (section_id, section) in db.sections_in_order() {
    history = access.readings(db, user, child_id, section_id)
    (reading_id, current) = last_answered(history) else continue
    :waiting(choice) = current.stage() else continue
    answer = current.answer() else continue
    may_witness = current.may_witness(user.id)

    // If the child has had just one parent, it's theirs, and its row needn't be read again.
    is_present_parents =
      not child.has_changed_parent() or db.giver_of(reading_id) == child.parent_id
    found.push(WaitingAnswer {
      reading_id,
      heading: sections.heading_of(db, section),
      choice,
      whose: records.whose_reading(db, user, child, reading_id),
      heard: records.heard_at(db, current),
      recorded_by: account.name_of(db, answer.recorded.staff_id),
      recorded_at: answer.recorded.at,
      may_witness,
      is_listed: may_witness and is_present_parents,
    })
  }

  found
}
