pub fn stamp(staff_id: Str) -> Stamp { Stamp { staff_id, at: Moment.epoch() } }

pub fn attempt(staff_id: Str, is_correct: Bool) -> Attempt {
  reply: Reply = if is_correct { :listed("The parent") } else { :unsure }
  Attempt { asked: stamp(staff_id), wording_id: "ta", reply, is_correct }
}

pub fn reading_with(attempts: [Attempt]) -> Reading {
  Reading { child_id: "kavin", section_id: "photos", attempts }
}

fn waiting_yes() -> Reading {
  var reading = reading_with([attempt("ann", false), attempt("bo", true)])
  reading.say_yes(stamp("cy"))
  reading
}

test "a yes needs the latest reply to be correct" {
  var reading = reading_with([])
  expect reading.say_yes(stamp("ann")) fails _
  reading.add_attempt(attempt("ann", true))
  reading.add_attempt(attempt("ann", false))
  expect reading.say_yes(stamp("ann")) fails _
  reading.add_attempt(attempt("ann", true))
  reading.say_yes(stamp("ann"))
  expect reading.stage() == :waiting(:yes)
}

test "the witness is nobody who read, even unsuccessfully, or who recorded the answer" {
  var reading = waiting_yes()
  expect reading.witness(:yes, stamp(each("ann", "bo", "cy"))) fails e and e.kind is :forbidden
  reading.witness(:yes, stamp("di"))
  expect reading.stage() == :witnessed(:yes)
}

test "a no ends a permission at once, and its witness is no reader either" {
  var reading = waiting_yes()
  reading.witness(:yes, stamp("di"))
  reading.say_no(stamp("di"))
  expect reading.stage() == :waiting(:no)
  expect reading.witness(:no, stamp(each("ann", "bo", "di"))) fails e and e.kind is :forbidden
  reading.witness(:no, stamp("ed"))
  reading.say_no(stamp("ann"))
  expect reading.stage() == :witnessed(:no)
}

test "a yes that's been set aside can't be witnessed, but the parent can still say no" {
  var reading = waiting_yes()
  reading.put_aside(stamp("di"))
  expect reading.witness(:yes, stamp("di")) fails _
  reading.say_no(stamp("ann"))
  expect reading.stage() == :waiting(:no)
}

test "a no stands while the section is read again, and while a yes is offered to the witness" {
  var refused = reading_with([])
  refused.say_no(stamp("ann"))
  understood: History = [("first", refused), ("second", reading_with([attempt("ann", true)]))]
  agreed: History = [("first", refused), ("second", waiting_yes())]
  expect deciding([]) is none and last_answered([]) is none
  expect deciding(understood) == refused and last_answered(understood)?.0 == "first"
  expect deciding(agreed) == refused and last_answered(agreed)?.0 == "second"
}

pub fn ended_by(staff_id: Str, reading: Reading) -> Reading {
  Reading { ..reading, ended: Ending { cause: :change_of_parent, made: stamp(staff_id) } }
}

test "a reading that has ended takes no yes and no witness, but still takes a no" {
  var reading = ended_by("di", each(reading_with([attempt("ann", true)]), waiting_yes()))
  expect reading.stage() == :unread and not reading.is_open()
  expect reading.say_yes(stamp("ann")) fails _
  expect reading.witness(:yes, stamp("ed")) fails _
  reading.say_no(stamp("ann"))
  expect reading.stage() == :waiting(:no)
}

test "a no outlasts a waiting yes that has ended, but doesn't come back after a witnessed one" {
  var refused = reading_with([]), agreed = waiting_yes()
  refused.say_no(stamp("ann"))
  waited: History = [("first", refused), ("second", ended_by("di", agreed))]
  expect standing_of(waited) == Standing { stage: :waiting(:no), is_yes_waiting: false }
  expect last_answered(waited)?.0 == "first"

  agreed.witness(:yes, stamp("di"))
  var ended = ended_by("di", agreed)
  if each(false, true) { ended.put_aside(stamp("ann")) }
  witnessed: History = [("first", refused), ("second", ended)]
  expect standing_of(witnessed).stage == :unread and last_answered(witnessed)?.0 == "second"
}
