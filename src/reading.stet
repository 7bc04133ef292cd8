// One go at one section for one child: one parent's replies, their answer, and its witness. These
// are the rules of consent, on plain values.
import calls
import ./consent_form { Sentence }

// Which of the staff did something, and when.
pub data Stamp { staff_id: Text, at: Moment }

// What a parent said to the question: one of its replies, that they don't know, or their own words.
pub type Reply = listed(Sentence) | unsure | other(Sentence)

pub data Attempt { asked: Stamp, wording_id: Text, reply: Reply, is_correct: Bool }

pub type Choice = yes | no

pub data Answer { recorded: Stamp, witnessed: Stamp? = none }

// What ends a reading from outside it, along with any yes that it has.
pub type Cause = change_of_parent | other_parents_no

pub data Ending { cause: Cause, made: Stamp }

// Things are only ever added to a reading. So a parent who takes back their yes has both answers,
// and the no counts. A reading that's set aside or ended can't lead to a yes, but still takes a no.
pub data Reading {
  child_id: Text,
  section_id: Text,
  attempts: List<Attempt> = [],
  yes: Answer? = none,
  no: Answer? = none,
  set_aside: Stamp? = none,
  repeated_nos: List<Stamp> = [],  // each no after the first, which needs no witness of its own
  ended: Ending? = none,
}
  where (yes is none or ends_correctly(attempts))
    and has_fair_witness(yes, attempts)
    and has_fair_witness(no, attempts)
    and (no is not none or repeated_nos.is_empty())

fn ends_correctly(attempts: [Attempt]) -> Bool {
  claim result == (attempts.size > 0 and attempts[attempts.size - 1].is_correct)

  attempts.last()?.is_correct else false
}

fn has_fair_witness(answer: Answer?, attempts: [Attempt]) -> Bool {
  given = answer else return true
  witness = given.witnessed else return true
  witness.staff_id != given.recorded.staff_id
    and attempts.all(attempt => attempt.asked.staff_id != witness.staff_id)
}

// A child has permission only at `:witnessed(:yes)`.
pub type Stage = unread | misunderstood | understood | waiting(Choice) | witnessed(Choice)

// What a permission means: the parent agreed, and nothing has ended that since.
pub spec fn Reading.grants(self) -> Bool { @once_granted() and @no is none and @ended is none }

// The parent understood and said yes, in front of someone who neither read to them nor recorded it.
pub spec fn Reading.once_granted(self) -> Bool {
  @set_aside is none
    and @attempts.size > 0
    and @attempts[@attempts.size - 1].is_correct
    and @yes is some(yes)
    and yes.witnessed is some(witness)
    and witness.staff_id != yes.recorded.staff_id
    and every attempt in @attempts { attempt.asked.staff_id != witness.staff_id }
}

pub fn Reading.stage(self) -> Stage {
  claim (result == :witnessed(:yes)) == @grants()

  if @no is some(no) { return no.stage(:no) }
  if @is_over() or @attempts.is_empty() { return :unread }
  if @yes is some(yes) { return yes.stage(:yes) }
  if ends_correctly(@attempts) { :understood } else { :misunderstood }
}

fn Answer.stage(self, choice: Choice) -> Stage {
  if @witnessed is none { :waiting(choice) } else { :witnessed(choice) }
}

// The answer that counts.
pub fn Reading.answer(self) -> Answer? {
  if @is_over() { @no } else { @yes }
}

// Such a yes ends every earlier no for good, even once it has stopped counting itself.
fn Reading.has_witnessed_yes(self) -> Bool {
  claim result == @once_granted()

  @set_aside is none and @yes?.witnessed is not none
}

// Whether the question can still be asked at this reading.
pub fn Reading.is_open(self) -> Bool { @yes is none and not @is_over() }

// A reading that's over isn't open, and any yes that it has no longer counts.
pub fn Reading.is_over(self) -> Bool {
  @no is not none or @set_aside is not none or @ended is not none
}

pub fn Reading.add_attempt(edit self, take attempt: Attempt) {
  require @is_open()

  @attempts.push(attempt)
}

pub fn Reading.say_yes(edit self, recorded: Stamp) {
  claim succeeds == ((old self).is_open() and ends_correctly(old @attempts))
  claim if succeeds { @stage() == :waiting(:yes) }

  if @no is not none {
    fail calls.invalid("The parent has said no. For a yes, read the section again.")
  }

  if @set_aside is not none {
    fail calls.invalid("This reading was set aside. Read the section again.")
  }

  if @ended is not none {
    fail calls.invalid("This reading has ended. Read the section again.")
  }

  if @yes is not none {
    fail calls.invalid("The parent's yes has already been recorded.")
  }

  if not ends_correctly(@attempts) {
    fail calls.invalid("A yes can be recorded only after the question is answered correctly.")
  }

  @yes = Answer { recorded }
}

pub fn Reading.say_no(edit self, recorded: Stamp) fails nothing {
  claim @stage() is :waiting(:no) | :witnessed(:no)
  claim not @may_witness(recorded.staff_id)

  if @no is none { @no = Answer { recorded } } else { @repeated_nos.push(recorded) }
}

pub fn Reading.may_witness(self, staff_id: Str) -> Bool {
  // `witness` and its claim both call this, so only this claim would notice a mistake in it.
  spec has_read = any attempt in @attempts { attempt.asked.staff_id == staff_id }
  spec has_recorded = @answer() is some(answer) and answer.recorded.staff_id == staff_id
  spec has_repeated = any repeated in @repeated_nos { repeated.staff_id == staff_id }
  claim result != (has_read or has_recorded or has_repeated)

  @answer()?.recorded.staff_id != staff_id
    and not @repeated_nos.any(repeated => repeated.staff_id == staff_id)
    and not @attempts.any(attempt => attempt.asked.staff_id == staff_id)
}

// `heard` is what the witness is confirming, which may no longer be the parent's answer.
pub fn Reading.witness(edit self, heard: Choice, witnessed: Stamp) {
  claim succeeds
    == ((old self).stage() == :waiting(heard) and (old self).may_witness(witnessed.staff_id))
  claim if succeeds {
    @stage() == :witnessed(heard) and @answer()?.witnessed == witnessed
  }

  if @stage() == :witnessed(heard) {
    fail calls.invalid("This answer has already been witnessed.")
  }

  if @stage() != :waiting(heard) { fail answer_changed() }
  if not @may_witness(witnessed.staff_id) {
    fail calls.forbidden(
      "You read this section or recorded its answer, so someone else has to witness it."
    )
  }

  match heard {
    :yes => if edit @yes is some(yes) { yes.witnessed = witnessed }
    :no => if edit @no is some(no) { no.witnessed = witnessed }
  }
}

pub fn answer_changed() -> calls.CallError {
  calls.invalid("The parent's answer has changed since you saw it.")
}

// This is for a wrong tap, a yes that the witness didn't hear, or a reading that so many of the
// staff have helped with that none is left to witness it.
pub fn Reading.put_aside(edit self, stamp: Stamp) {
  // It can't be used to be rid of a no, or of an answer that's been witnessed.
  claim if (old self).stage() is :waiting(:no) | :witnessed(_) { fails }

  // Nor can it bring back a no that a witnessed yes has ended.
  claim @once_granted() == (old self).once_granted()

  if @stage() is :waiting(:no) | :witnessed(_) {
    fail calls.invalid("The parent's answer stands, so this reading can't be set aside.")
  }

  if not @is_over() { @set_aside = stamp }
}

// A child's readings of one section, with their ids, in the order that they began.
pub type History = List<(Text, Reading)>

// Only the latest answer can be witnessed, even while an earlier no still stands. A waiting yes
// that has stopped counting is passed over, but a witnessed one isn't.
pub fn last_answered(history: History) -> (Text, Reading)? {
  history.last_where(((_, reading)) => reading.answer() is not none or reading.has_witnessed_yes())
}

// Returns the latest no, unless a later yes has been witnessed.
pub fn standing_no(history: History) -> (Text, Reading)? {
  settled = try history.last_where(((_, it)) => it.no is not none or it.has_witnessed_yes())
  if settled.1.no is none { none } else { settled }
}

// Returns the reading that says where things stand.
pub fn deciding(history: History) -> Reading? {
  if standing_no(history) is some((_, refused)) { return refused }
  history.last()?.1
}

// Where one section of a child's form stands. `is_yes_waiting` is for a yes that follows a no,
// since `stage` goes on showing the no.
pub data Standing { stage: Stage, is_yes_waiting: Bool }

pub fn standing_of(history: History) -> Standing {
  stage = stage_of(history)
  is_yes_waiting = history.last()?.1.stage() == :waiting(:yes) and stage != :waiting(:yes)
  Standing { stage, is_yes_waiting }
}

fn stage_of(history: History) -> Stage {
  // A permission comes from a reading that grants it, and there's no no at any later one.
  claim if result == :witnessed(:yes) {
    any i in 0..history.size {
      history[i].1.grants() and every j in i..history.size { history[j].1.no is none }
    }
  }

  claim if history.last() is some((_, latest)) and latest.grants() { result == :witnessed(:yes) }

  // A no stands while the section is read again, however often, until a later yes is witnessed.
  // So a no at the latest reading is always shown, and nothing else is shown as a no.
  claim (result is :waiting(:no) | :witnessed(:no)) == any i in 0..history.size {
    history[i].1.no is not none
      and every j in i + 1..history.size { not history[j].1.once_granted() }
  }

  // Once a parent has said no, the child isn't shown as undecided until a permission has ended.
  claim if (any (_, saved) in history { saved.no is not none })
      and result is not :waiting(:no) | :witnessed(_) {
    any i in 0..history.size {
      history[i].1.once_granted() and (history[i].1.ended is not none or i < history.size - 1)
    }
  }

  deciding(history)?.stage() else :unread
}
