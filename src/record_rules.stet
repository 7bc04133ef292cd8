// How a saved reading may change, whichever mutation changes it. `State.rules` applies these.
import server/store
import ./consent_form { Wording }
import ./reading { Reading, Stamp }

// Whether `later` keeps all of `earlier`, and adds only what's in this staff member's name. It may
// add one attempt, and only until there's an answer, or repeat a no that it had. Once a reading has
// ended, nothing changes whether it had a witnessed yes.
pub fn only_adds(earlier: Reading, later: Reading, staff_id: Str) -> Bool {
  later.child_id == earlier.child_id
    and later.section_id == earlier.section_id
    and (later.attempts == earlier.attempts or adds_attempt(earlier, later, staff_id))
    and keeps_or_signs(earlier.yes?.recorded, later.yes?.recorded, staff_id)
    and keeps_or_signs(earlier.yes?.witnessed, later.yes?.witnessed, staff_id)
    and keeps_or_signs(earlier.no?.recorded, later.no?.recorded, staff_id)
    and keeps_or_signs(earlier.no?.witnessed, later.no?.witnessed, staff_id)
    and keeps_or_signs(earlier.set_aside, later.set_aside, staff_id)
    and (later.repeated_nos == earlier.repeated_nos or repeats_no(earlier, later, staff_id))
    and (later.ended == earlier.ended or ends(earlier, later, staff_id))
    and (later.ended is none or (later.yes == earlier.yes and later.set_aside == earlier.set_aside))
}

fn ends(earlier: Reading, later: Reading, staff_id: Str) -> Bool {
  not earlier.is_over() and later.ended?.made.staff_id == staff_id
}

fn adds_attempt(earlier: Reading, later: Reading, staff_id: Str) -> Bool {
  count = earlier.attempts.size
  earlier.is_open()
    and later.attempts.size == count + 1
    and later.attempts[..count] == earlier.attempts
    and later.attempts[count].asked.staff_id == staff_id
}

fn repeats_no(earlier: Reading, later: Reading, staff_id: Str) -> Bool {
  count = earlier.repeated_nos.size
  earlier.no is not none
    and later.repeated_nos.size == count + 1
    and later.repeated_nos[..count] == earlier.repeated_nos
    and later.repeated_nos[count].staff_id == staff_id
}

fn keeps_or_signs(earlier: Stamp?, later: Stamp?, staff_id: Str) -> Bool {
  later == earlier or (earlier is none and later?.staff_id == staff_id)
}

// Whether the attempt that `later` adds, if any, is at its own section's question, and is marked
// correct just if the parent gave that question's right reply.
pub fn marks_truly(earlier: Reading, later: Reading, wordings: store.Table<Text, Wording>) -> Bool {
  added = later.attempts.get(earlier.attempts.size) else return true
  wordings.get(added.wording_id) is some(wording)
    and wording.section_id == later.section_id
    and added.is_correct == (added.reply is :listed(text) and text == wording.script.right_reply)
}
