// A plain model of the rules in NOTES.md, for one section, two children and two parents. It calls
// none of the server's code.
import ./reading { Choice, Stage, Standing }

pub type Staff = ann | bo | devi

// A reading is named by its place among the child's, and a wording by its version.
pub type Act =
  | reply(version: Int, is_right: Bool)
  | yes(reading: Int)
  | no
  | witness(reading: Int, heard: Choice)
  | confirm_list(reading: Int, heard: Choice, version: Int)  // which has just that answer
  | set_aside(reading: Int, seen: Stage)
  | rewrite(version: Int)
  | set_retired(Bool)
  | set_left(Bool)
  | move(List<Preview>)  // to the other parent

// What a supervisor is shown of a child who is to move. `permission` has the section's version,
// and whether it's retired.
pub data Preview { child: Int, has_left: Bool, permission: (Int, Bool)? }

// `parent` is the one that the caller's screen shows.
pub data Call { staff: Staff, child: Int, act: Act, parent: Int = 0 }

pub data PlainReading {
  stage: Stage = :unread,
  readers: List<Staff> = [],
  recorders: List<Staff> = [],
  version: Int = 0,
  parent: Int,
  had_permission: Bool = false,
}

fn PlainReading.end(edit self) {
  if not @has_no() { @stage = :unread }
}

fn PlainReading.has_no(self) -> Bool { @stage is :waiting(:no) | :witnessed(:no) }

fn PlainReading.waits_for(self, staff: Staff) -> Bool {
  @stage is :waiting(_) and not @readers.has(staff) and not @recorders.has(staff)
}

pub data PlainChild {
  readings: List<PlainReading> = [],
  has_left: Bool = false,
  parents: List<Int> = [0],  // in the order that they took over
}

fn PlainChild.parent(self) -> Int { @parents[@parents.size - 1] }

fn PlainChild.counted(self) -> Int? {
  @readings.find_last_where(it => it.stage is :waiting(_) | :witnessed(_) or it.had_permission)
}

// Only the present parent's answers are listed, and under their name.
fn PlainChild.lists(self, reading: Int, shown_parent: Int) -> Bool {
  shown_parent == @parent() and @readings[reading].parent == @parent()
}

fn PlainChild.current(self) -> PlainReading {
  @readings.get(@counted() else (@readings.size - 1)) else PlainReading { parent: 0 }
}

// A no stands until a later yes is witnessed.
fn PlainChild.refusal(self) -> PlainReading? {
  var found: PlainReading? = none
  for saved in @readings {
    if saved.had_permission { found = none }
    if saved.has_no() { found = saved }
  }

  found
}

fn PlainChild.shown(self) -> Standing {
  no = @refusal()?.stage
  latest = @readings.last()?.stage else Stage.unread
  Standing { stage: no else latest, is_yes_waiting: no is not none and latest == :waiting(:yes) }
}

pub data PlainCreche {
  children: List<PlainChild> = [PlainChild {}, PlainChild {}],
  version: Int = 1,
  is_retired: Bool = false,
  first_replies: List<(Int, Bool)?> = [none, none],  // by parent: its version, and if it was right
}

// What the staff are shown. `to_witness` has a count for each of them, and `listed` counts those
// from a present parent. `named` has the parent that Permissions gives for each child, and
// `waiting_from` the one who gave each waiting answer.
pub data View {
  standings: List<Standing>,
  named: List<Int>,
  waiting_from: List<Int>,
  to_witness: List<Int>,
  listed: List<Int>,
  rate: (Int, Int)?,
}

pub fn PlainCreche.view(self) -> View {
  firsts = @first_replies.filter_map(it => it).filter(((version, _)) => version == @version)
  rate = (Int(firsts.count(((_, is_right)) => not is_right)), Int(firsts.size))
  View {
    standings: if @is_retired { [] } else { @children.map(child => child.shown()) },
    named: @children.map(
      it => (if @is_retired { none } else { it.refusal()?.parent }) else it.parent()
    ),
    waiting_from: @children
      .map(it => it.current())
      .filter(it => it.stage is :waiting(_))
      .map(it => it.parent),
    to_witness: Staff.all.map(
      staff => Int(@children.count(child => child.current().waits_for(staff)))
    ),
    listed: Staff.all.map(
      staff => Int(
        @children.count(
          child => child.current().waits_for(staff) and child.current().parent == child.parent()
        )
      )
    ),
    rate: if @is_retired { none } else { rate },
  }
}

// Returns false if the call is refused.
pub fn PlainCreche.accept(edit self, call: Call) -> Bool {
  if call.act is :move(moving) { return @move(call, moving) }
  if call.act is :confirm_list(at, heard, version) {
    return version == @version
      and @children[call.child].lists(at, call.parent)
      and @accept(Call { ..call, act: :witness(at, heard) })
  }

  edit child = @children[call.child]
  may_read = not @is_retired and not child.has_left
  match call.act {
    :reply(version, is_right) => {
      latest = child.readings.last()?.stage else Stage.unread
      if not may_read or version != @version or latest is :waiting(:yes) | :witnessed(:yes) {
        return false
      }

      if call.parent != child.parent() { return false }
      if latest is not :misunderstood | :understood {
        child.readings.push(PlainReading { parent: call.parent })
      }

      edit asked = child.readings[child.readings.size - 1]
      asked.stage = if is_right { :understood } else { :misunderstood }
      asked.version = version
      asked.readers.push(call.staff)
      if @first_replies[call.parent] is none { @first_replies[call.parent] = (version, is_right) }
    }
    :yes(at) => {
      edit asked = child.readings[at]
      if not may_read or asked.stage != :understood or asked.version != @version { return false }
      (asked.stage, asked.recorders) = (:waiting(:yes), [call.staff])
    }
    :no => {
      if not child.parents.has(call.parent) { return false }
      if child.readings.last()?.parent != call.parent {
        for edit earlier in child.readings { earlier.end() }
        child.readings.push(PlainReading { parent: call.parent })
      }

      edit asked = child.readings[child.readings.size - 1]
      if not asked.has_no() { (asked.stage, asked.recorders) = (:waiting(:no), []) }
      if not asked.recorders.has(call.staff) { asked.recorders.push(call.staff) }
    }
    :witness(at, heard) => {
      if child.counted() != at { return false }
      edit asked = child.readings[at]
      if asked.stage != :waiting(heard) or not asked.waits_for(call.staff) { return false }
      asked.stage = :witnessed(heard)
      if heard is :yes { asked.had_permission = true }
    }
    :set_aside(at, seen) => {
      edit asked = child.readings[at]
      if asked.stage != seen or asked.has_no() or asked.stage == :witnessed(:yes) { return false }
      asked.stage = :unread
    }
    :rewrite(version) => {
      if version != @version + 1 { return false }
      @version = version
    }
    :set_retired(is_retired) => @is_retired = is_retired
    :set_left(has_left) => child.has_left = has_left
    :move(_) | :confirm_list(_, _, _) => never
  }

  true
}

fn PlainCreche.preview(self, child: Int) -> Preview {
  is_allowed = @children[child].shown().stage == :witnessed(:yes)
  permission = if is_allowed { some((@version, @is_retired)) } else { none }
  Preview { child, has_left: @children[child].has_left, permission }
}

fn PlainCreche.move(edit self, call: Call, moving: [Preview]) -> Bool {
  is_as_seen =
    moving.all(it => @children[it.child].parent() == call.parent and it == @preview(it.child))
  if call.staff != :devi or not is_as_seen { return false }
  for seen in moving {
    @children[seen.child].parents.push(1 - call.parent)
    for edit saved in @children[seen.child].readings { saved.end() }
  }

  true
}

// Lists the calls that could be made about this child, even from a screen that's out of date.
pub fn PlainCreche.calls(self, child: Int) -> List<Call> {
  var acts: List<Act> = [:no, :reply(@version, true), :reply(@version, false), :reply(1, true)]
  var other_parents_acts: List<Act> = [:no, :reply(@version, true)]
  for at, saved in @children[child].readings {
    acts += [:yes(at), :witness(at, :yes), :witness(at, :no)]
    acts += [:confirm_list(at, :yes, @version), :confirm_list(at, :no, @version)]
    other_parents_acts.push(:confirm_list(at, :no, @version))
    acts += [:set_aside(at, saved.stage), :set_aside(at, :misunderstood)]
  }

  office_acts: List<Act> = [
    :rewrite(@version + 1),
    :set_retired(not @is_retired),
    :set_left(not @children[child].has_left),
    :move([@preview(child)]),
    :move([@preview(0), @preview(1)]),
  ]

  parent = @children[child].parent()
  Staff.all.flat_map(staff => acts.map(act => Call { staff, child, act, parent }))
    + Staff.all.flat_map(staff => other_parents_acts.map(act => Call {
      staff,
      child,
      act,
      parent: 1 - parent,
    }))
    + office_acts.map(act => Call { staff: :devi, child, act, parent })
}
