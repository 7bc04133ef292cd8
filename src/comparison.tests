// Makes the same calls to the server and to the plain model, and compares them.
import calls { Edit, Seen }
import random
import sim
import server/scenarios { TestClient }
import ./consent
import ./creche {
  Creche, Item, Stop, new_child, new_sibling, open_creche, restart_with_clock_set_back, right,
  script, wrong,
}
import ./families { ListedParent, ParentDetails }
import ./main { play }
import ./plain_creche { Call, PlainCreche, Preview, View }
import ./reading { Stage }
import ./register
import ./sections { Heading }
import ./takeovers { Household, PermittedSection, Sibling }
import ./understanding
import ./witnessing { AnswerList, ListedAnswer }

with scenarios

// `items` and `reading_ids` are by child, and `wording_ids` is by version.
pub type Comparison {
  pub model: PlainCreche = PlainCreche {},
  staff: List<TestClient>,
  items: List<Item>,
  parents: List<ListedParent>,
  reading_ids: List<List<Text>> = [[], []],
  wording_ids: Map<Int, Text> = Map(),
}

pub fn Comparison.new() -> Comparison {
  Creche { office, ann, bo, photos } = open_creche()
  sister = Item { ..photos, child_id: new_sibling(ann, "Nila", "Selvi") }
  _ = new_child(ann, "Nimal", "Rani")  // so that she's listed
  parents = ann.send(Server.families.parents())
  var both = Comparison { staff: [ann, bo, office], items: [photos, sister], parents }
  both.learn_ids(0)
  both
}

pub fn Comparison.learn_ids(edit self, child: Int) {
  sitting = @items[child].sitting(@staff[0])
  @wording_ids[@model.version] = sitting.tamil.wording_id
  if sitting.progress is some(latest) and not @reading_ids[child].has(latest.reading_id) {
    @reading_ids[child].push(latest.reading_id)
  }

  expect @reading_ids[child].size == @model.children[child].readings.size
}

// Makes the call to the server alone, and returns whether it was accepted.
pub fn Comparison.send(self, call: Call) -> Bool {
  (staff, ids) = (@staff[Int(call.staff)], @reading_ids[call.child])
  Item { child_id, section_id } = @items[call.child]
  parent_id = @parents[call.parent].id
  reply = match call.act {
    :reply(version, is_right) => {
      given = if is_right { right } else { wrong }
      staff.post_call(
        Server.consent.record_reply(child_id, @wording_ids[version], given, parent_id)
      )
    }
    :yes(at) => staff.post_call(Server.consent.record_yes(ids[at]))
    :no => staff.post_call(Server.consent.record_no(child_id, section_id, parent_id))
    :witness(at, heard) => staff.post_call(Server.consent.witness(ids[at], heard))
    :confirm_list(at, choice, version) => {
      answer = ListedAnswer { reading_id: ids[at], heading: heading(version), choice }
      (child_name, parent) = (child_names[call.child], @parents[call.parent])
      shown = AnswerList { child_id, child_name, parent, answers: [answer] }
      staff.post_call(Server.witnessing.confirm_list(Seen.of(shown)))
    }
    :set_aside(at, seen) => staff.post_call(Server.consent.set_aside(ids[at], Seen.of(seen)))
    :rewrite(version) => {
      change = Edit.of(script(title(version - 1)), script(title(version)))
      staff.post_call(Server.sections.rewrite(section_id, :tamil, change))
    }
    :set_retired(is_retired) => staff.post_call(Server.sections.set_retired(section_id, is_retired))
    :set_left(has_left) => staff.post_call(Server.families.set_left(child_id, has_left))
    :move(moving) => {
      seen = Seen.of(@household(call.parent, moving))
      staff.post_call(Server.takeovers.change_parent(seen, :listed(@parents[1 - call.parent].id)))
    }
  }

  is_strangers_no = call.act is :no and not @model.children[call.child].parents.has(call.parent)
  expect if is_strangers_no {
    reply.status() == 404
  } else {
    reply.status() is 200 | 400 | 403 | 409
  }

  reply.status() == 200
}

fn Comparison.household(self, parent: Int, moving: [Preview]) -> Household {
  children = moving.map(seen => Sibling {
    id: @items[seen.child].child_id,
    name: child_names[seen.child],
    has_left: seen.has_left,
    permissions: [seen.permission]
      .filter_map(it => it)
      .map(((version, is_retired)) => PermittedSection {
        section_id: @items[0].section_id,
        heading: heading(version),
        is_retired,
      }),
  })

  Household { parent: @parents[parent], children }
}

const child_names: List<Text> = ["Kavin", "Nila"]

fn heading(version: Int) -> Heading {
  Heading { name: "Photos", tamil: title(version), sinhala: "Sinhala Photos" }
}

fn title(version: Int) -> Text {
  if version == 1 { "Tamil Photos" } else { "Photos {version}" }
}

fn Comparison.number_of(self, parent: ParentDetails) -> Int {
  @parents.find_where(it => it.details == parent) else panic("there are just two parents")
}

pub fn Comparison.server_view(self) -> View {
  rated = @staff[2].send(Server.understanding.overview()).first_where(it => it.language is :tamil)
  children = @staff[0].send(Server.register.everyone()).children
  waiting = @staff[0].send(Server.witnessing.waiting())
  View {
    standings: children[..2].flat_map(it => it.standings),
    named: children[..2].map(it => @number_of(it.earlier_nos.first()?.parent else it.parent)),
    waiting_from: waiting.flat_map(
      child => child.answers.map(it => @number_of(it.whose else child.parent))
    ),
    to_witness: @staff.map(staff => staff.send(Server.witnessing.count_for_me())),
    listed: @staff.map(
      staff => @items.sum(
        it => Int(staff.send(Server.witnessing.answer_list(it.child_id)).answers.size)
      )
    ),
    rate: rated.map(it => (Int(it.rate.misunderstood), Int(it.rate.parents))),
  }
}

// Makes the call to both.
pub fn Comparison.make(edit self, call: Call) {
  is_accepted = @model.accept(call)
  expect (call, @send(call)) == (call, is_accepted)
  if is_accepted { @learn_ids(call.child) }
}

// Chooses a call that changes something. A no can always be made, so if all were as likely, few
// readings would get as far as a witnessed yes.
pub fn next_step(model: PlainCreche, child: Int, edit rng: random.Rng) -> Call {
  steps = model.calls(child).filter(call => {
    var changed = copy model
    changed.accept(call) and changed != model
  })

  forward = steps.filter(call => match call.act {
    :reply(_, is_right) => is_right and not steps.any(other => other.act is :yes(_))
    :yes(_) | :witness(_, _) | :confirm_list(_, _, _) => true
    :set_retired(false) | :set_left(false) => true
    else => false
  })

  choices = if forward.is_empty() or rng.below(2) == 0 { steps } else { forward }
  choices[rng.below(choices.size)]
}

// Tries some calls that should be refused, and then makes this one.
fn Comparison.take_step(edit self, step: Call, edit rng: random.Rng) {
  var refused = @model.calls(step.child).filter(call => {
    var tried = copy @model
    not tried.accept(call)
  })

  rng.shuffle(edit refused)
  for call in refused[..min(4, refused.size)] { @make(call) }
  @make(step)
  expect @server_view() == @model.view()
}

test "the server takes and refuses what the model does, and shows the same" (seed: sim.Seed) {
  set_time_limit(5m)
  play(() => {
    var both = Comparison(), rng = random.new(seed)
    for step in 0..16 {
      if step == 8 { restart_with_clock_set_back(Stop.all[seed % 3]) }
      child = if rng.below(4) == 0 { 1 } else { 0 }
      both.take_step(next_step(both.model, child, edit rng), edit rng)
    }
  })
}

// A move is only one call among many, so these runs put one at every sixth step, and then have the
// earlier parent say no more often.
fn step_with_moves(model: PlainCreche, step: Int, edit rng: random.Rng) -> Call {
  possible = model.calls(0)
  if step % 6 == 4 {
    return possible.first_where(call => call.act is :move(_)) else never
  }

  if step < 7 or rng.below(4) > 0 { return next_step(model, 0, edit rng) }
  possible.last_where(call => call.act is :no) else never
}

test "it does so too when a child's parent keeps changing" (seed: sim.Seed) {
  set_time_limit(5m)
  play(() => {
    var both = Comparison(), rng = random.new(seed)
    for step in 0..13 {
      both.take_step(step_with_moves(both.model, step, edit rng), edit rng)
    }
  })
}

test "those runs have a move, and the other parent's no, come at every stage" {
  var reached = List<(Bool, Stage)>()
  for seed in 0..128 {
    var model = PlainCreche {}, rng = random.new(u8(seed))
    for step in 0..13 {
      call = step_with_moves(model, step, edit rng)
      if model.children[0].readings.last() is some(latest) {
        met = (call.act is :move(_), latest.stage)
        is_ending = met.0 or (call.act is :no and call.parent != latest.parent)
        if is_ending and not reached.has(met) { reached.push(met) }
      }

      _ = model.accept(call)
    }
  }

  expect reached.size == 2 * 7
}

test "those steps reach every stage, also at a child's later readings" {
  var reached = List<(Bool, Stage)>()
  for seed in 0..32 {
    var model = PlainCreche {}, rng = random.new(u8(seed))
    for _ in 0..12 {
      _ = model.accept(next_step(model, 0, edit rng))
      for at, saved in model.children[0].readings {
        if not reached.has((at > 0, saved.stage)) { reached.push((at > 0, saved.stage)) }
      }
    }
  }

  expect reached.size == 2 * 7
}
