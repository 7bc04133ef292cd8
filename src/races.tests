// Several staff act at the same time.
import random
import sim
import tasks
import server/scenarios
import ./comparison { Comparison, next_step }
import ./creche { Creche, open_creche }
import ./families { Family, ParentDetails }
import ./main { play }
import ./plain_creche { Call, Preview }
import ./register

with scenarios

const orders_of_three: List<List<Int>> = [
  [0, 1, 2],
  [0, 2, 1],
  [1, 0, 2],
  [1, 2, 0],
  [2, 0, 1],
  [2, 1, 0],
]

// The store makes one change at a time, so these are all the ways that this race can go.
test "a no stands whichever order it comes in with a yes and its witness" {
  play(() => {
    var both = Comparison()
    both.make(Call { staff: :ann, child: 0, act: :reply(1, true) })
    racing = [
      Call { staff: :ann, child: 0, act: :yes(0) },
      Call { staff: :bo, child: 0, act: :witness(0, :yes) },
      Call { staff: :devi, child: 0, act: :no },
    ]

    order = each(orders_of_three)
    for i in order { both.make(racing[i]) }
    expect both.server_view().standings[0].stage == :waiting(:no)
  })
}

test "no order of a yes, its witness and a move leaves the new parent with a permission" {
  play(() => {
    var both = Comparison()
    both.make(Call { staff: :ann, child: 0, act: :reply(1, true) })
    racing = [
      Call { staff: :ann, child: 0, act: :yes(0) },
      Call { staff: :bo, child: 0, act: :witness(0, :yes) },
      Call {
        staff: :devi,
        child: 0,
        act: :move([Preview { child: 0, has_left: false, permission: none }]),
      },
    ]

    // If the permission comes first, Devi hasn't been told of it, and the move is refused.
    order = each(orders_of_three)
    for i in order { both.make(racing[i]) }
    expect both.server_view().standings[0].stage
      == if order == [0, 1, 2] { :witnessed(:yes) } else { :unread }
  })
}

test "any three calls at once end as they would have one after another" (seed: sim.Seed) {
  set_time_limit(5m)
  play(() => {
    var both = Comparison(), rng = random.new(seed)
    for _ in 0..seed % 6 { both.make(next_step(both.model, 0, edit rng)) }
    racing = List.filled_by(3, _ => next_step(both.model, 0, edit rng))
    accepted = simulate(only: [], () => tasks.map_index(3, i => both.send(racing[i])))
    shown = both.server_view()
    expect orders_of_three.any(order => {
      var model = copy both.model
      order.all(i => model.accept(racing[i]) == accepted[i]) and model.view() == shown
    })
  })
}

// They'd otherwise have two forms, and their parent two first attempts.
test "a child whom two caregivers enrol at once is listed once" (_seed: sim.Seed) {
  play(() => {
    Creche { ann, bo, .. } = open_creche()
    staff = [ann, bo]
    parent = ParentDetails { name: "Kumari", home: "Line 2", language: :sinhala }
    enrolling = Server.families.enrol(Family { child_name: "Nimal", parent })
    replies = simulate(only: [], () => tasks.map_index(2, i => staff[i].post_call(enrolling)))
    expect replies.map(reply => reply.status()).sorted() == [200, 400]
    expect ann.send(Server.register.everyone()).children.map(it => it.name) == ["Kavin", "Nimal"]
  })
}
