// How a misunderstanding rate is shown.
import messages { translate }
import ../../src/rates { Rate }

table Say                                 | text: Literal? {
  misunderstood(count: Int, parents: Int) | `Misunderstood by {count} of {parents, plural, one {# parent} other {# parents}}`
}

Say is translated

// This is to the nearest whole number, and is none if no parent has been asked.
pub fn percent(rate: Rate) -> Int? {
  if rate.parents == 0 { return none }
  (rate.misunderstood * 100 + rate.parents / 2) / rate.parents
}

// Below this many parents, one reply moves a rate too far to judge a wording by it.
const enough_parents = 5

pub fn has_too_few(rate: Rate) -> Bool { rate.parents < enough_parents }

fn needs_rewriting(rate: Rate) -> Bool {
  not has_too_few(rate) and rate.misunderstood * 3 >= rate.parents
}

expect needs_rewriting(Rate { parents: 6, misunderstood: 2 })
expect needs_rewriting(Rate { parents: 5, misunderstood: 2 })
expect not needs_rewriting(Rate { parents: 7, misunderstood: 2 })
expect not needs_rewriting(Rate { parents: 4, misunderstood: 4 })

pub view RateBar(rate: Rate) {
  if percent(rate) is some(share) {
    <div class="rate" class.high={needs_rewriting(rate)}>
      <div class="track" aria-hidden="true"><div class="bar" style.width="{share}%"></div></div>
      <strong class="percent">"{share}%"</strong>
      <div class="row">
        <small class="muted share">{say(:misunderstood(rate.misunderstood, rate.parents))}</small>
        if needs_rewriting(rate) {
          <span class="badge warning">{translate("Worth rewriting")}</span>
        } else if has_too_few(rate) {
          <span class="badge">{translate("Too few to judge")}</span>
        }
      </div>
    </div>
  } else {
    <small class="muted share">{translate("No first attempts yet")}</small>
  }
}
