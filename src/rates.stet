// Counting how often each wording is misunderstood.
import server/backend { User }
import ./access
import ./reading { Attempt }
import ./state { State }

// Returns each parent's first attempt at each section.
pub fn first_attempts(db: State, user: User) -> List<Attempt> {
  claim result == db.first_attempts()

  rows = db.readings.all().to_list()
  var firsts = List<Attempt>(), asked = Set<(Text, Text)>()
  for at, (id, stored) in rows {
    invariant every key: (Text, Text) {
      asked.has(key) == any i in 0..at { db.asked_at(rows[i].0) == key }
    }

    invariant firsts == rows[..at].filter_map(((done, _)) => db.first_attempt(done))

    saved = access.open(user, stored)
    first = saved.attempts.first() else continue
    key = (stored.owner, saved.section_id)

    // The rows that are done are just those with a lower id.
    prove every earlier: Text {
      if earlier < id and db.readings.row(earlier) is not none {
        any i in 0..at { rows[i].0 == earlier }
      }
    }

    prove every i in 0..at { rows[i].0 < id }

    if not asked.has(key) {
      asked.add(key)
      firsts.push(first)
    }
  }

  firsts
}

pub data Rate { parents: Size, misunderstood: Size }

pub fn rate_of(firsts: [Attempt], wording_id: Str) -> Rate {
  claim result.parents == firsts.count(it => it.wording_id == wording_id)
  claim result.misunderstood
    == firsts.count(it => it.wording_id == wording_id and not it.is_correct)

  heard = firsts.filter(first => first.wording_id == wording_id)
  Rate { parents: heard.size, misunderstood: heard.count(first => not first.is_correct) }
}
