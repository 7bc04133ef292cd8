// Counting how often each wording is misunderstood.
import ./reading { Attempt }

pub data ParentAttempt { parent_id: Text, section_id: Text, attempt: Attempt }

// Takes every attempt, with each parent's first before their others, and returns each parent's
// first at each section. The key is the parent's id and the section's.
pub fn first_attempts(attempts: [ParentAttempt]) -> Map<(Text, Text), Attempt> {
  // Every parent who was asked is counted, by an attempt that none of theirs came before.
  claim every tried in attempts { result.has((tried.parent_id, tried.section_id)) }
  claim every key, counted in result {
    any i in 0..attempts.size {
      (attempts[i].parent_id, attempts[i].section_id) == key
        and attempts[i].attempt == counted
        and every j in 0..i { (attempts[j].parent_id, attempts[j].section_id) != key }
    }
  }

  var firsts = Map<(Text, Text), Attempt>()
  for tried in attempts {
    key = (tried.parent_id, tried.section_id)
    if not firsts.has(key) { firsts[key] = tried.attempt }
  }

  firsts
}

pub data Rate { parents: Size, misunderstood: Size }

pub fn rate_of(firsts: [Attempt], wording_id: Str) -> Rate {
  claim result.parents == firsts.count(it => it.wording_id == wording_id)
  claim result.misunderstood
    == firsts.count(it => it.wording_id == wording_id and not it.is_correct)

  heard = firsts.filter(first => first.wording_id == wording_id)
  Rate { parents: heard.size, misunderstood: heard.count(first => not first.is_correct) }
}
