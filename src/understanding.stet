// What a supervisor sees of how well each wording is understood.
import server/backend { User }
import ../share/language { Language }
import ./access
import ./consent_form { Script }
import ./rates { Rate }
import ./reading { Attempt, Reply }
import ./roles { Supervisor }
import ./sections { Heading }
import ./state { State }

pub data RatedSection { id: Text, heading: Heading, language: Language, version: Int, rate: Rate }

// Whether `rate` counts just the first attempts that were at this section's current wording.
spec fn is_rate_of(db: State, section_id: Text, language: Language, rate: Rate) -> Bool {
  section = db.sections.row(section_id) else return false
  wording_id = if language is :tamil { section.tamil_id } else { section.sinhala_id }
  rate.parents == db.first_attempts().count(it => it.wording_id == wording_id)
    and rate.misunderstood
      == db.first_attempts().count(it => it.wording_id == wording_id and not it.is_correct)
}

// Gives the rate of each wording that's in use.
export query overview(supervisor: Supervisor, db: State) -> List<RatedSection> {
  claim if succeeds and db.is_valid() {
    every listed in result { is_rate_of(db, listed.id, listed.language, listed.rate) }
  }

  firsts = rates.first_attempts(db, User.of_staff(supervisor))
  var rated = List<RatedSection>()
  for (id, section) in db.sections_in_order() {
    if section.is_retired { continue }
    heading = sections.heading_of(db, section)
    for language in Language.all {
      wording_id = section.wording_id(language)
      (version, rate) = (db.wording(wording_id).version, rates.rate_of(firsts, wording_id))
      rated.push(RatedSection { id, heading, language, version, rate })
    }
  }

  rated
}

pub data Mistake { reply: Reply, parents: Int }

pub data Version {
  key number: Int,
  written_at: Moment,
  script: Script,
  rate: Rate,
  mistakes: List<Mistake>,
}

// `earlier` has the newest first.
pub data Versions { heading: Heading, current: Version, earlier: List<Version> }

export query versions(supervisor: Supervisor, db: State, id: Text, language: Language) -> Versions {
  claim if succeeds and db.is_valid() { is_rate_of(db, id, language, result.current.rate) }

  section = access.section(db, id)
  firsts = rates.first_attempts(db, User.of_staff(supervisor))
  current_id = section.wording_id(language)
  earlier = db.wordings.all().reversed().to_list().filter(((wording_id, wording)) => {
    wording.section_id == id and wording.language == language and wording_id != current_id
  })

  Versions {
    heading: sections.heading_of(db, section),
    current: version_of(db, current_id, firsts),
    earlier: earlier.map(((wording_id, _)) => version_of(db, wording_id, firsts)),
  }
}

fn version_of(db: State, wording_id: Str, firsts: [Attempt]) -> Version {
  wording = db.wording(wording_id)
  Version {
    number: wording.version,
    written_at: wording.written_at,
    script: wording.script,
    rate: rates.rate_of(firsts, wording_id),
    mistakes: mistakes(firsts, wording_id),
  }
}

// What parents said instead of the right reply, with the commonest first.
fn mistakes(firsts: [Attempt], wording_id: Str) -> List<Mistake> {
  var counted = List<Mistake>()
  for first in firsts {
    if first.wording_id != wording_id or first.is_correct { continue }
    match counted.find_where(mistake => mistake.reply == first.reply) {
      some(at) => counted[at].parents += 1
      none => counted.push(Mistake { reply: first.reply, parents: 1 })
    }
  }

  counted.sorted_by(mistake => -mistake.parents)
}
