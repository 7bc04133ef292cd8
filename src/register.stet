// Where every child's form stands.
import server/backend { User }
import ./access
import ./families { ParentDetails }
import ./reading { Standing, standing_no, standing_of }
import ./sections { Heading }
import ./state { Child, State }

pub data SectionInUse { key id: Text, heading: Heading }

// The latest no that stands for a section, if it isn't the present parent's.
pub data EarlierNo { section_id: Text, parent: ParentDetails }

// `standings` is in the order of the register's sections.
pub data ListedChild {
  key id: Text,
  name: Text,
  parent: ParentDetails,
  has_left: Bool,
  standings: List<Standing>,
  earlier_nos: List<EarlierNo>,
}

pub data Register { sections: List<SectionInUse>, children: List<ListedChild> }

export query everyone(user: User, db: State) -> Register {
  // Each child is listed once, under their own name, and each section under its own.
  claim if succeeds {
    result.children.size == db.children.entries().size
      and every i, (id, stored) in db.children.entries() {
        (listed, child) = (result.children[i], access.open(user, stored))
        listed.id == id and listed.name == child.name and listed.has_left == child.has_left
      }
  }

  claim if succeeds {
    every listed in result.sections {
      db.sections.row(listed.id) is some(section)
        and not section.is_retired
        and listed.heading == sections.heading_of(db, section)
    }
  }

  // A child's stage for a section is a permission, or a no, exactly when the saved readings say so.
  claim if succeeds and db.is_valid() {
    every child in result.children {
      are_borne_out(db, child.standings, child.id, result.sections)
    }
  }

  in_use = db.sections_in_order()
    .filter(((_, section)) => not section.is_retired)
    .map(((id, section)) => SectionInUse { id, heading: sections.heading_of(db, section) })

  children = access.children(db, user).map(((id, child)) => ListedChild {
    id,
    name: child.name,
    parent: families.parent_details(db, user, child.parent_id),
    has_left: child.has_left,
    standings: standings_for(db, user, id, in_use),
    earlier_nos: earlier_nos(db, user, id, child, in_use),
  })

  Register { sections: in_use, children }
}

fn earlier_nos(
  db: State,
  user: User,
  child_id: Str,
  child: Child,
  in_use: [SectionInUse],
) -> List<EarlierNo> {
  // With no earlier parent there's nothing to find, so this spares a second look at each section.
  if not child.has_changed_parent() { return [] }
  in_use.filter_map(section => {
    (reading_id, _) = try standing_no(access.readings(db, user, child_id, section.id))
    giver_id = db.giver_of(reading_id)
    if giver_id == child.parent_id { return none }
    EarlierNo { section_id: section.id, parent: families.parent_details(db, user, giver_id) }
  })
}

spec fn are_borne_out(
  db: State,
  standings: [Standing],
  child_id: Str,
  in_use: [SectionInUse],
) -> Bool {
  standings.size == in_use.size
    and every i, section in in_use { db.bears_out(standings[i], child_id, section.id) }
}

fn standings_for(db: State, user: User, child_id: Str, in_use: [SectionInUse]) -> List<Standing> {
  claim if db.is_valid() { are_borne_out(db, result, child_id, in_use) }

  in_use.map(section => standing_for(db, user, child_id, section.id))
}

pub fn standing_for(db: State, user: User, child_id: Str, section_id: Str) -> Standing {
  claim if db.is_valid() { db.bears_out(result, child_id, section_id) }

  history = access.readings(db, user, child_id, section_id)
  standing = standing_of(history)

  // A reading that grants permission isn't over, so it's the latest.
  prove if db.only_latest_is_live() and db.has_permission(child_id, section_id) {
    standing.stage == :witnessed(:yes)
  }

  prove if db.has_refusal(child_id, section_id) {
    standing.stage is :waiting(:no) | :witnessed(:no)
  }

  standing
}
