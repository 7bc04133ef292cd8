// Where every child's form stands.
import server/backend { User }
import ./access
import ./families { ParentDetails }
import ./reading { Stage, stage_of }
import ./sections { Heading }
import ./state { State }

pub data SectionInUse { key id: Text, heading: Heading }

// `stages` is in the order of the register's sections.
pub data ListedChild {
  key id: Text,
  name: Text,
  parent: ParentDetails,
  has_left: Bool,
  stages: List<Stage>,
}

pub data Register { sections: List<SectionInUse>, children: List<ListedChild> }

export query everyone(user: User, db: State) -> Register {
  in_use = db.sections_in_order()
    .filter(((_, section)) => not section.is_retired)
    .map(((id, section)) => SectionInUse { id, heading: sections.heading_of(db, section) })

  children = access.children(db, user).map(((id, child)) => ListedChild {
    id,
    name: child.name,
    parent: families.details_of(access.parent(db, user, child.parent_id)),
    has_left: child.has_left,
    stages: in_use.map(section => stage_of(access.readings(db, user, id, section.id))),
  })

  Register { sections: in_use, children }
}
