// Which list each child is in, for one section. Staff act on these lists.
import locale
import ../../src/families { ParentDetails }
import ../../src/reading { Stage, Standing }
import ../../src/register { Register, SectionInUse }

pub type ListKind = allowed | refused | unsettled

table kind_at(stage: Stage) -> ListKind {
  :witnessed(:yes)                 => :allowed
  :waiting(:no) or :witnessed(:no) => :refused
  _                                => :unsettled
}

// `refused_by` is an earlier parent, if theirs is the latest no that stands.
pub data Member {
  key id: Text,
  name: Text,
  parent: ParentDetails,
  standing: Standing,
  refused_by: ParentDetails?,
}

pub data Lists {
  section: SectionInUse,
  allowed: List<Member>,
  refused: List<Member>,
  unsettled: List<Member>,
}

// Returns none if the section isn't on the form.
pub fn lists_for(everyone: Register, section_id: Str) -> Lists? {
  claim (result is not none) == any it in everyone.sections { it.id == section_id }
  claim if result is some(lists) { lists.section.id == section_id }
  claim if result is some(lists) {
    any at, section in everyone.sections {
      lists.section == section and divides(lists, attending(everyone, at))
    }
  }

  position = try everyone.sections.find_where(it => it.id == section_id)
  members = attending(everyone, position)
  Lists {
    section: everyone.sections[position],
    allowed: members_of(members, :allowed),
    refused: members_of(members, :refused),
    unsettled: members_of(members, :unsettled),
  }
}

// Each child is in just one list, and only a witnessed yes puts them in `allowed`.
spec fn divides(lists: Lists, members: [Member]) -> Bool {
  is_permutation(lists.allowed, members.filter(it => it.standing.stage is :witnessed(:yes)))
    and is_permutation(
      lists.refused,
      members.filter(it => it.standing.stage is :waiting(:no) | :witnessed(:no)),
    )
    and is_permutation(
      lists.unsettled,
      members.filter(it => it.standing.stage is not :waiting(:no) | :witnessed(_)),
    )
}

// Returns the children who haven't left, with where each stands on the section at this position.
fn attending(everyone: Register, position: Int) -> List<Member> {
  spec present = everyone.children.filter(child => not child.has_left)
  claim result.size == present.size and every i, child in present {
    result[i].id == child.id
      and result[i].name == child.name
      and result[i].parent == child.parent
      and child.standings.get(position) == result[i].standing
  }

  section_id = everyone.sections[position].id
  everyone.children.filter(child => not child.has_left).map(child => Member {
    id: child.id,
    name: child.name,
    parent: child.parent,
    standing: child.standings[position],
    refused_by: child.earlier_nos.first_where(it => it.section_id == section_id)?.parent,
  })
}

fn members_of(members: [Member], kind: ListKind) -> List<Member> {
  var found = members.filter(it => kind_at(it.standing.stage) == kind)
  locale.sort_by(edit found, child => child.name)
  found
}
