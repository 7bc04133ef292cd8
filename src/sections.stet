// The sections of the consent form.
import ./roles { Supervisor }
import ./state { State }

pub data ListedSection { key id: Text, name: Text }

export query list(_: Supervisor, db: State) -> List<ListedSection> {
  db.sections.all().map(row => ListedSection { id: row.key(), name: row.value().name })
}
