// Answers the everyday question of which children may be photographed, or given medicine.
import locale
import messages { translate }
import widgets/tabs
import ../../src/reading { Stage }
import ../../src/register { ListedChild }
import ./layout { Shell }
import ./stages { stage_name }
import ./words { section_name }

type Permission = allowed | refused | unsettled

table permission_at(stage: Stage) -> Permission {
  :witnessed(:yes)                 => :allowed
  :waiting(:no) or :witnessed(:no) => :refused
  _                                => :unsettled
}

view PermissionsScreen(edit section: Text = "") at "/permissions" in Shell {
  live everyone = await Server.register.everyone()
  live position = @everyone.sections.find_where(it => it.id == @section) else 0

  <title>{translate("Permissions")}</title>
  <hgroup>
    <h1>{translate("Permissions")}</h1>
    <p>{translate("Only a witnessed yes gives permission.")}</p>
  </hgroup>
  if @everyone.sections.get(@position) is some(selected) {
    <tabs.Tabs
      id="sections"
      aria-label={translate("Sections")}
      items={@everyone.sections}
      selected={selected}
      on.select={@section = value.id}
    >
      view label(item) { {section_name(item.heading)} }
    </tabs.Tabs>
    <tabs.Panel id="sections" class="columns">
      for permission in Permission.all {
        <Group
          permission={permission}
          members={children_with(@everyone.children, @position, permission)}
          position={@position}
        />
      }
    </tabs.Panel>
  } else {
    <p class="empty">{translate("The form has no sections yet.")}</p>
  }
}

fn children_with(
  children: [ListedChild],
  position: Int,
  permission: Permission,
) -> List<ListedChild> {
  var found =
    children.filter(it => not it.has_left and permission_at(it.stages[position]) == permission)
  locale.sort_by(edit found, child => child.name)
  found
}

view Group(permission: Permission, members: [ListedChild], position: Int) {
  <section class="card {permission.name}">
    <h2 class="row">
      match permission {
        :allowed => "{translate("Has permission")}"
        :refused => "{translate("The parent said no")}"
        :unsettled => "{translate("No permission yet")}"
      }
      <span class="end count">"{members.size}"</span>
    </h2>
    if members.is_empty() { <p class="muted">{translate("No children to show.")}</p> }
    <ul class="list">
      for child in members {
        <li>
          <div>
            <a href="/children/{child.id}">{child.name}</a>
            <small>{child.parent.name}</small>
            if permission is :unsettled {
              <span class="badge">{stage_name(child.stages[position])}</span>
            }
          </div>
        </li>
      }
    </ul>
  </section>
}
