// Answers the everyday question of which children may be photographed, or given medicine.
import messages { translate }
import widgets/tabs
import ../../src/register { SectionInUse }
import ./layout { Shell }
import ./permission_lists { ListKind, Member, lists_for }
import ./stages { WaitingYesBadge, stage_name }
import ./words { now_answers, parent_label, section_name }

table Say               | text: Literal? {
  said_no(parent: Text) | `{parent} said no.`
}

Say is translated

view PermissionsScreen(edit section: Text = "") at "/permissions" in Shell {
  live everyone = await Server.register.everyone()
  live shown_id = if @section.is_empty() {
    @everyone.sections.first()?.id else ""
  } else {
    @section
  }

  live lists = lists_for(@everyone, @shown_id)

  // The first section counts as chosen, so that the lists stay with it when the form changes.
  task choose_first {
    run while @section != @shown_id

    @section = @shown_id
  }

  <title>{translate("Permissions")}</title>
  <hgroup>
    <h1>{translate("Permissions")}</h1>
    <p>{translate("Only a witnessed yes gives permission.")}</p>
  </hgroup>
  if @lists is some(lists) {
    <SectionBar
      sections={@everyone.sections}
      chosen={lists.section}
      on.select={@section = value.id}
    />
    <tabs.Panel id="sections" class="columns">
      <Group kind={:allowed} members={lists.allowed}/>
      <Group kind={:refused} members={lists.refused}/>
      <Group kind={:unsettled} members={lists.unsettled}/>
    </tabs.Panel>
  } else if @everyone.sections.is_empty() {
    <p class="empty">{translate("The form has no sections yet.")}</p>
  } else {
    <div class="empty" role="status">
      <p>{translate("This section is no longer on the form.")}</p>
      <a href="/permissions">{translate("Sections")}</a>
    </div>
  }
}

// Staff act on the lists, so this stays in view above them and says which section they're for.
view SectionBar(sections: [SectionInUse], chosen: SectionInUse, on.select: SectionInUse) {
  live names = sections.map(it => section_name(it.heading))

  // The tabs scroll sideways, and any of these changes can push the chosen one off the screen.
  task show_chosen_tab {
    restart on chosen, @names

    loop {
      await next_draw()
      Window.scroll_into_view("tab-{chosen.id}")
      await Window.wait_for(["resize"])
    }
  }

  <div class="section-bar">
    <tabs.Tabs
      id="sections"
      aria-label={translate("Sections")}
      items={sections}
      selected={chosen}
      on.select={on.select(value)}
    >
      view label(item) {
        <span id="tab-{item.id}">{section_name(item.heading)}</span>
      }
    </tabs.Tabs>
    <h2>{section_name(chosen.heading)}</h2>
  </div>
}

view Group(kind: ListKind, members: [Member]) {
  <section class="card {kind.name}">
    <h2 class="row">
      <span>
        match kind {
          :allowed => "{translate("Has permission")}"
          :refused => "{translate("The parent said no")}"
          :unsettled => "{translate("No permission yet")}"
        }
      </span>
      <span class="end count">"{members.size}"</span>
    </h2>
    if members.is_empty() { <p class="muted">{translate("No children to show.")}</p> }
    <ul class="list">
      for child in members {
        <li>
          <div>
            <a href="/children/{child.id}">{child.name}</a>
            if child.refused_by is some(earlier) {
              <small>{say(:said_no(parent_label(earlier)))}</small>
              <small>{now_answers(child.parent)}</small>
            } else {
              <small>{parent_label(child.parent)}</small>
            }
            if kind is :unsettled {
              <span class="badge">{stage_name(child.standing.stage)}</span>
            }
            if child.standing.is_yes_waiting { <WaitingYesBadge/> }
          </div>
        </li>
      }
    </ul>
  </section>
}
