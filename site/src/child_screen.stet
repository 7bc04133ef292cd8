// One child's form, which can be printed for the parent or the file.
import icons { Icon }
import messages { translate }
import widgets/menus
import ../../src/account
import ../../src/families
import ../../src/records { ChildForm, Entry }
import ./controls { BackLink }
import ./family_dialogs { CorrectionDialog }
import ./layout { Shell }
import ./stages { StageBadge, WaitingYesBadge, is_answered, needs_witness }
import ./takeover_dialog { TakeoverDialog }
import ./timeline { ChangeTimeline, Readings }
import ./words { language_name, section_name }

view ChildScreen(id: Text) at "/children/{id}" in Shell {
  live child = await Server.records.of_child(id)
  live me = await Server.account.me()
  live parent = @child.family.parent
  live unanswered =
    @child.entries.filter(it => not it.is_retired and not is_answered(it.standing.stage))

  <title>{@child.family.child_name}</title>
  <header>
    <hgroup>
      <BackLink href="/" label={translate("Children")}/>
      <h1>{@child.family.child_name}</h1>
      <p>"{@parent.name} · {@parent.home} · {language_name(@parent.language)}"</p>
    </hgroup>
    <div class="row screen-only">
      <button class="ghost" on.click={Window.print()}>
        <Icon name={icons.printer}/>{translate("Print")}
      </button>
      if @me.is_supervisor { <FamilyMenu id={id} child={@child}/> }
      if @child.entries.any(entry => needs_witness(entry.standing)) {
        <a class="button" href="/witness">
          <Icon name={icons.ear}/>{translate("Waiting for a witness")}
        </a>
      }
      if not @child.has_left and @unanswered.first() is some(next) {
        <a class="button primary" href="/children/{id}/{next.section_id}">
          <Icon name={icons.speech}/>{translate("Read aloud")}
        </a>
      }
    </div>
  </header>
  if @child.has_left {
    <p class="alert warning">{translate("This child has left the crèche.")}</p>
  }
  if @child.entries.is_empty() {
    <p class="empty">{translate("The form has no sections yet.")}</p>
  }
  <div class="stack">
    // These come first, since they bear on whose answers follow.
    if not @child.changes.is_empty() {
      <section class="card stack corrections">
        <h2>{translate("Corrections")}</h2>
        <ChangeTimeline changes={@child.changes}/>
      </section>
    }
    for entry in @child.entries { <EntryCard child_id={id} entry={entry}/> }
  </div>
}

view FamilyMenu(id: Str, child: ChildForm) {
  var is_correcting = false
  var is_changing_parent = false

  <menus.Menu class="ghost">
    view label() { <Icon name={icons.pencil}/>{translate("Change")} }
    <menus.MenuItem on.click={@is_correcting = true}>
      {translate("Correct the details")}
    </menus.MenuItem>
    <menus.MenuItem on.click={@is_changing_parent = true}>
      {translate("Change who answers")}
    </menus.MenuItem>
    <menus.MenuItem on.click={await Server.families.set_left(id, not child.has_left)}>
      if child.has_left { {translate("Has come back")} } else { {translate("Has left")} }
    </menus.MenuItem>
  </menus.Menu>
  if @is_correcting {
    // The key drops what was typed about a parent who has since been replaced.
    <CorrectionDialog
      id={id}
      family={child.family}
      key={child.parent_id}
      on.close={@is_correcting = false}
    />
  }
  if @is_changing_parent {
    <TakeoverDialog child_id={id} on.close={@is_changing_parent = false}/>
  }
}

view EntryCard(child_id: Str, entry: Entry) {
  <article class="card stack">
    <div class="row">
      <h2>{section_name(entry.heading)}</h2>
      <StageBadge stage={entry.standing.stage}/>
      if entry.standing.is_yes_waiting { <WaitingYesBadge/> }
      if entry.is_retired { <span class="badge">{translate("Retired")}</span> }
      <a
        class="button small end screen-only"
        href="/children/{child_id}/{entry.section_id}"
        aria-label="{translate("Open")}: {section_name(entry.heading)}"
      >
        {translate("Open")}
      </a>
    </div>
    if entry.heard is some(heard) {
      <p class="heard" lang={heard.language.tag}>{heard.text}</p>
    }
    if not entry.readings.is_empty() { <Readings readings={entry.readings}/> }
  </article>
}
