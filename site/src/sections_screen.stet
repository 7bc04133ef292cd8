// The supervisor's list of the form's sections, and the screen that adds one.
import drafts
import editing { Draft }
import icons { Icon }
import messages { translate }
import router
import extra/sortable { Sortable }
import ../../src/sections { ListedSection, NewSection }
import ./controls { BackLink, Field, RowButton }
import ./layout { Shell }
import ./script_fields { ScriptFields }
import ./words { language_name, section_name }
import ../../share/language

view SectionsScreen() at "/sections" in Shell {
  live listed = await Server.sections.list()
  live in_use = with_pending_moves(@listed).filter(section => not section.is_retired)
  live retired = @listed.filter(section => section.is_retired)

  <title>{translate("The consent form")}</title>
  <header>
    <hgroup>
      <h1>{translate("The consent form")}</h1>
      <p>{translate("Parents hear the sections in this order, and answer each one separately.")}</p>
    </hgroup>
    <a class="button primary" href="/sections/new">
      <Icon name={icons.plus}/>{translate("Write a section")}
    </a>
  </header>
  if @in_use.is_empty() {
    <div class="empty">
      <Icon name={icons.file_pen_line}/>
      <p>{translate("The form has no sections yet.")}</p>
      if @listed.is_empty() {
        <button on.click={await Server.sections.add_suggested()}>
          {translate("Start with four suggested sections")}
        </button>
        <small>{translate("Check their wording before they're read to a parent.")}</small>
      }
    </div>
  } else {
    <Sortable
      items={@in_use}
      id={section => section.id}
      name={section => section_name(section.heading)}
      label={translate("Sections")}
      on.move={Server.sections.move(value.id, value.before)}
    >
      view row(section) { <SectionRow section={section}/> }
    </Sortable>
  }
  if not @retired.is_empty() {
    <section class="retired">
      <h2>{translate("Retired")}</h2>
      <ul class="list">
        for section in @retired { <li><SectionRow section={section}/></li> }
      </ul>
    </section>
  }
}

// Keeps a dragged row where it was dropped until the server has answered.
fn with_pending_moves(saved: [ListedSection]) -> List<ListedSection> {
  var order: List<ListedSection> = saved
  for call in Server.sections.move.pending {
    moved = order.remove(order.find_where(it => it.id == call.args.id) else continue)
    order.insert(order.find_where(it => call.args.before == it.id) else order.size, moved)
  }

  order
}

view SectionRow(section: ListedSection) {
  live name = section_name(section.heading)

  <div class="row section">
    <div class="titles">
      <strong>{@name}</strong>
      <span class="muted">
        <span lang="ta">{section.heading.tamil}</span>
        " · "
        <span lang="si">{section.heading.sinhala}</span>
      </span>
    </div>
    <div class="row">
      for language in language.Language.all {
        <a
          class="button small"
          href="/sections/{section.id}/{language.name}"
          aria-label="{translate("Rewrite")}: {@name}, {language_name(language)}"
        >
          <Icon name={icons.pencil}/>{language_name(language)}
        </a>
      }
      <RowButton
        label={if section.is_retired { translate("Use again") } else { translate("Retire") }}
        row={@name}
        on.click={await Server.sections.set_retired(section.id, not section.is_retired)}
      />
    </div>
  </div>
}

view NewSectionScreen() at "/sections/new" in Shell {
  // This is refused for a caregiver, who then isn't offered a form that they couldn't save.
  live _listed = await Server.sections.list()
  var draft = Draft<NewSection>.blank()

  <title>{translate("Write a section")}</title>
  <hgroup>
    <BackLink href="/sections" label={translate("The consent form")}/>
    <h1>{translate("Write a section")}</h1>
    <p>{translate("Ask for just one thing, and say the same in both languages.")}</p>
  </hgroup>
  <form
    edits={edit @draft}
    key={1}
    on.submit={
      _ = await Server.sections.add(form)
      form.reset()
      router.push("/sections")
    }
  >
    <Field
      label={translate("Short name")}
      hint={translate("Staff who use the app in English see this name.")}
      value={edit @draft.name}
      required
    />
    <div class="columns">
      <section class="card stack" id="tamil" aria-label={language_name(:tamil)}>
        <h2>{language_name(:tamil)}</h2>
        <ScriptFields script={edit @draft.tamil} language={:tamil}/>
      </section>
      <section class="card stack" id="sinhala" aria-label={language_name(:sinhala)}>
        <h2>{language_name(:sinhala)}</h2>
        <ScriptFields script={edit @draft.sinhala} language={:sinhala}/>
      </section>
    </div>
    <drafts.Autosave name="new section"/>
    <footer><button class="primary">{translate("Add to the form")}</button></footer>
  </form>
}
