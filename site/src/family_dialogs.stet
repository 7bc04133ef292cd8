// The dialogs in which a family's details are typed.
import editing { Draft }
import messages { translate }
import router
import widgets/combobox
import widgets/dialog
import ../../share/language { Language }
import ../../share/same_words { search_key }
import ../../src/families { Family, ListedParent }
import ./controls { Field }
import ./words { language_name, parent_label }

pub view EnrolDialog(on.close) {
  var is_sibling = false

  <dialog.Dialog aria-label={translate("Enrol a child")} on.close={on.close()}>
    <div class="stack">
      <h2>{translate("Enrol a child")}</h2>
      <label>
        <input type="checkbox" role="switch" checked={edit @is_sibling}/>
        {translate("Their parent is already listed")}
      </label>
      if @is_sibling {
        <SiblingForm on.close={on.close()}/>
      } else {
        <NewFamilyForm on.close={on.close()}/>
      }
    </div>
  </dialog.Dialog>
}

view NewFamilyForm(on.close) {
  var draft = Draft<Family>.blank()

  <form
    edits={edit @draft}
    key={1}
    on.submit={
      id = await Server.families.enrol(form)
      router.push("/children/{id}")
    }
  >
    <FamilyFields family={edit @draft}/>
    <Buttons label={translate("Enrol")} on.close={on.close()}/>
  </form>
}

view SiblingForm(on.close) {
  // allow(unchecked-edit): This adds a child, and the saved parents are only its options.
  <form
    on.submit={
      id = await Server.families.enrol_sibling(form)
      router.push("/children/{id}")
    }
  >
    <ChildNameField name="child_name"/>
    <ListedParentField/>
    <Buttons label={translate("Enrol")} on.close={on.close()}/>
  </form>
}

fn keyed_option(parent: ListedParent) -> (Text, combobox.Option) {
  label = parent_label(parent.details)
  (search_key(label), combobox.Option { value: parent.id, label })
}

pub view ListedParentField() {
  var search = ""
  live parents = Server.families.parents()
  live keyed = @parents.map(all => all.map(keyed_option))
  live wanted = search_key(@search)
  live options = @keyed.map(all => all.filter(it => it.0.contains(@wanted)).map(it => it.1))

  <label>
    {translate("Parent's name")}
    <combobox.SearchableSelect
      name="parent_id"
      options={@options}
      aria-label={translate("Parent's name")}
      required
      on.search={@search = value}
    />
  </label>
}

pub view CorrectionDialog(id: Str, family: Family, on.close) {
  var draft = Draft.of(family)

  <dialog.Dialog aria-label={translate("Correct the details")} on.close={on.close()}>
    <form
      edits={edit @draft}
      key={id}
      on.submit={
        await Server.families.correct(id, form)
        await on.close()
      }
    >
      <h2>{translate("Correct the details")}</h2>
      <FamilyFields family={edit @draft}/>
      <Buttons label={translate("Save")} on.close={on.close()}/>
    </form>
  </dialog.Dialog>
}

view FamilyFields(edit family: Draft<Family>) {
  <ChildNameField value={edit @family.child_name}/>
  <ParentNameField value={edit @family.parent.name}/>
  <HomeField value={edit @family.parent.home}/>
  <LanguageField value={edit @family.parent.language}/>
}

// Each of these takes a `value` in a form that edits a draft, or else a `name`.
view ChildNameField(...input) {
  <Field label={translate("Child's name")} required autocomplete="off" .../>
}

pub view ParentNameField(...input) {
  <Field label={translate("Parent's name")} required autocomplete="off" .../>
}

pub view HomeField(...input) {
  <Field label={translate("Home")} hint={translate("Their division and line.")} required .../>
}

pub view LanguageField(...select) {
  <label>
    {translate("Parent's language")}
    <select required ...>
      <option value="">{translate("Choose a language")}</option>
      for language in Language.all {
        <option value={language}>{language_name(language)}</option>
      }
    </select>
  </label>
}

pub view Buttons(label: Str, on.close) {
  <footer>
    <button type="button" on.click={on.close()}>{translate("Cancel")}</button>
    <button class="primary">{label}</button>
  </footer>
}
