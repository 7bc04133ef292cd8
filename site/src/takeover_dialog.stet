// Where a supervisor lets another adult take over a child's form.
import calls
import messages { translate }
import widgets/dialog
import ../../src/families { ParentDetails }
import ../../src/takeovers { Household, Sibling, Successor }
import ./family_dialogs { Buttons, HomeField, LanguageField, ListedParentField, ParentNameField }
import ./words { now_answers, section_name }

table Say                    | text: Literal? {
  move_too(child: Text)      | `Move {child} too`
  will_lose(child: Text)     | `{child} will lose permission for:`
  loses_nothing(child: Text) | `{child} has no permission to lose.`
}

Say is translated

pub view TakeoverDialog(child_id: Str, on.close) {
  live household = Server.takeovers.household(child_id)

  <dialog.Dialog aria-label={translate("Change who answers")} on.close={on.close()}>
    if @household is some(present) {
      <TakeoverForm
        child_id={child_id}
        household={present}
        key={present.parent.id}
        on.close={on.close()}
      />
    }
  </dialog.Dialog>
}

view TakeoverForm(child_id: Str, household: Household, on.close) {
  var is_listed = true
  var ticked: List<Text> = []
  live moving = household.children.filter(it => it.id == child_id or @ticked.has(it.id))
  live decision = calls.deciding_on(Household { ..household, children: @moving })

  fn save(successor: Successor) {
    await Server.takeovers.change_parent(@decision.seen, successor)
    await on.close()
  }

  fn save_listed(parent_id: Text) { await save(:listed(parent_id)) }
  fn save_unlisted(parent: ParentDetails) { await save(:unlisted(parent)) }

  <form
    data-never-store=""
    on.submit={if @is_listed { await save_listed(form) } else { await save_unlisted(form) }}
  >
    <hgroup>
      <h2>{translate("Change who answers")}</h2>
      <p>{now_answers(household.parent.details)}</p>
    </hgroup>
    <label>
      <input type="checkbox" role="switch" checked={edit @is_listed}/>
      {translate("The new parent is already listed")}
    </label>
    if @is_listed {
      <ListedParentField/>
    } else {
      <ParentNameField name="name"/>
      <HomeField name="home"/>
      <LanguageField name="language"/>
    }
    for child in household.children if child.id != child_id {
      <label>
        <input
          type="checkbox"
          checked={@ticked.has(child.id)}
          on.change={
            if checked { @ticked.push(child.id) } else { @ticked.retain(id => id != child.id) }
          }
        />
        {say(:move_too(child.name))}
        if child.has_left { <span class="badge">{translate("Has left")}</span> }
      </label>
    }
    <div class="alert warning" role="status">
      <div class="stack losses">
        for child in @moving { <Losses child={child}/> }
        <p>
          {translate(
            "Every earlier yes stops counting for good, even one that's waiting for a witness. A no still stands."
          )}
        </p>
      </div>
    </div>
    <Buttons label={translate("Save")} on.close={on.close()}/>
  </form>
}

view Losses(child: Sibling) {
  if child.permissions.is_empty() {
    <strong>{say(:loses_nothing(child.name))}</strong>
    return
  }
  <div>
    <strong>{say(:will_lose(child.name))}</strong>
    <ul>
      for lost in child.permissions {
        <li>
          {section_name(lost.heading)}
          if lost.is_retired { " (" {translate("Retired")} ")" }
        </li>
      }
    </ul>
  </div>
}
