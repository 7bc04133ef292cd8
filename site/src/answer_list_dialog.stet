// Where a witness confirms several of a parent's answers at once.
import calls { Seen }
import messages { translate }
import widgets/dialog
import ../../src/witnessing { AnswerList }
import ./pauses { PausedButton }
import ./stages { ChoiceBadge }
import ./words { parent_caption, section_name }

pub view AnswerListDialog(opened: AnswerList, on.confirm, on.close) {
  // This doesn't follow the server, so no answer can join it unnoticed.
  var list = opened
  live pause = pauses.pause()

  fn confirm() {
    // The button has already decided on the press. This is for the proof, which can't follow a
    // click to the form that it sends.
    if not @pause.is_over() { return }

    // allow(unchecked-edit): No refresh changes the list, and the server compares all of it.
    await Server.witnessing.confirm_list(Seen.of(@list)) catch e {
      if e.code == "changed_elsewhere" {
        @list = await Server.witnessing.answer_list(@list.child_id)
        @pause.begin()
      }

      fail e
    }

    await on.confirm()
  }

  <dialog.Dialog aria-label={translate("I heard all of these")} on.close={on.close()}>
    <form on.submit={await confirm()}>
      // With the focus on a button, a long list would open at its end.
      <hgroup tabindex="-1" autofocus>
        <h2>{@list.child_name}</h2>
        <p>{parent_caption(@list.parent.details)}</p>
      </hgroup>
      if @list.answers.is_empty() {
        <p class="muted">{translate("None of this parent's answers is waiting for you.")}</p>
      } else {
        <ul class="list">
          for answer in @list.answers {
            <li>
              <span class="section">{section_name(answer.heading)}</span>
              <ChoiceBadge choice={answer.choice}/>
            </li>
          }
        </ul>
      }
      <footer>
        <button type="button" on.click={on.close()}>{translate("Cancel")}</button>
        if not @list.answers.is_empty() {
          // Sending the form would clear "Please look at it again", and so move the button.
          <PausedButton
            class="primary"
            pause={@pause}
            on.click={if not @pause.finish_press() { event.prevent_default() }}
          >
            {translate("Confirm all")}
          </PausedButton>
        }
      </footer>
    </form>
  </dialog.Dialog>
}
