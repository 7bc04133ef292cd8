// Where a second staff member confirms the answers that they heard.
import icons { Icon }
import messages { translate }
import widgets/dialog
import widgets/relative_time { RelativeTime }
import widgets/toasts
import ../../src/account
import ../../src/consent
import ../../src/reading { Choice }
import ../../src/witnessing { AnswerList, WaitingAnswer }
import ./answer_list_dialog { AnswerListDialog }
import ./layout { Shell }
import ./pauses { PausedButton }
import ./sign_in { hand_over, sign_out }
import ./stages { StageBadge }
import ./unsaved_nos
import ./words { parent_caption, section_name }

table Say                  | text: Literal? {
  recorded_by(name: Text)  | `Recorded by {name}`
  witness_only(name: Text) | `{name} is signed in here, for witnessing alone.`
}

Say is translated

view WitnessScreen() at "/witness" in Shell {
  live children = await Server.witnessing.waiting()
  live me = await Server.account.me()

  // The list isn't part of its card, which may go while the witness is reading it.
  var opened: AnswerList? = none

  live pause = pauses.pause()

  // The notice of an unsaved no moves the list too, since it's above it.
  task watch_list {
    restart on @children, unsaved_nos.named_ids

    @pause.begin()
  }

  <title>{translate("Witness")}</title>
  <header>
    <hgroup>
      <h1>{translate("Waiting for a witness")}</h1>
      <p>{translate("Confirm only an answer that you heard from the parent yourself.")}</p>
    </hgroup>
    if @me.is_witness_only {
      <button on.click={await sign_out()}>
        <Icon name={icons.log_out}/>{translate("Finish and sign out")}
      </button>
    } else {
      <button on.click={await hand_over()}>
        <Icon name={icons.arrow_left_right}/>{translate("Let a witness sign in here")}
      </button>
    }
  </header>
  if @me.is_witness_only { <p class="alert">{say(:witness_only(@me.name))}</p> }
  if @children.is_empty() {
    <div class="empty">
      <Icon name={icons.circle_check}/><p>{translate("No answers are waiting.")}</p>
    </div>
  }
  <div class="stack" tabindex="-1">
    for child in @children {
      <section class="card stack" tabindex="-1">
        <hgroup>
          <h2><a href="/children/{child.id}">{child.name}</a></h2>
          if child.answers.all(it => it.whose is none) { <p>{parent_caption(child.parent)}</p> }
        </hgroup>
        if child.answers.count(it => it.is_listed) >= 2 {
          <button
            class="primary all"
            on.click={@opened = await Server.witnessing.answer_list(child.id)}
          >
            <Icon name={icons.list_checks}/>{translate("I heard all of these")}
          </button>
        }
        for answer in child.answers {
          <AnswerRow answer={answer} pause={@pause}/>
        }
      </section>
    }
  </div>
  if @opened is some(list) {
    <AnswerListDialog
      opened={list}
      on.confirm={
        @opened = none
        say_on_record()
      }
      on.close={@opened = none}
    />
  }
}

view AnswerRow(answer: WaitingAnswer, pause: pauses.pause) {
  <article>
    <div class="stack" style.gap="0.5rem">
      <div class="row">
        <h3>{section_name(answer.heading)}</h3>
        <StageBadge stage={:waiting(answer.choice)}/>
      </div>
      if answer.whose is some(parent) { <strong>{parent_caption(parent)}</strong> }
      if answer.heard is some(heard) {
        <div class="heard" lang={heard.language.tag}>{heard.text}</div>
      }
      <small class="muted">
        <span>{say(:recorded_by(answer.recorded_by))}</span>
        " · "
        <RelativeTime at={answer.recorded_at} is_past={true}/>
      </small>
    </div>
    <div class="buttons">
      if not answer.may_witness {
        <small class="muted">
          {translate(
            "You read this section or recorded its answer, so someone else has to witness it."
          )}
        </small>
      } else {
        is_yes = answer.choice is :yes

        // With this key, a press that began on a yes can't end on the no that has replaced it.
        <PausedButton
          key={answer.choice}
          class={if is_yes { "primary" }}
          pause={pause}
          on.click={if pause.finish_press() { await witness(answer.reading_id, answer.choice) }}
        >
          {heard_label(answer.choice)}
        </PausedButton>
        if is_yes {
          <PausedButton
            class="ghost"
            pause={pause}
            on.click={if pause.finish_press() { await dispute(answer.reading_id) }}
          >
            {translate("They didn't say yes")}
          </PausedButton>
        }
      }
    </div>
  </article>
}

fn heard_label(choice: Choice) -> Text {
  match choice {
    :yes => translate("I heard them say yes")
    :no => translate("I heard them say no")
  }
}

fn witness(reading_id: Text, heard: Choice) {
  await Server.consent.witness(reading_id, heard)
  say_on_record()
}

fn say_on_record() {
  toasts.show(translate("You're on record as the witness."), kind: :success)
}

fn dispute(reading_id: Text) {
  detail = translate("This reading stays on record, but a yes will need a new correct reply.")
  if await dialog.confirm(translate("They didn't say yes"), detail, translate("Set it aside")) {
    await Server.consent.dispute(reading_id)
  }
}
