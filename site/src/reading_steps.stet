// The three steps of a reading: read it, ask the question, and take the answer.
import icons { Icon }
import messages { translate }
import page
import ../../share/language { Language }
import ../../src/consent
import ../../src/families { ListedParent }
import ../../src/prompts { Sitting }
import ./reply_form { ReplyForm }
import ./spoken { LatinSwitch, Spoken, do_you_agree }
import ./words { language_name }

// This records a reply or a yes itself, and leaves every no to the screen.
pub view ReadingSteps(child_id: Str, parent: ListedParent, sitting: Sitting, on.yes_saved, on.no) {
  var language = parent.details.language
  live prompt = if @language is :tamil { sitting.tamil } else { sitting.sinhala }
  live is_rewritten = sitting.progress?.is_rewritten == true
  live is_understood = sitting.progress?.stage == :understood and not @is_rewritten

  // The words on the screen follow a rewrite, but the parent may have heard the earlier ones.
  var began_with: List<Text> = [sitting.tamil.wording_id, sitting.sinhala.wording_id]
  live is_swapped =
    not @began_with.has(@prompt.wording_id) and sitting.progress?.wording_id != @prompt.wording_id
  live is_under_way = sitting.progress?.stage is some(:misunderstood | :understood)
  live needs_reading = not @is_understood and (@is_swapped or (@is_under_way and @is_rewritten))

  // A reply takes things out of the question's step. If the step then shrank, the answers would
  // move up to where "Record the reply" was, and a second tap could record one.
  var height_at_reply = 0.0

  <div class="row"><LanguageSwitch language={edit @language}/><LatinSwitch/></div>
  <Step number={1} title={translate("Read this aloud")}>
    <strong><Spoken text={@prompt.title} language={@language}/></strong>
    <Spoken text={@prompt.text} language={@language}/>
  </Step>
  <Step
    number={2}
    title={translate("Ask the question")}
    id="question"
    style.min-height="{@height_at_reply}px"
  >
    if @needs_reading {
      <p class="alert warning" role="status">
        {translate("This section has been rewritten. Read the new wording to the parent.")}
      </p>
    }
    if sitting.progress?.stage == :misunderstood {
      <div class="alert warning" role="status">
        <div class="stack" style.gap="0.5rem">
          <strong>{translate("Not understood yet. Explain it this way, and ask again.")}</strong>
          <Spoken text={@prompt.explanation} language={@language}/>
        </div>
      </div>
    }
    <Spoken text={@prompt.question} language={@language}/>
    if @is_understood {
      <p class="alert success" role="status">
        <Icon name={icons.circle_check}/>{translate("That's right. The parent has understood.")}
      </p>
    } else {
      last_reply = sitting.progress.map(it => "{it.reading_id} {it.attempt_count}") else ""
      <ReplyForm
        child_id={child_id}
        parent_id={parent.id}
        prompt={@prompt}
        key="{@prompt.wording_id} {last_reply}"
        on.send={@height_at_reply = page.rect("#question")?.height else panic("the form is in it")}
      />
    }
  </Step>
  <Step number={3} title={translate("Ask for their answer")}>
    <Spoken text={do_you_agree(@language)} language={@language}/>
    <div class="answers">
      <button
        disabled={not @is_understood}
        on.click={
          await Server.consent.record_yes(sitting.progress?.reading_id else return)
          await on.yes_saved()
        }
      >
        <Icon name={if @is_understood { icons.check } else { icons.lock }}/>
        {translate("Record a yes")}
      </button>
      <button on.click={await on.no()}>
        <Icon name={icons.x}/>{translate("Record a no")}
      </button>
    </div>
    if not @is_understood {
      <p class="muted">
        {translate("A yes needs a correct reply first. A no is always accepted.")}
      </p>
    }
  </Step>
}

view LanguageSwitch(edit language: Language) {
  <div class="segmented" role="group" aria-label={translate("Language")}>
    for choice in Language.all {
      <button aria-pressed={choice == @language} on.click={@language = choice}>
        {language_name(choice)}
      </button>
    }
  </div>
}

view Step(number: Int, title: Str, children: view(), ...section) {
  <section class="card stack" tabindex="-1" ...>
    <h2><span class="step">"{number}"</span>{title}</h2>
    children()
  </section>
}
