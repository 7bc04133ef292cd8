// Where a caregiver records what the parent said. Choosing and recording are separate presses,
// since a slip would count as the parent's first attempt.
import messages { translate }
import ../../src/consent
import ../../src/consent_form { Sentence }
import ../../src/prompts { Prompt }
import ../../src/reading { Reply }
import ./controls { Field }
import ./spoken { Spoken }

type Pick = listed(Text) | unsure | other

pub view ReplyForm(child_id: Str, parent_id: Str, prompt: Prompt, on.send) {
  var picked: Pick? = none
  var own_words = ""
  live reply: Reply? = match @picked {
    some(:listed(text)) => :listed(text)
    some(:unsure) => :unsure
    some(:other) => Sentence.of(@own_words).map(words => Reply.other(words))
    none => none
  }

  <form
    data-never-store=""
    on.submit={
      on.send()
      await Server.consent.record_reply(child_id, prompt.wording_id, @reply else return, parent_id)
    }
  >
    <fieldset>
      <legend>
        {translate("Let the parent reply in their own way, and then choose the closest.")}
      </legend>
      for text in prompt.replies {
        <Choice pick={:listed(text)} picked={edit @picked}>
          <Spoken text={text} language={prompt.language}/>
        </Choice>
      }
      <div class="pair">
        <Choice pick={:unsure} picked={edit @picked}>{translate("Doesn't know")}</Choice>
        <Choice pick={:other} picked={edit @picked}>{translate("Said something else")}</Choice>
      </div>
    </fieldset>
    if @picked == :other {
      <Field
        label={translate("In their own words")}
        value={edit @own_words}
        maxlength="300"
        required
        autofocus
        autocomplete="off"
      />
    }
    <button class="primary" disabled={@reply is none}>{translate("Record the reply")}</button>
  </form>
}

view Choice(pick: Pick, edit picked: Pick?, children: view()) {
  <label class="choice">
    <input type="radio" name="pick" checked={@picked == pick} on.change={@picked = pick}/>
    children()
  </label>
}
