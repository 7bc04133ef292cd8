// The fields in which a supervisor writes one section in one language.
import editing { Draft }
import messages { translate }
import ../../share/language { Language }
import ../../src/consent_form { Script }
import ./controls { Field, LongField }

pub view ScriptFields(edit script: Draft<Script>, language: Language) {
  <Field label={translate("Title")} lang={language.tag} value={edit @script.title} required/>
  <LongField
    label={translate("Words to read aloud")}
    hint={translate("Use short sentences and everyday words.")}
    lang={language.tag}
    value={edit @script.text}
    required
  />
  <LongField
    label={translate("Question")}
    hint={translate("Ask what the section means. Avoid a question that a nod could answer.")}
    lang={language.tag}
    value={edit @script.question}
    required
  />
  <Field
    label={translate("The right reply")}
    lang={language.tag}
    value={edit @script.right_reply}
    required
  />
  <Field
    label={translate("A wrong reply")}
    lang={language.tag}
    value={edit @script.wrong_reply}
    required
  />
  <Field
    label={translate("Another wrong reply (optional)")}
    lang={language.tag}
    value={edit @script.other_wrong_reply}
  />
  <LongField
    label={translate("A simpler explanation")}
    hint={translate("This is read if the parent gets the question wrong.")}
    lang={language.tag}
    value={edit @script.explanation}
    required
  />
}
