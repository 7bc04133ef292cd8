// Where a supervisor rewrites one section in one language, beside what parents made of it.
import drafts
import editing { Draft }
import locale
import messages { translate }
import extra/diff_view
import extra/prose_diff { Paragraph }
import widgets/toasts
import ../../share/language { Language }
import ../../src/consent_form { Script }
import ../../src/sections
import ../../src/understanding { Version }
import ./controls { BackLink }
import ./layout { Shell }
import ./rate_bar { RateBar }
import ./script_fields { ScriptFields }
import ./timeline { ReplyText }
import ./words { language_name, section_name, version_name }

view RewriteScreen(id: Text, language: Language) at "/sections/{id}/{language}" in Shell {
  live versions = await Server.understanding.versions(id, language)
  live name = "{section_name(@versions.heading)} · {language_name(language)}"

  <title>{@name}</title>
  <hgroup>
    <BackLink href="/sections" label={translate("The consent form")}/>
    <h1>{@name}</h1>
  </hgroup>
  <div class="columns" style.--column-width="22rem">
    <div>
      <RewriteForm id={id} language={language} script={@versions.current.script}/>
    </div>
    <div class="stack">
      <VersionCard version={@versions.current} language={language}/>
      for version in @versions.earlier {
        <VersionCard version={version} language={language} replaced_by={@versions.current.script}/>
      }
    </div>
  </div>
}

view RewriteForm(id: Str, language: Language, script: Script) {
  var draft = Draft.of(script)

  <form
    class="card"
    style.max-width="none"
    edits={edit @draft}
    key={id}
    on.submit={
      await Server.sections.rewrite(id, language, form)
      toasts.show(translate("Saved."), kind: :success)
    }
  >
    <ScriptFields script={edit @draft} language={language}/>
    <p class="alert">
      {translate(
        "Earlier answers still stand, so keep the meaning the same. To ask for something different, retire this section and write a new one."
      )}
    </p>
    <drafts.Autosave name="rewrite"/>
    <footer><button class="primary">{translate("Save as a new version")}</button></footer>
  </form>
}

view VersionCard(version: Version, language: Language, replaced_by: Script? = none) {
  <article class="card stack">
    <div class="row">
      <h2>{version_name(version.number)}</h2>
      if replaced_by is none { <span class="badge primary">{translate("Latest")}</span> }
      <small class="muted end">{locale.moment_date(version.written_at)}</small>
    </div>
    <RateBar rate={version.rate}/>
    if not version.mistakes.is_empty() {
      <h3>{translate("What they said instead")}</h3>
      <ul class="list mistakes">
        for i, mistake in version.mistakes key i {
          <li>
            <div><ReplyText reply={mistake.reply} language={language}/></div>
            <b>"{mistake.parents}"</b>
          </li>
        }
      </ul>
    }
    if replaced_by is some(latest) {
      <details>
        <summary>{translate("What has changed since")}</summary>
        <diff_view.Prose
          before={paragraphs(version.script)}
          after={paragraphs(latest)}
          lang={language.tag}
        />
      </details>
    }
  </article>
}

fn paragraphs(script: Script) -> List<Paragraph> {
  Script { title, text, question, right_reply, wrong_reply, other_wrong_reply, explanation } =
    script
  parts = [title, text, question, right_reply, wrong_reply, other_wrong_reply else "", explanation]
  prose_diff.from_text(parts.join("\n"))
}
