// Which sections are most often misunderstood, in each language.
import messages { translate }
import ../../share/language { Language }
import ../../src/understanding { RatedSection }
import ./layout { Shell }
import ./rate_bar { RateBar, has_too_few, percent }
import ./words { language_name, section_name, version_name }

view UnderstandingScreen() at "/understanding" in Shell {
  live rated = await Server.understanding.overview()

  <title>{translate("Understanding")}</title>
  <hgroup>
    <h1>{translate("What parents misunderstand")}</h1>
    <p>{translate("Only each parent's first attempt at a section counts.")}</p>
  </hgroup>
  if @rated.is_empty() {
    <p class="empty">{translate("The form has no sections yet.")}</p>
  } else {
    <div class="columns" style.--column-width="22rem">
      for language in Language.all {
        <section class="card stack" id={language.name}>
          <h2>{language_name(language)}</h2>
          <ol class="list">
            for section in worst_first(@rated, language) key section.id {
              <RatedRow section={section}/>
            }
          </ol>
        </section>
      }
    </div>
  }
}

fn worst_first(rated: [RatedSection], language: Language) -> List<RatedSection> {
  rated
    .filter(it => it.language == language)
    .sorted_by(it => (has_too_few(it.rate), -(percent(it.rate) else 0), -it.rate.parents))
}

view RatedRow(section: RatedSection) {
  live name = section_name(section.heading)

  <li>
    <div class="stack" style.gap="0.35rem">
      <div class="row">
        <h3>{@name}</h3>
        if section.version > 1 { <span class="muted">{version_name(section.version)}</span> }
        <a
          class="button small end"
          href="/sections/{section.id}/{section.language.name}"
          aria-label="{translate("Rewrite")}: {@name}, {language_name(section.language)}"
        >
          {translate("Rewrite")}
        </a>
      </div>
      <RateBar rate={section.rate}/>
    </div>
  </li>
}
