// The supervisor's list of the form's sections.
import messages { translate }
import ../../src/sections
import ./layout { Shell }

view SectionsScreen() at "/sections" in Shell {
  live listed = await Server.sections.list()

  <title>{translate("The consent form")}</title>
  <h1>{translate("The consent form")}</h1>
  if @listed.is_empty() {
    <p class="empty">{translate("The form has no sections yet.")}</p>
  }
  <ul class="list">
    for section in @listed { <li>{section.heading.name}</li> }
  </ul>
}
