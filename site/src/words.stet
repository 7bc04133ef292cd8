// Words that several screens use, in the reader's language.
import locale
import messages { translate }
import ../../share/language { Language }
import ../../share/parent_label { with_home }
import ../../src/families { ParentDetails }
import ../../src/sections { Heading }

pub fn language_name(language: Language) -> Text {
  match language {
    :tamil => translate("Tamil")
    :sinhala => translate("Sinhala")
  }
}

pub fn parent_label(parent: ParentDetails) -> Text { with_home(parent.name, parent.home) }

pub fn section_name(heading: Heading) -> Text {
  match locale.language() {
    "ta" => heading.tamil
    "si" => heading.sinhala
    else => heading.name
  }
}

table Say                 | text: Literal? {
  version(number: Int)    | `Version {number}`
  parent(name: Text)      | `Parent: {name}`
  now_answers(name: Text) | `{name} now answers for this child.`
}

Say is translated

pub fn version_name(number: Int) -> Text { say(:version(number)) }

pub fn parent_caption(parent: ParentDetails) -> Text { say(:parent(parent_label(parent))) }

pub fn now_answers(parent: ParentDetails) -> Text { say(:now_answers(parent_label(parent))) }
