// What happened at a section's readings, in order.
import locale
import messages { translate }
import ../../share/language { Language }
import ../../src/reading { Reply }
import ../../src/records { Event }

table Say                   | text: Literal? {
  understood(name: Text)    | `{name} read it aloud. The reply was correct.`
  misunderstood(name: Text) | `{name} read it aloud. It wasn't understood.`
  recorded_yes(name: Text)  | `{name} recorded a yes.`
  recorded_no(name: Text)   | `{name} recorded a no.`
  witnessed_yes(name: Text) | `{name} witnessed the yes.`
  witnessed_no(name: Text)  | `{name} witnessed the no.`
  set_aside(name: Text)     | `{name} set this reading aside.`
}

Say is translated

pub view Timeline(events: [Event]) {
  <ol class="timeline">
    for i, happened in events key i {
      <li>
        <div>
          <span class="what">{say(sentence(happened))}</span>
          if happened.what is :asked(language, reply, _) {
            <div class="muted"><ReplyText reply={reply} language={language}/></div>
          }
        </div>
        <time class="muted">{locale.date_time(happened.at)}</time>
      </li>
    }
  </ol>
}

fn sentence(happened: Event) -> Say {
  name = happened.staff_name
  match happened.what {
    :asked(_, _, true) => :understood(name)
    :asked(_, _, false) => :misunderstood(name)
    :recorded(:yes) => :recorded_yes(name)
    :recorded(:no) => :recorded_no(name)
    :witnessed(:yes) => :witnessed_yes(name)
    :witnessed(:no) => :witnessed_no(name)
    :set_aside => :set_aside(name)
  }
}

pub view ReplyText(reply: Reply, language: Language) {
  match reply {
    :listed(text) => <q lang={language.tag}>{text}</q>
    :unsure => <span>{translate("Doesn't know")}</span>
    :other(text) => <span>{translate("In their own words")} ": " <q>{text}</q></span>
  }
}
