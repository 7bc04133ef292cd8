// What happened at a section's readings, and how a family's details were corrected, in order.
import locale
import messages { translate }
import ../../share/language { Language }
import ../../src/family_history { Change }
import ../../src/reading { Reply }
import ../../src/records { Event, ListedReading }
import ./words { parent_caption, parent_label }

table Say                   | text: Literal? {
  understood(name: Text)    | `{name} read it aloud. The reply was correct.`
  misunderstood(name: Text) | `{name} read it aloud. It wasn't understood.`
  recorded_yes(name: Text)  | `{name} recorded a yes.`
  recorded_no(name: Text)   | `{name} recorded a no.`
  witnessed_yes(name: Text) | `{name} witnessed the yes.`
  witnessed_no(name: Text)  | `{name} witnessed the no.`
  set_aside(name: Text)     | `{name} set this reading aside.`
  ended_yes(name: Text)     | `{name} changed who answers, which ended this yes.`
  ended_reading(name: Text) | `{name} changed who answers, which ended this reading.`
  renamed_child(name: Text, was: Text, became: Text) | `{name} changed the child's name from “{was}” to “{became}”.`
  renamed_parent(name: Text, was: Text, became: Text) | `{name} changed the parent's name from “{was}” to “{became}”.`
  changed_home(name: Text, was: Text, became: Text) | `{name} changed the home from “{was}” to “{became}”.`
  renamed_one(name: Text, parent: Text, was: Text, became: Text) | `{name} changed the name of {parent} from “{was}” to “{became}”.`
  changed_ones_home(name: Text, parent: Text, was: Text, became: Text) | `{name} changed the home of {parent} from “{was}” to “{became}”.`
  changed_parent(name: Text, was: Text, became: Text) | `{name} changed who answers from {was} to {became}.`
}

Say is translated

pub view Readings(readings: [ListedReading]) {
  if readings.all(it => it.whose is none) {
    <Timeline events={readings.flat_map(it => copy it.events)}/>
    return
  }
  for i, reading in readings key i {
    <div class="reading">
      if reading.whose is some(parent) { <h3>{parent_caption(parent)}</h3> }
      <Timeline events={reading.events}/>
    </div>
  }
}

view Timeline(events: [Event]) {
  <ol class="timeline">
    for i, happened in events key i {
      <li>
        <div>
          <span class="what" class.ended={happened.what == :ended_by_change(true)}>
            {say(sentence(happened))}
          </span>
          if happened.what is :asked(language, reply, _) {
            <div class="muted"><ReplyText reply={reply} language={language}/></div>
          }
        </div>
        <time class="muted">{locale.date_time(happened.at)}</time>
      </li>
    }
  </ol>
}

fn sentence(happened: Event) -> Say {
  name = happened.staff_name
  match happened.what {
    :asked(_, _, true) => :understood(name)
    :asked(_, _, false) => :misunderstood(name)
    :recorded(:yes) => :recorded_yes(name)
    :recorded(:no) => :recorded_no(name)
    :witnessed(:yes) => :witnessed_yes(name)
    :witnessed(:no) => :witnessed_no(name)
    :set_aside => :set_aside(name)
    :ended_by_change(true) => :ended_yes(name)
    :ended_by_change(false) => :ended_reading(name)
  }
}

pub view ChangeTimeline(changes: [Change]) {
  <ol class="timeline">
    for i, change in changes key i {
      <li>
        <div class="what">{say(change_sentence(change))}</div>
        <time class="muted">{locale.date_time(change.at)}</time>
      </li>
    }
  </ol>
}

fn change_sentence(change: Change) -> Say {
  Change { staff_name, was, became, .. } = change
  match (change.detail, change.whose) {
    (:child_name, _) => :renamed_child(staff_name, was, became)
    (:parent_name, none) => :renamed_parent(staff_name, was, became)
    (:parent_name, some(parent)) => :renamed_one(staff_name, parent_label(parent), was, became)
    (:home, none) => :changed_home(staff_name, was, became)
    (:home, some(parent)) => :changed_ones_home(staff_name, parent_label(parent), was, became)
    (:parent, _) => :changed_parent(staff_name, was, became)
  }
}

pub view ReplyText(reply: Reply, language: Language) {
  match reply {
    :listed(text) => <q lang={language.tag}>{text}</q>
    :unsure => <span>{translate("Doesn't know")}</span>
    :other(text) => <span>{translate("In their own words")} ": " <q>{text}</q></span>
  }
}
