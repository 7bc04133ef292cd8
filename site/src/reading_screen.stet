// Where a caregiver sits with a parent and goes through one section.
import calls
import icons { Icon }
import messages { translate }
import widgets/dialog
import ../../src/consent
import ../../src/families { ListedParent, ParentDetails }
import ../../src/prompts { Progress }
import ../../src/reading { Stage }
import ../../src/records { Entry }
import ./controls { BackLink }
import ./layout { Shell }
import ./reading_steps { ReadingSteps }
import ./stages { StageBadge, StageMark, is_answered }
import ./unsaved_nos { No }
import ./words { now_answers, parent_caption, parent_label, section_name }

table Say                               | text: Literal? {
  reading_to(parent: Text, child: Text) | `Reading to {parent}, for {child}`
  read_to(parent: Text)                 | `Read to {parent}`
  no_from(parent: Text)                 | `Record a no from {parent}`
}

Say is translated

// What the screen shows beside its sections.
type Card = parent_changed | outcome | steps

table card_for(is_same_parent: Bool, stage: Stage, is_reading_again: Bool) -> Card {
  false | _                                  | _     => :parent_changed
  true  | :waiting(:yes) or :witnessed(:yes) | _     => :outcome
  true  | :waiting(:no) or :witnessed(:no)   | false => :outcome
  true  | _                                  | _     => :steps
}

view ReadingScreen(
  child_id: Text,
  section_id: Text,
) at "/children/{child_id}/{section_id}" in Shell {
  live child = await Server.records.of_child(child_id)
  live sitting = await Server.prompts.sitting(child_id, section_id)
  live in_use = @child.entries.filter(it => not it.is_retired)
  live stage = @sitting.progress?.stage else Stage.unread
  live has_no = @stage is :waiting(:no) | :witnessed(:no)
  live whose = @child.entries.first_where(it => it.section_id == section_id)?.readings.last()?.whose
  live parent = ListedParent { id: @child.parent_id, details: @child.family.parent }

  var is_reading_again = false

  // The screen follows a change of parent, but the earlier one may still be in the room.
  var sitting_with = @parent.id

  live card = card_for(@sitting_with == @parent.id, @stage, @is_reading_again)

  // A no is made when it's pressed, and keeps the names that the screen has then.
  fn no_from(giver: ListedParent) -> No {
    No {
      parent_id: giver.id,
      child_id,
      section_id,
      parent: parent_label(giver.details),
      child: @child.family.child_name,
      section: @sitting.heading,
    }
  }

  fn record(no: No) {
    await unsaved_nos.record(no)
    @is_reading_again = false
  }

  <title>{section_name(@sitting.heading)}</title>
  <hgroup>
    <BackLink href="/children/{child_id}" label={@child.family.child_name}/>
    <h1>{section_name(@sitting.heading)}</h1>
    <p>{say(:reading_to(parent_label(@parent.details), @child.family.child_name))}</p>
  </hgroup>
  if @child.has_left {
    <p class="alert warning">{translate("This child has left the crèche.")}</p>
  } else if not @in_use.any(it => it.section_id == section_id) {
    <p class="alert warning">{translate("This section is no longer on the form.")}</p>
  }
  <div class="sitting">
    <SectionLinks child_id={child_id} entries={@in_use} current={section_id}/>
    <div class="stack" tabindex="-1">
      match @card {
        :parent_changed => {
          <ParentChanged parent={@parent.details} on.proceed={@sitting_with = @parent.id}/>
          if @has_no { <Outcome stage={@stage} whose={@whose}></Outcome> }
        }
        :outcome => <Outcome stage={@stage} whose={@whose}>
          <NextLink child_id={child_id} entries={@in_use} current={section_id}/>
          if @has_no {
            <button on.click={@is_reading_again = true}>{translate("Read it again")}</button>
          } else {
            <button on.click={await take_back_yes(no_from(@parent))}>
              {translate("The parent now says no")}
            </button>
          }
        </Outcome>
        :steps => <ReadingSteps
          child_id={child_id}
          parent={@parent}
          sitting={@sitting}
          key={@parent.id}
          on.yes_saved={@is_reading_again = false}
          on.no={await record(no_from(@parent))}
        />
      }
      if @sitting.progress is some(progress)
          and progress.stage is :misunderstood | :understood | :waiting(:yes) {
        <StartAgainButton progress={progress}/>
      }
      if not @child.earlier_parents.is_empty() {
        <EarlierParents
          parents={@child.earlier_parents}
          on.no={
            no = no_from(value)
            if await confirm_earlier_parents(no) { await record(no) }
          }
        />
      }
    </div>
  </div>
}

view SectionLinks(child_id: Str, entries: [Entry], current: Str) {
  <nav aria-label={translate("Sections")}>
    for entry in entries {
      name = section_name(entry.heading)
      <a
        href="/children/{child_id}/{entry.section_id}"
        aria-current={if entry.section_id == current { "page" }}
      >
        <StageMark stage={entry.standing.stage} section={name}/>
        <span class="wide-only" aria-hidden="true">{name}</span>
      </a>
    }
  </nav>
}

view ParentChanged(parent: ParentDetails, on.proceed) {
  <div class="card stack">
    <p class="alert warning" role="status">{now_answers(parent)}</p>
    <div>
      <button class="primary wraps" on.click={on.proceed()}>
        {say(:read_to(parent_label(parent)))}
      </button>
    </div>
  </div>
}

view Outcome(stage: Stage, whose: ParentDetails?, children: view()) {
  <div class="card stack">
    <div class="row">
      <StageBadge stage={stage}/>
      if whose is some(parent) { <strong>{parent_caption(parent)}</strong> }
    </div>
    <p class="outcome" role="status">
      match stage {
        :waiting(
          :yes
        ) => "{translate("The yes is recorded. It counts once another staff member has witnessed it.")}"
        :witnessed(
          :yes
        ) => "{translate("The parent has agreed. They can change their mind at any time.")}"
        else => "{translate("The no is recorded, and counts from now.")}"
      }
    </p>
    <div class="row">children()</div>
  </div>
}

// Leads to the next section that has no answer, or else to the child's form.
view NextLink(child_id: Str, entries: [Entry], current: Str) {
  at = entries.find_where(entry => entry.section_id == current) else 0

  if entries[at..].first_where(entry => not is_answered(entry.standing.stage)) is some(next) {
    <a class="button primary" href="/children/{child_id}/{next.section_id}">
      {translate("Next section")}<Icon name={icons.arrow_right}/>
    </a>
  } else {
    <a class="button primary" href="/children/{child_id}">{translate("See the whole form")}</a>
  }
}

fn take_back_yes(no: No) {
  detail = translate("This takes back their yes at once.")
  if await dialog.confirm(translate("The parent now says no"), detail, translate("Record a no")) {
    await unsaved_nos.record(no)
  }
}

view EarlierParents(parents: [ListedParent], on.no: ListedParent) {
  <section class="card stack">
    <p>{translate("Anyone who once answered for this child can still say no.")}</p>
    <div class="row">
      for parent in parents {
        <button class="wraps" on.click={await on.no(parent)}>
          {say(:no_from(parent_label(parent.details)))}
        </button>
      }
    </div>
  </section>
}

fn confirm_earlier_parents(no: No) -> Bool {
  detail = translate("This ends any yes or unfinished reading for this section at once.")
  await dialog.confirm(say(:no_from(no.parent)), detail, translate("Record a no"))
}

view StartAgainButton(progress: Progress) {
  live decision = calls.deciding_on(progress.stage)

  <div>
    <button
      class="ghost"
      on.click={
        detail = translate("This reading stays on record, but a yes will need a new correct reply.")
        if await dialog.confirm(
          translate("Start this section again"),
          detail,
          translate("Set it aside"),
        ) {
          await Server.consent.set_aside(progress.reading_id, @decision.seen)
        }
      }
    >
      <Icon name={icons.rotate_ccw}/>{translate("Start this section again")}
    </button>
  </div>
}
