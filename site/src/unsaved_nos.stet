// The page holds a no from the press until it's saved, and names any that it has given up on.
import browser
import json { Json }
import messages { translate }
import page
import storage
import widgets/dialog
import ../../src/consent
import ../../src/sections { Heading }
import ./words { section_name }

table Say                                         | text: Literal? {
  whose(parent: Text, section: Text, child: Text) | `{parent} said no to “{section}” for {child}.`
}

Say is translated

// It has the names that the screen showed, since there may be no signal to ask for them.
pub data No {
  parent_id: Text,
  child_id: Text,
  section_id: Text,
  parent: Text,
  child: Text,
  section: Heading,
}

pub No is Json

// A parent's no for one child and section is the same no, however often it's pressed.
fn No.id(self) -> Text { "{@parent_id} {@child_id} {@section_id}" }

data Held { no: No, press_id: Text, is_sent_again: Bool }
Held is Json

// This area belongs to one account in one tab, so nobody else sees or sends these. A var wouldn't
// do, since Stet may load the page afresh at a link, as it does after a deploy. If the device
// has no room the slot still has them, and saying so would sound as if a saved no were lost.
live held = storage.slot("unsaved nos", List<Held>(), area: :session, shows_notice: false)

pub live has_any = not @held.value.is_empty()

// A no is named unless its first try is still going on.
live named = @held.value.filter(it => it.is_sent_again or not trying.running_for(it.no.id()))
pub live named_ids = @named.map(it => it.no.id())

// Stet stops trying after this long, though a call may not fail until the server is back.
action trying(id: Text) {
  restart if running for id

  await sleep(30s)
}

pub fn record(no: No) { await send(no, page.uuid()) }

fn send(no: No, press_id: Text) {
  hold(no, press_id)
  trying(no.id())
  await Server.consent.record_no(no.child_id, no.section_id, no.parent_id, press_id) catch e {
    trying.stop_for(no.id())
    fail e
  }

  forget(no)
}

fn hold(no: No, press_id: Text) {
  @held.change(all => {
    if all.find_where(it => it.no.id() == no.id()) is some(at) {
      all[at] = Held { no, press_id, is_sent_again: true }
    } else {
      all.push(Held { no, press_id, is_sent_again: false })
    }
  })
}

fn forget(no: No) { @held.change(all => all.retain(it => it.no.id() != no.id())) }

fn discard(no: No) {
  question = translate("Discard this no?")
  if await dialog.confirm(question, whose(no), translate("Discard"), is_destructive: true) {
    forget(no)
  }
}

pub fn discard_all() { @held.set([]) }

fn whose(no: No) -> Text { say(:whose(no.parent, section_name(no.section), no.child)) }

task ask_before_unloading {
  run while @has_any

  window.on_beforeunload(event => event.prevent_default())
}

// Other things stick to the top of the window too, and have to stay below the notices.
fn publish_height(notices: HTMLElement) {
  style = document.element("html").style
  on_exit(() => style.set_property("--notices-height", none))
  ResizeObserver(_ => style.set_property("--notices-height", "{notices.offset_height}px"))
    .observe(notices)
  await until false  // so that on_exit runs when the notices go
}

pub view UnsavedNos() {
  if not @named.is_empty() {
    <div class="unsaved-nos" tabindex="-1" on.mount={await publish_height(element)}>
      for it in @named key it.no.id() { <Notice no={it.no} press_id={it.press_id}/> }
    </div>
  }
}

view Notice(no: No, press_id: Str) {
  <article class="unsaved-no">
    <div role="alert">
      <strong>{translate("This no may not be saved.")}</strong>
      <p class="whose">{whose(no)}</p>
    </div>
    <div class="row">
      <button class="primary" on.click={await send(no, press_id)}>
        {translate("Send it again")}
      </button>

      // A try that's going on can't be called back.
      <button disabled={trying.running_for(no.id())} on.click={await discard(no)}>
        {translate("Discard")}
      </button>
    </div>
  </article>
}
