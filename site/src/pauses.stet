// The page can't know what a tap was meant for, so a button that may only just have come under the
// finger takes none.
import locale

const length = 2s

// A pause begins when its view appears, and again when its words change language or a dialog
// closes. The view begins another whenever what it shows has changed.
pub helper pause() {
  pub var is_over = false
  var was_pressed_early = false

  pub action begin() {
    restart if running

    @is_over = false

    // A long list is slow to draw, which mustn't count. The second frame comes after the drawing.
    for _ in 0..2 { _ = await Window.next_frame() }
    await sleep(length)
    @is_over = true
  }

  pub fn note_press() { @was_pressed_early = not @is_over }

  // A press that began during the pause doesn't count, however late it's let go.
  pub fn takes_press() -> Bool {
    claim if result { @is_over }

    was_early = replace(edit @was_pressed_early, false)
    @is_over and not was_early
  }

  task watch_language {
    restart on locale.language()

    begin()
  }

  // This goes by the page itself, so that no dialog has to report that it has closed.
  task watch_dialogs {
    loop {
      before = count_dialogs()
      await Window.wait_for_match(open_dialog)
      if count_dialogs() < before { begin() }
    }
  }

  // There are no frames while the browser asks "Leave site?", so that pause counts from the answer.
  task watch_browser_dialogs {
    loop {
      await Window.wait_for(["beforeunload", "afterprint"])
      begin()
    }
  }
}

const open_dialog = "dialog[open]"

fn count_dialogs() -> Int { Window.find(open_dialog, "open").size }

// Its handler has to ask `takes_press`. It isn't `disabled`, which would drop the keyboard's focus.
pub view PausedButton(settling: pause, children: view(), ...button) {
  <button
    aria-disabled={not settling.is_over}
    on.pointerdown={settling.note_press()}
    on.keydown={if not event.repeat { settling.note_press() }}
    ...
  >
    children()
  </button>
}
