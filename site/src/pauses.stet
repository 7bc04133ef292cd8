// The page can't know what a tap was meant for, so a button that may only just have come under the
// finger takes none.
import locale

const length = 2s

// A pause begins when its view appears, and again when its words change language or a dialog
// closes. The view begins another whenever what it shows has changed.
pub helper pause() {
  var has_run_out = false
  var was_pressed_early = false

  pub action begin() {
    restart if running

    @has_run_out = false

    // A long list is slow to draw, which mustn't count. The second frame comes after the drawing.
    for _ in 0..2 { _ = await Window.next_frame() }
    await sleep(length)
    @has_run_out = true
  }

  pub fn is_over() -> Bool {
    claim result == @has_run_out

    @has_run_out
  }

  pub fn begin_press() { @was_pressed_early = not @has_run_out }

  // Returns whether the press counts. One that began during the pause doesn't, however late it's
  // let go. That's then forgotten, since a screen reader's click has no beginning of its own.
  pub fn finish_press() -> Bool {
    claim if result { @has_run_out }

    was_early = replace(edit @was_pressed_early, false)
    @has_run_out and not was_early
  }

  task watch_language {
    restart on locale.language()

    begin()
  }

  // This goes by the page itself, so that no dialog has to report that it has closed.
  task watch_dialogs {
    loop {
      before = count_dialogs()
      await Window.wait_for_match(open_dialog)
      if count_dialogs() < before { begin() }
    }
  }

  // There are no frames while the browser asks "Leave site?", so that pause counts from the answer.
  task watch_browser_dialogs {
    loop {
      await Window.wait_for(["beforeunload", "afterprint"])
      begin()
    }
  }
}

const open_dialog = "dialog[open]"

fn count_dialogs() -> Int { Window.find(open_dialog, "open").size }

// Its `on.click` has to call `finish_press`. The button can't do that for it, since the proofs in
// app.stet can't follow a handler that's passed in. It isn't `disabled`, which drops the focus.
pub view PausedButton(pause: pause, children: view(), ...button) {
  <button
    aria-disabled={not pause.is_over()}
    on.pointerdown={pause.begin_press()}
    on.keydown={if not event.repeat { pause.begin_press() }}
    ...
  >
    children()
  </button>
}
