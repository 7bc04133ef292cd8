// Signing in, which loads the page afresh, and handing the device to a witness.
import messages { translate }
import router
import storage
import widgets/dialog
import ../../src/account
import ./controls { Field }
import ./unsaved_nos

// This is set from "Let a witness sign in here" until they finish or someone signs in as usual. It
// only chooses the form, in every tab. The server decides what a witness may do.
live is_handed_over = storage.slot("handed-over", false, area: :device)

pub fn hand_over() {
  if not await may_leave() { return }
  @is_handed_over.set(true)
  if not @is_handed_over.has_failed { leave("/witness") }
}

pub fn sign_out() {
  if not await may_leave() { return }
  @is_handed_over.set(false)
  leave("/")
}

// A device that has been handed to a witness stays so.
pub fn go_to_sign_in() {
  if await may_leave() { leave("/") }
}

fn may_leave() -> Bool {
  if not unsaved_nos.has_any { return true }
  await dialog.confirm(
    translate("A no may not be saved"),
    translate("Signing out discards every no that hasn't been saved."),
    translate("Discard and sign out"),
    is_destructive: true,
  )
}

fn leave(address: Href) {
  unsaved_nos.discard_all()  // so that the browser doesn't ask again
  Server.sign_out(address)
}

fn sign_in(email: Text, password: Text) {
  await Server.account.sign_in(email, password)
  @is_handed_over.set(false)
}

fn sign_in_as_witness(email: Text, password: Text) {
  await Server.account.sign_in_as_witness(email, password)
  router.replace("/witness")
}

pub view SignInForm() {
  if @is_handed_over.value {
    <form on.submit={await sign_in_as_witness(form)}>
      <h1>{translate("Sign in as a witness")}</h1>
      <p>{translate("This sign-in is for witnessing alone.")}</p>
      <SignInFields/>
      <button type="button" on.click={@is_handed_over.set(false)}>
        {translate("I'm not the witness")}
      </button>
    </form>
  } else {
    <form on.submit={await sign_in(form)}>
      <h1>{translate("Welcome")}</h1>
      <SignInFields/>
      <p class="muted">{translate("New here? Ask your supervisor to invite you.")}</p>
    </form>
  }
}

// Takes the place of any screen but Witness, while the sign-in is for witnessing alone.
pub view FreshSignInForm() {
  <form on.submit={await sign_in(form)}>
    <h1>{translate("Sign in again")}</h1>
    <p>{translate("A witness is signed in here, for witnessing alone.")}</p>
    <SignInFields/>
    <a href="/witness">{translate("Back to witnessing")}</a>
  </form>
}

view SignInFields() {
  <Field label={translate("Email")} name="email" type="email" required autocomplete="username"/>
  <Field
    label={translate("Password")}
    name="password"
    type="password"
    required
    autocomplete="current-password"
  />
  <button class="primary">{translate("Sign in")}</button>

  // This loads a new page, so that SignInAgain doesn't stay over it.
  <a href="/forgot-password" rel="external">{translate("Forgot your password?")}</a>
}

// For a session that ends while a screen is open. The same person signs in with no reload.
pub view SignInAgain() {
  // Escape does nothing, since there's no screen to go back to.
  <dialog aria-label={translate("Sign in again")} class="sign-in-again" on.cancel={}>
    <p class="alert">{translate("Your session has ended.")}</p>
    <SignInForm/>
  </dialog>
}
