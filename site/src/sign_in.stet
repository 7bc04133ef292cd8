// Signing in, which loads the page afresh at the same address.
import messages { translate }
import ../../src/account
import ./controls { Field }

pub view SignInForm() {
  <form on.submit={await Server.account.sign_in(form)}>
    <h1>{translate("Welcome")}</h1>
    <Field label={translate("Email")} name="email" type="email" required autocomplete="username"/>
    <Field
      label={translate("Password")}
      name="password"
      type="password"
      required
      autocomplete="current-password"
    />
    <button class="primary">{translate("Sign in")}</button>
    // This loads a new page, so that SignInAgain doesn't stay over it.
    <a href="/forgot-password" rel="external">{translate("Forgot your password?")}</a>
    <p class="muted">{translate("New here? Ask your supervisor to invite you.")}</p>
  </form>
}

// For a session that ends while a screen is open. The same person signs in with no reload.
pub view SignInAgain() {
  // Escape does nothing, since there's no screen to go back to.
  <dialog aria-label={translate("Sign in again")} class="sign-in-again" on.cancel={}>
    <p class="alert">{translate("Your session has ended.")}</p>
    <SignInForm/>
  </dialog>
}
