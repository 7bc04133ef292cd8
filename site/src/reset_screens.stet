// A form that asks for a link by email, and the form that a reset link or an invitation opens.
import messages { translate }
import router
import ../../src/reset
import ./controls { Field }
import ./layout { Entrance, Layout }
import ./sign_in { go_to_sign_in }

view ResetLayout(children: view()) in Layout { <Entrance>children()</Entrance> }

view ForgotPassword() at "/forgot-password" in ResetLayout {
  var is_sent = false

  <title>{translate("Forgot your password?")}</title>
  <h1>{translate("Forgot your password?")}</h1>
  <form
    on.submit={
      @is_sent = false
      await Server.reset.send_link(form)
      @is_sent = true
    }
  >
    <Field
      label={translate("Email")}
      name="email"
      type="email"
      required
      autocomplete="email"
      autofocus
    />
    <button class="primary">{translate("Send a link")}</button>
    <p role="status">
      if @is_sent {
        {
          translate(
            "If that address has an account, a link is on its way. We send at most one every ten minutes. If your invitation has expired, ask to be invited again."
          )
        }
      }
    </p>
    <a href="/">{translate("Back")}</a>
  </form>
}

// The mailed link is /reset#CODE. Opening a second one in the same tab changes only the code.
view ChoosePassword() at "/reset" in ResetLayout {
  var is_set = false

  <title>{translate("Choose a password")}</title>
  <h1>{translate("Choose a password")}</h1>
  if @is_set and router.fragment().is_empty() {
    <p role="status">{translate("Your password has been set.")}</p>
    // Someone else may be signed in on this browser.
    <button class="primary" autofocus on.click={await go_to_sign_in()}>
      {translate("Sign in with it")}
    </button>
  } else {
    <form
      on.submit={
        await Server.reset.set_password(router.fragment(), form)
        @is_set = true
        router.replace("/reset")
      }
    >
      <Field
        label={translate("Password")}
        name="password"
        type="password"
        required
        autocomplete="new-password"
      />
      <button class="primary">{translate("Set password")}</button>
      <a href="/forgot-password">{translate("Get a new link")}</a>
    </form>
  }
}
