// The page. Each screen is a view with an address, in one of the files that's imported here.
import calls { CallError }
import messages { translate }
import ./layout { Entrance, Layout }
import ./account_screen
import ./child_screen
import ./children_screen
import ./people_screen
import ./permissions_screen
import ./reading_screen
import ./reset_screens
import ./rewrite_screen
import ./sections_screen
import ./sign_in { FreshSignInForm, SignInForm }
import ./understanding_screen
import ./witness_screen

// This takes a screen's place if there's no such address, or if a query that the screen awaits is
// refused.
view ErrorPage(error: CallError) at else in Layout {
  // If a session has just ended, the layout is already offering a sign-in.
  if error.kind is :signed_out and not Server.session_ended {
    <Entrance><SignInForm/></Entrance>
  } else if error.code == "witness_only" {
    <Entrance><FreshSignInForm/></Entrance>
  } else {
    <div class="empty">
      <h1>{error.message}</h1>
      <a href="/">{translate("Go to the first screen")}</a>
    </div>
  }
}
