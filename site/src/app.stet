// The page. Each screen is a view with an address, in one of the files that's imported here.
import calls { CallError }
import messages { translate }
import widgets/dialog
import ../../src/consent
import ../../src/witnessing
import ./layout { Entrance, Layout }
import ./account_screen
import ./child_screen
import ./children_screen
import ./pauses
import ./people_screen
import ./permissions_screen
import ./reading_screen
import ./reset_screens
import ./rewrite_screen
import ./sections_screen
import ./sign_in { FreshSignInForm, SignInForm }
import ./understanding_screen
import ./unsaved_nos
import ./witness_screen

// Whichever screen sends a no, the page is holding it first.
claim before Server.consent.record_no(child_id, section_id, parent_id, _) {
  any unsaved_nos.hold(no, _) returned _ {
    no.child_id == child_id and no.section_id == section_id and parent_id == no.parent_id
  }
}

// It lets go only of one that the server has saved, or after asking.
claim before unsaved_nos.forget(no) {
  Server.consent.record_no(no.child_id, no.section_id, some(no.parent_id), _) returned _
    or dialog.confirm returned true
}

claim before unsaved_nos.discard_all() { sign_in.may_leave returned true }
claim before Server.sign_out(_) { sign_in.may_leave returned true }

// Whichever screen witnesses an answer, it's first told that the pause is over.
claim before Server.consent.witness(_, _) { pauses.pause.finish_press returned true }
claim before Server.witnessing.confirm_list(_) { pauses.pause.is_over returned true }

// This takes a screen's place if there's no such address, or if a query that the screen awaits is
// refused.
view ErrorPage(error: CallError) at else in Layout {
  // If a session has just ended, the layout is already offering a sign-in.
  if error.kind is :signed_out and not Server.session_ended {
    <Entrance><SignInForm/></Entrance>
  } else if error.code == "witness_only" {
    <Entrance><FreshSignInForm/></Entrance>
  } else {
    <div class="empty">
      <h1>{error.message}</h1>
      <a href="/">{translate("Go to the first screen")}</a>
    </div>
  }
}
