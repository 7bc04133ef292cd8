// The frames that go around the screens.
import avatar { Avatar }
import drafts
import icons { Icon }
import messages { translate }
import router
import widgets/dialog
import widgets/menus
import widgets/toasts
import widgets/tooltips
import ../../src/account
import ../../src/witnessing
import ./sign_in { FreshSignInForm, SignInAgain, sign_out }
import ./unsaved_nos { UnsavedNos }

// The languages of the page's own words, whose translations are in site/catalogs.
table PageLanguage | own_name: Str {
  ta               | "தமிழ்"
  si               | "සිංහල"
  en               | "English"
}

// This keeps the rest of the address, which may have a chosen section or an invitation's code.
fn address_in(language: PageLanguage) -> Href {
  (tag, fragment) = (language.name, router.fragment())
  link: Href = if fragment.is_empty() { "?lang={tag}" } else { "?lang={tag}#{fragment}" }
  router.with_current_query(link)
}

// Goes around every screen.
pub view Layout(children: view()) {
  <title>{translate("Consent Read Aloud")}</title>
  if Server.session_ended { <SignInAgain/> }

  // An invisible screen keeps its typing and its scroll position.
  <div class.signed-out={Server.session_ended}>
    <UnsavedNos/>
    children()
    <dialog.ConfirmDialog/>
  </div>

  // The last title wins, and the screen's may be private.
  if Server.session_ended { <title>{translate("Sign in again")}</title> }
}

// Goes around the screens that need no account.
pub view Entrance(children: view()) {
  <div class="entrance">
    <aside>
      <Icon name={icons.leaf}/>
      <strong>{translate("Consent Read Aloud")}</strong>
      <p>{translate("Read it aloud. Check that it was understood. Have the answer witnessed.")}</p>
    </aside>
    <main class="stack">
      children()
      <nav class="row" aria-label={translate("Language")}>
        for language in PageLanguage.all {
          <a class="button small" href={address_in(language)} lang={language.name}>
            {language.own_name}
          </a>
        }
      </nav>
    </main>
  </div>
}

// Goes around the screens for staff who are signed in.
pub view Shell(children: view()) in Layout {
  live me = await Server.account.me()
  live to_witness = await Server.witnessing.count_for_me()

  // Shows what the other staff have done meanwhile.
  task live { await Server.follow_changes() }

  // A screen that has a query is refused by the server too.
  if @me.is_witness_only and current("witness") is none {
    <Entrance><FreshSignInForm/></Entrance>
    return
  }
  <div class="shell side">
    <header>
      <a class="brand" href="/"><Icon name={icons.leaf}/>{translate("Consent Read Aloud")}</a>
      <nav>
        <a href="/" aria-current={current("children")}>
          <Icon name={icons.baby}/>{translate("Children")}
        </a>
        <a href="/witness" aria-current={current("witness")}>
          <Icon name={icons.ear}/>{translate("Witness")}
          if @to_witness > 0 { <span class="badge">"{@to_witness}"</span> }
        </a>
        <a href="/permissions" aria-current={current("permissions")}>
          <Icon name={icons.shield_check}/>{translate("Permissions")}
        </a>
        if @me.is_supervisor {
          <a href="/understanding" aria-current={current("understanding")}>
            <Icon name={icons.chart_bar}/>{translate("Understanding")}
          </a>
          <a href="/sections" aria-current={current("sections")}>
            <Icon name={icons.file_pen_line}/>{translate("Form")}
          </a>
        }
      </nav>
      <div class="row"><AccountMenu me={@me}/></div>
    </header>
    <main class="flow">
      children()
      <drafts.UnsavedDrafts/>
    </main>
  </div>
  <toasts.ToastList/>
  <tooltips.Tooltips/>
}

// Gives a link's `aria-current`, from the first part of the address.
fn current(area: Str) -> Literal? {
  if (router.segments().first() else "children") == area { "page" } else { none }
}

view AccountMenu(me: account.Me) {
  <menus.Menu class="ghost" aria-label={translate("Account menu")}>
    view label() {
      <Avatar name={me.name}/>
      <span class="wide-only">{me.name}</span>
    }
    <menus.MenuLink href="/account">{translate("Your account")}</menus.MenuLink>
    if me.is_supervisor {
      <menus.MenuLink href="/people">{translate("Staff")}</menus.MenuLink>
    }
    <hr/>
    for language in PageLanguage.all {
      <menus.MenuLink href={address_in(language)} lang={language.name}>
        {language.own_name}
      </menus.MenuLink>
    }
    <hr/>
    <menus.MenuItem on.click={await sign_out()}>{translate("Sign out")}</menus.MenuItem>
  </menus.Menu>
}
