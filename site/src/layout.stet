// What goes around the screens.
import avatar { Avatar }
import icons { Icon }
import messages { translate }
import router
import widgets/dialog
import widgets/menus
import widgets/toasts
import widgets/tooltips
import ../../src/account
import ../../src/my_spares
import ./car_picture { CarPicture }
import ./fit_sheet { FitSheet }
import ./language
import ./open_fit
import ./sign_in { SignInAgain }

// Goes around every screen, including those for signing in.
pub view Layout(children: view()) {
  <title>{translate("What Fit the Old Taxi")}</title>
  if Server.session_ended { <SignInAgain/> }

  // An invisible screen keeps its typing and its scroll position.
  <div class.signed-out={Server.session_ended}>children()</div>

  // The last title wins, and the screen's may be private.
  if Server.session_ended { <title>{translate("Sign in again")}</title> }
}

// Goes around the screens that need an account.
pub view Shell(children: view()) in Layout {
  live name = await Server.account.my_name()
  live is_senior = await Server.account.is_senior()
  live waiting = await Server.my_spares.waiting()

  task live { await Server.follow_changes() }

  <div class="shell">
    <header>
      <a class="brand" href="/" aria-label={translate("What Fit the Old Taxi")}>
        <CarPicture year={1957} paint={:mango}/>
        <span>{translate("What Fit the Old Taxi")}</span>
      </a>
      <Sections waiting={@waiting}/>
      <div class="row"><AccountMenu name={@name} is_senior={@is_senior}/></div>
    </header>
    children()
  </div>
  if open_fit.opened is some(ids) { <FitSheet key="{ids.car_id}-{ids.part_id}" ids={ids}/> }
  <dialog.ConfirmDialog/>
  <toasts.ToastList/>
  <tooltips.Tooltips/>
}

view Sections(waiting: Int) {
  <nav>
    <a href="/" aria-current={page_if("")}><Icon name={icons.grid_3x3}/>{translate("Grid")}</a>
    <a href="/map" aria-current={page_if("map")}>
      <Icon name={icons.waypoints}/>{translate("Map")}
    </a>
    <a href="/leads" aria-current={page_if("leads")}>
      <Icon name={icons.lightbulb}/>{translate("Leads")}
    </a>
    <a href="/cars" aria-current={page_if("cars")}><Icon name={icons.car}/>{translate("Cars")}</a>
    <a href="/parts" aria-current={page_if("parts")}>
      <Icon name={icons.cog}/>{translate("Parts")}
    </a>
    <a href="/logbook" aria-current={page_if("logbook")}>
      <Icon name={icons.notebook_pen}/>{translate("Logbook")}
    </a>
    <a href="/find" aria-current={page_if("find")} aria-label={translate("Find a part")}>
      <Icon name={icons.search}/>{translate("Find")}
    </a>
    <a
      href="/spares"
      aria-current={page_if("spares")}
      aria-label={translate("My spares")}
      aria-describedby={if waiting > 0 { "waiting" }}
    >
      <Icon name={icons.package}/>{translate("Spares")}
      if waiting > 0 { <span class="badge" id="waiting">"{waiting}"</span> }
    </a>
  </nav>
}

fn page_if(section: Str) -> Literal? {
  if (router.segments().first() else "") == section { "page" } else { none }
}

view AccountMenu(name: Str, is_senior: Bool) {
  <menus.Menu class="ghost account" aria-label={translate("Your menu")}>
    view label() {
      <Avatar name={name}/>
      <span class="wide-only">{name}</span>
    }
    <menus.MenuLink href="/account">{translate("Your account")}</menus.MenuLink>
    if is_senior {
      <menus.MenuLink href="/people">{translate("People")}</menus.MenuLink>
    }
    <menus.MenuLink href={language.other().address()}>{language.other().own_name}</menus.MenuLink>
    <menus.MenuItem on.click={Server.sign_out("/")}>{translate("Sign out")}</menus.MenuItem>
  </menus.Menu>
}
