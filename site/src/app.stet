// The page. Each screen is a view with an address, in one of the files that's imported here.
import calls { CallError }
import messages { translate }
import site
import widgets/dialog
import ./layout { Layout }
import ./account_screen
import ./car_screen
import ./cars_screen
import ./find_screen
import ./grid_screen
import ./leads_screen
import ./logbook_screen
import ./map_screen
import ./parts_screen
import ./people_screen
import ./reset_screens
import ./spares_screen
import ./welcome { Welcome }
import ../../src/people
import ../../src/reports

// No screen disables someone, or withdraws a result, without asking first.
claim before Server.people.set_disabled(_, is_disabled) {
  if is_disabled { dialog.confirm returned true }
}

claim before Server.reports.withdraw { dialog.confirm returned true }

const config = site.Config {}

// This takes a screen's place if there's no such address, or if a query that the screen awaits is
// refused.
view ErrorPage(error: CallError) at else in Layout {
  // If a session has just ended, the layout is already offering a sign-in.
  if error.kind is :signed_out and not Server.session_ended {
    <Welcome/>
  } else {
    <main class="flow narrow">
      <h1>{error.message}</h1>
      <a href="/">{translate("Back to the start")}</a>
    </main>
  }
}
