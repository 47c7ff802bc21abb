// A hold, as its holder or the spare's owner sees it.
import icons { Icon }
import locale
import messages { translate }
import ../../src/holds
import ../../src/my_spares { ShownHold }
import ./open_fit
import ./words { say }

// `summary` names the other person. Any children go beside the button that cancels it.
pub view HoldDetails(hold: ShownHold, summary: Text, children: view()) {
  <div class="hold">
    <p>{summary}</p>
    <p class="muted">{say(:ends_at(locale.date_time(hold.ends_at)))}</p>
    if hold.is_misfit {
      <button
        class="plain misfit tone-no_fit"
        on.click={open_fit.show(hold.fit.car_id, hold.fit.part_id)}
      >
        <Icon name={icons.triangle_alert}/>{say(:reported_not_to_fit(hold.fit.car))}
      </button>
    }
    <div class="row">
      children()
      <button
        aria-label="{translate("Cancel the hold")}: {hold.fit.part}. {summary}"
        on.click={await Server.holds.cancel(hold.id)}
      >
        {translate("Cancel the hold")}
      </button>
    </div>
  </div>
}
