// The leads worth trying, each with its reason.
import messages { translate }
import ../../src/book
import ./layout { Shell }
import ./lead_reason { LeadReason }
import ./open_fit
import ./reading { Lead }
import ./words { say }

const batch = 24

view LeadsScreen(edit car: Text = "") at "/leads" in Shell {
  live known = await Server.book.whole()
  var limit = batch

  // The address may name a car that has been removed.
  live chosen: Text = if @known.cars.any(it => it.id == @car) { @car } else { "" }
  live ranked = reading.ranked_leads(@known, @chosen)
  live shown = @ranked[..min(@limit, @ranked.size)].filter_map(
    ids => reading.find_lead(@known, ids.car_id, ids.part_id)
  )

  <title>{translate("Leads")}</title>
  <main class="flow">
    <header>
      <hgroup>
        <h1>{say(:leads_worth_trying(@ranked.size))}</h1>
        <p>{translate("Two cars that took the same two parts of a kind may well take a third.")}</p>
      </hgroup>
      <select aria-label={translate("Car")} value={@chosen} on.change={@car = value}>
        <option value="">{translate("All cars")}</option>
        for choice in @known.cars { <option value={choice.id}>{choice.name}</option> }
      </select>
    </header>
    if @ranked.is_empty() {
      <p class="empty">
        {translate(
          "Leads come from parts that bolted on with nobody disagreeing. Report more results, and they'll appear here."
        )}
      </p>
    }
    <div class="leads">
      for lead in @shown key "{lead.car.id}-{lead.part.id}" { <LeadCard lead={lead}/> }
    </div>
    if @ranked.size > @limit {
      <button on.click={@limit += batch}>{translate("Show more")}</button>
    }
  </main>
}

view LeadCard(lead: Lead) {
  <article class="card">
    <hgroup>
      <h2>{lead.part.label}</h2>
      <p>{say(:try_on(lead.car.name))}</p>
    </hgroup>
    <LeadReason lead={lead}/>
    <button
      aria-label="{translate("I've tried it")}: {say(:part_on_car(lead.part.label, lead.car.name))}"
      on.click={open_fit.show(lead.car.id, lead.part.id)}
    >
      {translate("I've tried it")}
    </button>
  </article>
}
