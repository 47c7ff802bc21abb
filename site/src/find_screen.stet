// The parts of one kind that are worth trying on one car, who has them, and what else is to hand.
import calls { Seen }
import locale
import messages { translate }
import router
import widgets/toasts
import ../../src/finder { Option, Found, Group, Offer, OtherSpare }
import ../../src/holds
import ../../src/parts { Part }
import ../../src/reports { Fit }
import ./layout { Shell }
import ./marks { PartName }
import ./open_fit
import ./standing
import ./words { say }

view FindScreen(edit car: Text = "", edit kind: Text = "") at "/find" in Shell {
  live choices = await Server.finder.choices()

  // The address may name a car or a kind that has been removed.
  live chosen_car: Text = if @choices.cars.any(it => it.id == @car) { @car } else { "" }
  live chosen_kind: Text = if @choices.kinds.any(it => it.id == @kind) { @kind } else { "" }
  live has_choice = @chosen_car != "" and @chosen_kind != ""

  // A list that the server has drawn can't follow the choice until the page's script has come.
  var has_script = false
  live is_locked = @has_choice and not @has_script

  task unlock {
    await next_draw()
    @has_script = true
  }

  <title>{translate("Find a part")}</title>
  <main class="flow">
    <h1>{translate("Find a part")}</h1>
    <div class="choices">
      <label>
        {translate("Car")}
        <select value={@chosen_car} disabled={@is_locked} on.change={@car = value}>
          <option value="">{translate("Choose…")}</option>
          for choice in @choices.cars { <option value={choice.id}>{choice.name}</option> }
        </select>
      </label>
      <label>
        {translate("Kind of part")}
        <select value={@chosen_kind} disabled={@is_locked} on.change={@kind = value}>
          <option value="">{translate("Choose…")}</option>
          for choice in @choices.kinds { <option value={choice.id}>{choice.name}</option> }
        </select>
      </label>
    </div>
    if @has_choice {
      <ChosenList car_id={@chosen_car} kind_id={@chosen_kind}/>
    } else {
      <p class="empty">{translate("Choose a car and a kind of part.")}</p>
    }
  </main>
}

view ChosenList(car_id: Text, kind_id: Text) {
  // An awaited query would keep the last choice's list on the screen until this one's had come.
  live request = Server.finder.search(car_id, kind_id)

  // There's no reply while it's on its way, or if it can't get through. A reply has no list if the
  // car or the kind has just been removed, and the screen is then about to drop that choice.
  if @request is some(reply) and reply is some(found) {
    <Findings found={found}/>
  } else {
    <p class="empty" role="status">
      if @request.failure is none {
        {translate("Loading the list…")}
      } else {
        {translate("The list couldn't be loaded. It will appear when the connection is back.")}
      }
    </p>
  }
}

view Findings(found: Found) {
  if found.options.is_empty() {
    <Shortage found={found}>
      {translate(
        "This car has no option of this kind yet: no part known to go on it, and no lead."
      )}
    </Shortage>
  } else if found.options.all(it => it.offers.is_empty()) {
    <Shortage found={found}>{translate("None of this car's options has a free spare.")}</Shortage>
  }
  for group in Group.all if found.options.any(it => it.group == group) {
    <div class="card tone-{standing.of_group(group).tone}" id="group-{group.name}">
      <h2>{title_of(group)}</h2>
      for option in found.options if option.group == group key option.part.id {
        <OptionRow option={option}/>
      }
    </div>
  }
  if not found.others.is_empty() {
    <div class="card" id="others">
      <hgroup>
        <h2>{translate("Other spares of this kind")}</h2>
        <small>
          {translate("These aren't options: they're untried on this car, and aren't leads.")}
        </small>
      </hgroup>
      for other in found.others key other.part.id { <OtherRow other={other}/> }
    </div>
  }
  if not found.misfits.is_empty() {
    <div class="card tone-no_fit" id="misfits">
      <h2>{translate("Reported not to fit")}</h2>
      for misfit in found.misfits key misfit.part.id {
        <article>
          <SheetButton
            car_id={found.car_id}
            part={misfit.part}
            status={marks.describe(misfit.tally)}
          />
        </article>
      }
    </div>
  }
}

// On a phone the other spares can be out of sight, so this says when there are some.
view Shortage(found: Found, children: view()) {
  <p class="alert">
    children()
    if not found.others.is_empty() {
      " {translate("Other spares of this kind are listed below.")}"
    }
  </p>
}

fn title_of(group: Group) -> Text {
  match group {
    :proven => translate("Proven swaps")
    :lead => translate("Leads")
    :machined => translate("Needed machining")
    :disputed => translate("Disputed: bolted on or needed machining")
  }
}

view OptionRow(option: Option) {
  status = if option.group is :lead {
    say(:partners(option.partners.size, locale.list(option.partners)))
  } else {
    marks.describe(option.tally)
  }

  <article>
    <SheetButton car_id={option.fit.car_id} part={option.part} status={status}/>
    <Offers fit={option.fit} offers={option.offers} is_held={option.is_held}/>
  </article>
}

view OtherRow(other: OtherSpare) {
  status = say(:proven_on(other.cars_proven))

  <article>
    <SheetButton car_id={other.fit.car_id} part={other.part} status={status}/>
    <Offers fit={other.fit} offers={other.offers} is_held={other.is_held}/>
  </article>
}

view SheetButton(car_id: Text, part: Part, status: Text) {
  <button class="plain fit-row" on.click={open_fit.show(car_id, part.id)}>
    <PartName part={part}/>
    " "
    <span class="support">{status}</span>
  </button>
}

view Offers(fit: Fit, offers: List<Offer>, is_held: Bool) {
  if offers.is_empty() { <p class="muted">{translate("No free spare")}</p> }
  for offer in offers { <OfferRow fit={fit} offer={offer} is_held={is_held}/> }
  if is_held {
    <p><a href="/spares">{translate("You're holding one for this car.")}</a></p>
  }
}

view OfferRow(fit: Fit, offer: Offer, is_held: Bool) {
  live decision = calls.deciding_on(fit)
  live summary = say(:has_free(offer.owner, offer.free))

  <div class="offer">
    <div>
      <p>{@summary}</p>
      if not offer.note.is_blank() { <p class="note muted">{offer.note}</p> }
    </div>
    if not is_held {
      <button
        aria-label="{translate("Hold one")}: {fit.part}. {@summary}"
        on.click={await hold_one(@decision.seen, offer.owner_id)}
      >
        {translate("Hold one")}
      </button>
    }
  </div>
}

fn hold_one(seen: Seen<Fit>, owner_id: Text) {
  pressed_under = choice_on_screen()
  _ = await Server.holds.add(seen, owner_id)
  has_moved_on = choice_on_screen() != pressed_under
  toasts.show(confirmation(seen.value, has_moved_on), kind: :success)
}

// This goes by the address and not by the screen's vars, so that it also changes if they leave.
fn choice_on_screen() -> (Text?, Text?) { (router.query("car"), router.query("kind")) }

// On a slow connection they may be looking at something else by now, and "it" would mislead them.
fn confirmation(held: Fit, has_moved_on: Bool) -> Text {
  if has_moved_on { return say(:held_for(held.part, held.car)) }
  translate("It's held for you for 48 hours.")
}
