// One car, with everything that has been tried on it and what to try next.
import calls
import icons { Icon }
import messages { translate }
import router
import ../../src/account
import ../../src/book { Entry }
import ../../src/cars { Car }
import ./car_form { EditCarDialog }
import ./car_picture { CarPicture }
import ./fit_button { FitButton }
import ./layout { Shell }
import ./list_buttons { EditButton, RemoveButton }
import ./marks { PartName }
import ./report_button { ReportButton }
import ./standing { Standing }

view CarScreen(id: Text) at "/cars/{id}" in Shell {
  live known = await Server.book.whole()
  live is_senior = await Server.account.is_senior()

  <main class="flow">
    if @known.cars.first_where(it => it.id == id) is some(car) {
      has_results = Standing.all.any(it => it.count(@known, car) > 0)

      <title>{car.name}</title>
      <header>
        <CarPicture year={car.details.year} paint={car.details.paint}/>
        <hgroup><h1>{car.name}</h1><p class="note">{car.details.notes}</p></hgroup>
        if @is_senior { <CarButtons car={car} has_results={has_results}/> }
        <a class="button" href="/find?car={car.id}">
          <Icon name={icons.search}/>{translate("Find a part")}
        </a>
        <ReportButton known={@known} car={car}/>
      </header>
      if not has_results {
        <p class="empty">{translate("Nobody has reported on this car yet.")}</p>
      }
      <div class="shelves">
        for group in Standing.all {
          <Shelf car={car} group={group} entries={group.entries(@known, car)}/>
        }
      </div>
    } else {
      <h1>{translate("That car is no longer listed.")}</h1>
      <a href="/cars">{translate("Go to the cars")}</a>
    }
  </main>
}

view Shelf(car: Car, group: Standing, entries: List<Entry>) {
  if entries.is_empty() { return }

  <div class="card tone-{group.tone}" id="shelf-{group.name}">
    <h2>{group.title()} <span>"{entries.size}"</span></h2>
    for entry in entries key entry.part.id {
      <FitButton car={car} entry={entry} class="fit-row"><PartName part={entry.part}/></FitButton>
    }
  </div>
}

view CarButtons(car: Car, has_results: Bool) {
  live decision = calls.deciding_on(car)
  var is_editing = false

  <div class="row">
    if not has_results {
      <RemoveButton
        name={car.name}
        on.confirm={
          await Server.cars.remove(@decision.seen)
          router.push("/cars")
        }
      />
    }
    <EditButton name={car.name} on.click={@is_editing = true}/>
    if @is_editing {
      <EditCarDialog car={car} has_results={has_results} on.close={@is_editing = false}/>
    }
  </div>
}
