// The car models.
import icons { Icon }
import messages { translate }
import ../../src/account
import ../../src/book { Book }
import ../../src/cars { Car }
import ./car_form { NewCarDialog }
import ./car_picture { CarPicture }
import ./layout { Shell }
import ./standing { Standing }
import ./words { say }

view CarsScreen() at "/cars" in Shell {
  live known = await Server.book.whole()
  live is_senior = await Server.account.is_senior()
  var is_adding = false

  <title>{translate("Cars")}</title>
  <main class="flow">
    <header>
      <hgroup>
        <h1>{translate("Cars")}</h1>
        <p>{translate("The models that we keep on the road.")}</p>
      </hgroup>
      if @is_senior {
        <button class="primary" on.click={@is_adding = true}>
          <Icon name={icons.plus}/>{translate("List a car")}
        </button>
      }
    </header>
    if @known.cars.is_empty() {
      <p class="empty">{translate("No cars yet. A senior mechanic lists them here.")}</p>
    }
    <ul class="cars">
      for car in @known.cars { <CarCard car={car} known={@known}/> }
    </ul>
    if @is_adding { <NewCarDialog on.close={@is_adding = false}/> }
  </main>
}

view CarCard(car: Car, known: Book) {
  (leads, disputes) = (Standing.lead.count(known, car), Standing.disputed.count(known, car))

  <li class="card">
    <CarPicture year={car.details.year} paint={car.details.paint}/>
    <h2><a href="/cars/{car.id}">{car.name}</a></h2>
    <div class="row">
      <span class="badge tone-bolted_on">
        {say(:count_proven(Standing.proven.count(known, car)))}
      </span>
      if leads > 0 {
        <span class="badge tone-lead">{say(:count_leads(leads))}</span>
      }
      if disputes > 0 {
        <span class="badge tone-disputed">{say(:count_disputed(disputes))}</span>
      }
    </div>
  </li>
}
