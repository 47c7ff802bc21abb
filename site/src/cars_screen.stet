// The car models.
import icons { Icon }
import messages { translate }
import ../../src/account
import ../../src/cars { Car }
import ./car_form { NewCarDialog }
import ./car_picture { CarPicture }
import ./layout { Shell }

view CarsScreen() at "/cars" in Shell {
  live listed = await Server.cars.list()
  live is_senior = await Server.account.is_senior()
  var is_adding = false

  <title>{translate("Cars")}</title>
  <main class="flow">
    <header>
      <hgroup>
        <h1>{translate("Cars")}</h1>
        <p>{translate("The models that we keep on the road.")}</p>
      </hgroup>
      if @is_senior {
        <button class="primary" on.click={@is_adding = true}>
          <Icon name={icons.plus}/>{translate("List a car")}
        </button>
      }
    </header>
    if @listed.is_empty() {
      <p class="empty">{translate("No cars yet. A senior mechanic lists them here.")}</p>
    }
    <ul class="cars">
      for car in @listed { <CarCard car={car}/> }
    </ul>
    if @is_adding { <NewCarDialog on.close={@is_adding = false}/> }
  </main>
}

view CarCard(car: Car) {
  <li class="card">
    <CarPicture year={car.details.year} paint={car.details.paint}/>
    <h2>{car.name}</h2>
  </li>
}
