// The car models.
import ../../src/cars
import ./layout { Layout }

view CarsScreen() at "/" in Layout {
  live listed = await Server.cars.list()

  <button on.click={Server.sign_out("/")}>"Sign out"</button>
  <h1>"Cars"</h1>
  <ul>
    for car in @listed { <li><h2>{car.name}</h2></li> }
  </ul>
}
