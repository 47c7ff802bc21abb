// Draws one kind's proven swaps and leads, as lines from the cars to the parts.
import messages { translate }
import ../../src/book { Chapter, Entry }
import ../../src/cars { Car }
import ./car_picture { CarPicture }
import ./fit_button { FitButton }
import ./marks { PartName }
import ./open_fit
import ./reading
import ./wires { Slot, Wire, Wires }

fn has_line(entry: Entry, car: Car) -> Bool {
  reading.is_proven(entry, car) or entry.leads.has(car.id)
}

pub view SwapMap(chapter: Chapter, all_cars: List<Car>) {
  // The id of the car or the part whose lines stand out.
  var chosen: Text? = none
  live left = all_cars.filter(car => chapter.entries.any(entry => has_line(entry, car)))
  live right = chapter.entries.filter(entry => all_cars.any(car => has_line(entry, car)))

  // What was chosen may have left the map since, as when its only swap is disputed.
  live chosen_car = @left.first_where(car => car.id == @chosen)
  live chosen_entry = @right.first_where(entry => entry.part.id == @chosen)
  live has_choice = @chosen_car is not none or @chosen_entry is not none

  fn choose(id: Text) {
    @chosen = if @chosen == id { none } else { id }
  }

  if @left.is_empty() {
    <p class="empty">{translate("No swap of this kind is proven yet.")}</p>
    return
  }

  <div class="with-details">
    <div class="card map" class.has-choice={@has_choice}>
      <div class="nodes cars">
        for car in @left {
          <button class="plain" aria-pressed={@chosen == car.id} on.click={choose(car.id)}>
            <b>{car.name}</b>
            <CarPicture year={car.details.year} paint={car.details.paint}/>
          </button>
        }
      </div>
      <Lines left={@left} right={@right} chosen={@chosen}/>
      <div class="nodes parts">
        for entry in @right key entry.part.id {
          <button
            class="plain"
            aria-pressed={@chosen == entry.part.id}
            on.click={choose(entry.part.id)}
          >
            <PartName part={entry.part}/>
          </button>
        }
      </div>
    </div>
    <aside class="stack">
      if @chosen_car is some(car) {
        <h2>{car.name}</h2>
        <div>
          for entry in @right if has_line(entry, car) key entry.part.id {
            <FitButton car={car} entry={entry} class="fit-row">
              <PartName part={entry.part}/>
            </FitButton>
          }
        </div>
      } else if @chosen_entry is some(entry) {
        <h2>{entry.part.label}</h2>
        <div>
          for car in @left if has_line(entry, car) {
            <FitButton car={car} entry={entry} class="fit-row"><b>{car.name}</b></FitButton>
          }
        </div>
      } else {
        <p class="empty">{translate("Press a car or a part to follow its lines.")}</p>
      }
    </aside>
  </div>
}

view Lines(left: List<Car>, right: List<Entry>, chosen: Text?) {
  <Wires>
    for row, car in left {
      for index, entry in right if has_line(entry, car) key entry.part.id {
        (from, to) = (Slot { index: row, count: left.size }, Slot { index, count: right.size })
        <g class.chosen={chosen == car.id or chosen == entry.part.id}>
          <Wire from={from} to={to} is_lead={entry.leads.has(car.id)}/>
          <path
            class="reach"
            role="presentation"
            d={wires.curve(from, to)}
            on.click={open_fit.show(car.id, entry.part.id)}
          />
        </g>
      }
    }
  </Wires>
}
