// A way to reach any part on any car by typing, which is easier than the grid on a phone.
import icons { Icon }
import messages { translate }
import widgets/combobox { Option }
import widgets/dialog
import ../../src/book { Book }
import ../../src/cars { Car }
import ./form_fields { Picker }
import ./open_fit

// `car` is the one that's chosen to begin with.
pub view ReportButton(known: Book, car: Car? = none) {
  var is_open = false
  live car_options = known.cars.map(option_for)
  live part_options = known.chapters.flat_map(chapter => {
    chapter.entries.map(entry => Option { value: entry.part.id, label: entry.part.label })
  })

  fn go_on(car_id: Text, part_id: Text) {
    @is_open = false
    open_fit.show(car_id, part_id)
  }

  if not @car_options.is_empty() and not @part_options.is_empty() {
    <button class="primary" on.click={@is_open = true}>
      <Icon name={icons.plus}/>{translate("Report a result")}
    </button>
  }
  if @is_open {
    <dialog.Dialog aria-label={translate("What did you try?")} on.close={@is_open = false}>
      <form on.submit={go_on(form)}>
        <h2>{translate("What did you try?")}</h2>
        <Picker
          label={translate("Car")}
          name="car_id"
          options={@car_options}
          initial={car.map(option_for)}
        />
        <Picker label={translate("Part")} name="part_id" options={@part_options}/>
        <footer>
          <button type="button" on.click={@is_open = false}>{translate("Cancel")}</button>
          <button class="primary">{translate("Continue")}</button>
        </footer>
      </form>
    </dialog.Dialog>
  }
}

fn option_for(car: Car) -> Option { Option { value: car.id, label: car.name } }
