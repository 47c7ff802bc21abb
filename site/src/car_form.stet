// The dialog in which a senior mechanic lists a car.
import editing { Draft }
import messages { translate }
import widgets/dialog
import ../../src/cars { CarDetails, Paint }
import ./car_picture { CarPicture, color_of, paint_name }
import ./form_fields { Field, SaveOrCancel }

pub view NewCarDialog(on.close) {
  var draft = Draft<CarDetails>.blank()

  <dialog.Dialog aria-label={translate("New car")} on.close={on.close()}>
    <form
      edits={edit @draft}
      key={1}
      on.submit={
        _ = await Server.cars.add(form)
        on.close()
      }
    >
      <h2>{translate("New car")}</h2>
      <CarFields car={edit @draft}/>
      <SaveOrCancel on.cancel={on.close()}/>
    </form>
  </dialog.Dialog>
}

view CarFields(edit car: Draft<CarDetails>) {
  <div class="name">
    <Field
      label={translate("Year")}
      inputmode="numeric"
      value={edit @car.year}
      placeholder="1957"
      required
    />
    <Field
      label={translate("Make and model")}
      value={edit @car.model}
      placeholder="Chevrolet Bel Air"
      required
    />
  </div>
  <fieldset class="paints">
    <legend>{translate("Color to draw it in")}</legend>
    <CarPicture year={@car.year.value() else 1957} paint={@car.paint.value() else :turquoise}/>
    for paint in Paint.all {
      <input
        type="radio"
        aria-label={paint_name(paint)}
        value={paint}
        checked={edit @car.paint}
        style.background-color={color_of(paint)}
      />
    }
  </fieldset>
  <label>{translate("Notes")} <textarea value={edit @car.notes}></textarea></label>
}
