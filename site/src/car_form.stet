// The dialogs in which a senior mechanic lists a car or edits one.
import drafts
import editing { Draft }
import messages { translate }
import widgets/dialog
import ../../src/cars { Car, CarDetails, Paint }
import ./car_picture { CarPicture, color_of, paint_name }
import ./form_fields { Field, SaveOrCancel }

pub view NewCarDialog(on.close) {
  var draft = Draft<CarDetails>.blank()

  <dialog.Dialog aria-label={translate("New car")} on.close={on.close()}>
    <form
      edits={edit @draft}
      key={1}
      on.submit={
        _ = await Server.cars.add(form)
        on.close()
      }
    >
      <h2>{translate("New car")}</h2>
      <CarFields car={edit @draft}/>
      <drafts.Autosave name="new car"/>
      <SaveOrCancel on.cancel={on.close()}/>
    </form>
  </dialog.Dialog>
}

pub view EditCarDialog(car: Car, has_results: Bool, on.close) {
  var draft = Draft.of(car.details)

  // A new name that was typed before its fields locked couldn't be saved, or typed back.
  task restore_name {
    run while has_results
    restart on car

    @draft.year.set(car.details.year)
    @draft.model.set(car.details.model)
  }

  <dialog.Dialog aria-label={translate("Edit the car")} on.close={on.close()}>
    <form
      edits={edit @draft}
      key={car.id}
      on.submit={
        await Server.cars.update(car.id, form)
        on.close()
      }
    >
      <h2>{translate("Edit the car")}</h2>
      if has_results {
        <p class="muted">
          {translate("Mechanics have reported on this car, so it can't be renamed.")}
        </p>
      }
      <CarFields car={edit @draft} is_name_fixed={has_results}/>
      <drafts.Autosave name="car {car.id}"/>
      <SaveOrCancel on.cancel={on.close()}/>
    </form>
  </dialog.Dialog>
}

view CarFields(edit car: Draft<CarDetails>, is_name_fixed: Bool = false) {
  <div class="name">
    <Field
      label={translate("Year")}
      inputmode="numeric"
      value={edit @car.year}
      placeholder="1957"
      readonly={is_name_fixed}
      required
    />
    <Field
      label={translate("Make and model")}
      value={edit @car.model}
      placeholder="Chevrolet Bel Air"
      readonly={is_name_fixed}
      required
    />
  </div>
  <fieldset class="paints">
    <legend>{translate("Color to draw it in")}</legend>
    <CarPicture year={@car.year.value() else 1957} paint={@car.paint.value() else :turquoise}/>
    for paint in Paint.all {
      <input
        type="radio"
        aria-label={paint_name(paint)}
        value={paint}
        checked={edit @car.paint}
        style.background-color={color_of(paint)}
      />
    }
  </fieldset>
  <label>{translate("Notes")} <textarea value={edit @car.notes}></textarea></label>
}
