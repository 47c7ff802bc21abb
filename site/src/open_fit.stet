// Which part and car the sheet is open for. That's in the address, as in ?fit=CAR-PART, so it can
// lie over any screen, Back closes it, and a link to it can be sent to someone.
import router

pub data FitIds { car_id: Text, part_id: Text }

pub live opened = parse(router.query("fit") else "")

fn parse(text: Str) -> FitIds? {
  (car_id, part_id) = text.cut('-')
  FitIds { car_id, part_id: try part_id }
}

pub fn show(car_id: Str, part_id: Str) {
  router.step(router.with_current_query("?fit={car_id}-{part_id}"))
}

pub fn close() {
  if router.arrival is :pushed {
    Nav.back()
  } else {
    router.replace(router.with_current_query("?fit="))
  }
}
