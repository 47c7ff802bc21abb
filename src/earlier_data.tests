// These start the server on rows that an earlier release could save, and this one would refuse.
import calls { Edit, Seen }
import server/members
import server/password_reset
import server/saved_state { Tx }
import server/scenarios
import server/store { Table }
import ./account { mailed_code, signed_in }
import ./book
import ./cars { CarDetails }
import ./fits
import ./kinds
import ./main { scene_settings }
import ./parts { PartDetails }
import ./people { id_of, invited }
import ./reports { Finding }
import ./roles { Role }
import ./rows { Car, Kind, Part, Report, ReportKey, UserName }
import ./state { store_options }
import ./helpers/accounts { accept, rename }
import ./helpers/answers { is_reserved }

with scenarios

// The tables that there were, without today's rules.
type EarlierState {
  names: Table<Text, UserName> = Table(),
  cars: Table<Text, Car> = Table(),
  kinds: Table<Text, Kind> = Table(),
  parts: Table<Text, Part> = Table(),
  reports: Table<ReportKey, Report> = Table(),
}

EarlierState is store.Tables

EarlierState is saved_state.Stored {
  keeps_members = true
  keeps_jobs = true

  fn rules(_before: EarlierState, _after: EarlierState, edit _tx: Tx) {}
}

const earlier = saved_state.Database<EarlierState>.new()

// Each list has a pair, whose ids are "spaced" and "hyphenated". The admin has reported on both. He
// goes by Yoel, and has invited another Yoel.
fn save_earlier_rows(edit db: EarlierState, edit tx: Tx, admin_id: Str) {
  for (id, gap) in [("spaced", " "), ("hyphenated", "-")] {
    db.cars.insert(id, Car { year: 1957, model: "Bel{gap}Air", paint: :cherry, notes: "" })
    db.kinds.insert(id, Kind { name: "12{gap}V alternators" })
    db.parts.insert(id, Part {
      kind_id: id,
      donor: "Peugeot{gap}405",
      name: "Alternator",
      notes: "",
    })

    db.reports.insert((id, id, admin_id), Report { outcome: :no_fit, note: id, at: tx.now })
  }

  guest = password_reset.invite(edit tx, "yoel@example.com", members.allowed_by_app(), earlier)
  db.names.insert(admin_id, "Yoel")
  db.names.insert(guest.id, "Yoel")
}

fn run_earlier_release() {
  with saved_state.Store = earlier.open(store_options) {
    members.add_admin_from_env_with(
      "ADMIN_EMAIL",
      "ADMIN_PASSWORD",
      earlier,
      Role.admin.rank(),
      (draft, admin) => { save_earlier_rows(edit draft.state, edit draft.tx, admin.id) },
    )
    earlier.close()
  }
}

fn save_and_upgrade() -> u8 {
  expect run_earlier_release() succeeds
  main.main()
}

fn play_upgraded(scene: fn()) {
  scenarios.run(save_and_upgrade, settings: scene_settings(), scene)
}

test "a pair that's already saved stays as two, each with its own result" {
  play_upgraded(() => {
    admin = signed_in("admin")
    known = admin.send(Server.book.whole())
    expect known.cars.map(car => car.name).sorted() == ["1957 Bel Air", "1957 Bel-Air"]
    expect known.chapters.flat_map(it => it.entries.map(entry => entry.part.label)).sorted()
      == ["Peugeot 405 · Alternator", "Peugeot-405 · Alternator"]
    for id in ["spaced", "hyphenated"] {
      expect admin.send(Server.fits.one(id, id)).results.map(it => it.finding.note) == [id]
    }
  })
}

test "either of a saved pair can be edited and reported on, but there's no third spelling" {
  play_upgraded(() => {
    ((nena, _), (dani, _)) = (invited("Nena", :senior), invited("Dani"))
    (id, other_id, kind) = each(
      ("spaced", "hyphenated", "12 V alternators"),
      ("hyphenated", "spaced", "12-V alternators"),
    )
    record = dani.send(Server.fits.one(id, id))
    dani.send(Server.reports.add(Seen.of(record.fit), Finding { outcome: :machined }))

    car = CarDetails { ..record.car.details, notes: "V8" }
    part = PartDetails { ..record.part.details, kind_id: other_id, notes: "Four bolts" }
    expect nena.send(Server.cars.update(id, Edit.of(record.car.details, car))) == car
    expect nena.send(Server.parts.update(id, Edit.of(record.part.details, part))) == part
    expect nena.send(Server.kinds.rename(id, Edit.of(kind, kind))) == kind

    expect nena.send(Server.parts.add(PartDetails { ..part, donor: "Peugeot405" })) fails e
      and e.message == "That part is already listed for this donor."
    expect nena.send(Server.kinds.rename(id, Edit.of(kind, "12V alternators"))) fails e
      and e.message == "That kind is already listed."
  })
}

test "an invitation with no known sender outlasts the admin, unless he has since changed its role" {
  play_upgraded(() => {
    code = mailed_code("yoel", scenarios.Checkpoint {})
    (admin, (raul, _)) = (signed_in("admin"), invited("Raul", :admin))
    is_changed = each(false, true)
    if is_changed {
      admin.send(Server.people.set_role(id_of(admin, "yoel"), :senior))
    }

    raul.send(Server.people.set_disabled(id_of(raul, "admin"), true))
    expect accept(code) == not is_changed
  })
}

test "someone who shares a name keeps it when the other gives it up" {
  play_upgraded(() => {
    expect accept(mailed_code("yoel", scenarios.Checkpoint {}))
    (first, second) = (signed_in("admin"), signed_in("yoel"))
    fit = second.send(Server.fits.one("spaced", "spaced")).fit
    second.send(Server.reports.add(Seen.of(fit), Finding { outcome: :bolted_on }))

    expect rename(first, "Yoel Prieto") == "ok"
    expect rename(second, "Yoel") == "ok"
    expect rename(first, "Yoel") == "Someone else goes by that name."

    // Readers knew both by it, so now neither may have it.
    expect rename(second, "Yoel Valdés") == "ok"
    for person in [first, second] { expect rename(person, "Yoel") == is_reserved }
  })
}
