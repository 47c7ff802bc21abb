// Sorts the parts by what they mean for one car.
import messages { translate }
import ../../src/book { Book, Entry }
import ../../src/cars { Car }
import ../../src/finder { Group }
import ./reading

// These are in the order in which someone who needs a part would look through them.
pub table Standing | tone: Literal {
  proven           | "bolted_on"
  lead             | "lead"
  machined         | "machined"
  disputed         | "disputed"
  no_fit           | "no_fit"
}

pub fn Standing.title(self) -> Text {
  match self {
    :proven => translate("Proven swaps")
    :lead => translate("Worth trying")
    :machined => translate("Needed machining")
    :disputed => translate("Mechanics disagree")
    :no_fit => translate("Wouldn't fit")
  }
}

// Find a part draws each of its groups in this standing's tone.
pub table of_group(group: Group) -> Standing {
  :proven   => :proven
  :lead     => :lead
  :machined => :machined
  :disputed => :disputed
}

fn standing_of(entry: Entry, car: Car) -> Standing? {
  match reading.tally_on(entry, car).verdict() {
    :agreed(:bolted_on) => :proven
    :agreed(:machined) => :machined
    :agreed(:no_fit) => :no_fit
    :disputed => :disputed
    :untried => if entry.leads.has(car.id) { :lead } else { none }
  }
}

pub fn Standing.entries(self, known: Book, car: Car) -> List<Entry> {
  known.chapters.flat_map(it => it.entries.filter(entry => standing_of(entry, car) == self))
}

pub fn Standing.count(self, known: Book, car: Car) -> Int {
  known.chapters.sum(it => it.entries.count(entry => standing_of(entry, car) == self))
}
