// What one person has to lend.
import extra/text_order
import server/backend { User }
import ./access
import ./spares { NamedPart, Stock }
import ./state { State }

pub data OwnLine { part: NamedPart, stock: Stock }
pub data MySpares { lines: List<OwnLine> }

export query whole(user: User, db: State) -> MySpares {
  var lines = access.own_lines(db, user).map((((part_id, _), line)) => OwnLine {
    part: spares.named_part(db, part_id),
    stock: spares.stock_of(line),
  })

  text_order.sort_by(edit lines, line => line.part.label)
  MySpares { lines }
}
