// The truck's capacity and trip price, which an operator sets.
import calls { Edit }
import server/backend { Staff }
import ../share/units { Francs, Liters, Phone }
import ./state { State, Truck }

pub data Terms { capacity: Liters, price: Francs, phone: Phone }

fn terms(db: State) -> Terms? {
  Truck { capacity, price, phone } = try db.truck
  Terms { capacity, price, phone }
}

export query current(_: Staff, db: State) -> Terms? { terms(db) }

export mutation save(_: Staff, edit db: State, change: Edit<Terms?>) -> Terms? {
  claim if change.over(terms(old db)) returns typed and typed is some(new) {
    succeeds and db.truck == Truck { capacity: new.capacity, price: new.price, phone: new.phone }
  }

  Terms { capacity, price, phone } =
    change.over(terms(db)) else fail calls.invalid("Enter the truck's capacity and price.")
  db.truck = Truck { capacity, price, phone }
  terms(db)
}
