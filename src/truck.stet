// The truck's capacity and trip price, which an operator sets.
import calls { Edit }
import server/backend { Staff }
import ../share/units { Francs, Liters, Phone }
import ./state { State, Truck }

pub data Terms { capacity: Liters, price: Francs, phone: Phone }

fn terms(db: State) -> Terms? {
  Truck { capacity, price, phone } = try db.truck
  Terms { capacity, price, phone }
}

export query current(_: Staff, db: State) -> Terms? { terms(db) }

export mutation save(_: Staff, edit db: State, change: Edit<Terms?>) -> Terms? {
  claim if change.over(terms(old db)) returns typed and typed is some(new) {
    if succeeds {
      db.truck == Truck { capacity: new.capacity, price: new.price, phone: new.phone }
    } else {
      (old db).upcoming_trips().any(trip => trip.load.liters() > new.capacity)
    }
  }

  Terms { capacity, price, phone } =
    change.over(terms(db)) else fail calls.invalid("Enter the truck's capacity and price.")
  if db.truck is some(truck) and capacity < truck.capacity { check_trips_fit(db, capacity) }
  db.truck = Truck { capacity, price, phone }
  terms(db)
}

fn check_trips_fit(db: State, capacity: Liters) {
  largest = db.upcoming_trips().map(trip => trip.load.liters()).max() else return
  if largest > capacity {
    fail calls.invalid(
      "A confirmed trip has \{volume} liters. Mark it as done or cancel it first.",
      field: "capacity",
    ).with_value("volume", "{largest}")
  }
}
