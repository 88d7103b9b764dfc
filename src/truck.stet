// The truck's capacity and trip price, which an operator sets.
import calls { Edit }
import server/backend { Staff }
import ../share/units { Francs, Liters }
import ./phones
import ./state { State, Truck }

// `phone` is as it was typed, or as it's saved.
pub data Terms { capacity: Liters, price: Francs, phone: Text }

fn terms(db: State) -> Terms? {
  Truck { capacity, price, phone } = try db.truck
  Terms { capacity, price, phone }
}

export query current(_: Staff, db: State) -> Terms? { terms(db) }

export mutation save(_: Staff, edit db: State, change: Edit<Terms?>) -> Terms? {
  claim if change.over(terms(old db)) returns typed and typed is some(new) {
    if succeeds {
      db.truck is some(truck)
        and (truck.capacity, truck.price) == (new.capacity, new.price)
        and truck.phone == phones.plain(new.phone)
    } else {
      not phones.reads_as_one_number(new.phone)
        or (old db).upcoming_trips().any(trip => trip.load.liters() > new.capacity)
    }
  }

  Terms { capacity, price, phone } =
    change.over(terms(db)) else fail calls.invalid("Enter the truck's capacity and price.")
  if db.truck is some(truck) and capacity < truck.capacity { check_trips_fit(db, capacity) }
  db.truck = Truck { capacity, price, phone: phones.checked(phone) }
  terms(db)
}

fn check_trips_fit(db: State, capacity: Liters) {
  largest = db.upcoming_trips().map(trip => trip.load.liters()).max() else return
  if largest > capacity {
    fail calls.invalid(
      "A confirmed trip has \{volume} liters. Mark it as done or cancel it first.",
      field: "capacity",
    ).with_value("volume", "{largest}")
  }
}
