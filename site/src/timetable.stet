// Makes up a shift from its number. The same number always gives the same trains and ships.
import random { Rng }
import ./contract { Product }
import ./equipment { Mine, Route }
import ./grade { Grade, Tons }
import ./port { Port, Ship, Train }
import ./ticks { Tick }

const ship_count = 5
const ticks_between_trains = 3 * ticks.per_hour

// This many trains came before the shift, and the next one arrives just as it starts.
const earlier_trains = 5

const ship_names: List<Text> = [
  "Cape Heron", "Iron Petrel", "Kashima Maru", "Ocean Banksia", "Pacific Jarrah", "Southern Tern",
  "Pohang Star", "Coral Venture", "Bohai Spirit", "Indian Osprey", "Timor Dawn", "Cape Brolga",
]

// Four trains that make the product between them, if their estimates hold.
fn recipe(product: Product) -> List<Mine> {
  match product {
    :standard => [:karri, :karri, :dingo, :wattle]
    :premium => [:karri, :karri, :karri, :dingo]
    :sinter => [:karri, :dingo, :dingo, :wattle]
    :low_phos => [:karri, :dingo, :wattle, :wattle]
  }
}

// A train that the mines have loaded with a ship in mind, or else as a spare.
data Booking { mine: Mine, tons: Tons, ship: Int?, place: Int }

// The port at tick 0, with routes for just the trains that come before the shift.
pub fn make(number: Int) -> Port {
  claim result.has_sailed_full() and result.has_berths_apart() and result.has_its_top_ups()

  var rng = random.new(number), port = Port {}
  var products = Product.all[..] + [Product.standard]
  rng.shuffle(edit products)
  bookings = book_trains(edit rng, products)
  for at, booking in bookings {
    port.add_train(make_train(edit rng, at, booking), booking.tons)
  }

  var arrives = ticks.shift_start - 4 * ticks.per_hour
  for id, name in rng.sample(ship_names, ship_count) {
    last_train = bookings.find_last_where(booking => booking.ship == id) else panic("no train")
    arrives =
      max(arrives + 5 * ticks.per_hour, port.trains[last_train].arrives + rng.between(0, 20))
    booked = bookings.filter(booking => booking.ship == id).sum(booking => booking.tons)
    dollars_per_hour = 2400 + 400 * rng.below(5)
    ship = Ship { name, product: products[id], arrives, dollars_per_hour, pile: pile_of(id) }
    port.add_ship(ship, (booked - 2000) / 1000 * 1000)
  }

  port
}

fn pile_of(ship: Int) -> equipment.PileId { ship % equipment.pile_count }

// One ship's trains are mixed in with the next one's, so that two piles are built at a time.
fn book_trains(edit rng: Rng, products: [Product]) -> List<Booking> {
  var bookings = List<Booking>()
  for ship, product in products {
    for mine in recipe(product) {
      tons = rng.between(18_500, 21_500)
      bookings.push(Booking { mine, tons, ship, place: ship * 10 + rng.below(22) })
    }
  }

  for place in [32, 48] {
    mine = Mine.all[rng.below(Mine.all.size)]
    bookings.push(Booking { mine, tons: rng.between(9000, 12_000), ship: none, place })
  }

  bookings.sorted_by(booking => booking.place)
}

fn make_train(edit rng: Rng, at: Int, booking: Booking) -> Train {
  usual = booking.mine.usual_grade()
  var train = Train {
    mine: booking.mine,
    arrives: arrival(edit rng, at),
    estimate: Grade {
      iron: usual.iron + rng.between(-20, 20),
      silica: usual.silica + rng.between(-12, 12),
      phosphorus: usual.phosphorus + rng.between(-2, 2),
    },
    lab_delay: rng.between(4 * ticks.per_hour, 10 * ticks.per_hour),
  }

  if at < earlier_trains and booking.ship is some(ship) {
    pile = pile_of(ship)
    train.route = Route { unloader: if pile == 0 { :one } else { :two }, pile }
  }

  train
}

fn arrival(edit rng: Rng, at: Int) -> Tick {
  on_time = ticks.shift_start + (at - earlier_trains) * ticks_between_trains
  if at == earlier_trains { on_time } else { on_time + rng.between(-4, 5) }
}
