// What each train and ship is doing, and if it's waiting, what for.
import ./forecast
import ./lots
import ./orders
import ./port { Port, is_loading, is_unloading }
import ./stock { Job }

pub type TrainStatus =
  | on_its_way
  | needs_route
  | behind_train(Size)
  | behind_ship(Size)
  | pile_is_full
  | unloading
  | emptied

pub fn of_train(port: Port, jobs: [Job], id: Size) -> TrainStatus {
  train = port.trains[id]
  if train.emptied is not none { return :emptied }
  if train.arrives > port.now { return :on_its_way }
  route = train.route else return :needs_route
  if is_unloading(jobs, id) { return :unloading }
  match jobs[route.pile] {
    :fill(other, _) => return :behind_train(other)
    :draw(ship, _) => return :behind_ship(ship)
    :idle => {}
  }

  if not port.fits(id, route.pile) { return :pile_is_full }
  for job in jobs {
    if job is :fill(other, _) and port.trains[other].route?.unloader == route.unloader {
      return :behind_train(other)
    }
  }

  panic("nothing is holding the train up")
}

pub type ShipStatus =
  | at_sea
  | behind_ship(Size)
  | awaiting_trains(List<Size>)
  | needs_ore
  | needs_berth
  | ready
  | locked_out(train: Size)
  | loading
  | pile_is_empty
  | rest_is_set_aside
  | sailed

// The ship is here and has been told to load, but isn't drawing. It needs ore from its own pile,
// which has only what's set aside for other ships, and which no train is filling.
pub spec fn is_starved(port: Port, jobs: [Job], id: Int) -> Bool {
  ship = port.ships.get(id) else return false
  pile = port.stock.piles.get(ship.pile) else return false
  for_others =
    port.tons_set_aside(port.ships.size, ship.pile) - port.tons_set_aside_for(id, ship.pile)
  ship.is_cleared
    and ship.arrives <= port.now
    and ship.sailed is none
    and (every job in jobs {
      if job is :draw(drawer, _) { drawer != id }
    })
    and port.room_in(id) > (ship.top_up?.tons else 0)
    and lots.weight(pile.layers) <= for_others
    and jobs.get(ship.pile) is not some(:fill(_, _))
}

pub fn of_ship(port: Port, jobs: [Job], id: Size) -> ShipStatus {
  claim if is_starved(port, jobs, id) { result is :pile_is_empty | :rest_is_set_aside }

  ship = port.ships[id]
  if ship.sailed is not none { return :sailed }
  if ship.arrives > port.now { return :at_sea }
  if is_loading(jobs, id) { return :loading }
  if ship.is_cleared {
    pile = port.pile_in_use(id)
    return match jobs[pile] {
      :fill(train, _) => :locked_out(train)
      :draw(other, _) if port.tons_open_to(id, pile) > 0 => :behind_ship(other)
      else => if port.stock.piles[pile].tons() == 0 { :pile_is_empty } else { :rest_is_set_aside }
    }
  }

  if forecast.is_ready(port, id) { return :ready }
  if forecast.ship_ahead(port, id) is some(other) { return :behind_ship(other) }
  awaited = forecast.awaited_trains(port, id)
  if not awaited.is_empty() { return :awaiting_trains(awaited) }
  if orders.berth_for(port, id) is none { :needs_berth } else { :needs_ore }
}
