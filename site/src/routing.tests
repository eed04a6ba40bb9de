import ./contract { Product }
import ./helpers { add_ship, add_train, empty_port, send, stack }

// The first ship lacks only Dingo Range ore, and the second only Wattle Creek.
fn two_piles() -> Port {
  var port = empty_port()
  stack(edit port, :karri, 60_000, 1)
  add_ship(edit port, :premium, 80_000, 1)
  for mine in Mine.all { stack(edit port, mine, 20_000, 2) }
  add_ship(edit port, :low_phos, 80_000, 2, due: 40)
  port
}

fn ships_in(choice: Choice, role: Role) -> List<Size> {
  choice.cargoes.filter(cargo => cargo.role == role).map(cargo => cargo.ship)
}

test "a train is suggested for the cargo that it completes, by the faster unloader" {
  var port = two_piles()
  dingo = add_train(edit port, :dingo, 20_000)
  wattle = add_train(edit port, :wattle, 20_000)
  expect suggest(choices(port, dingo)) == Route { unloader: :one, pile: 1 }
  expect suggest(choices(port, wattle)) == Route { unloader: :one, pile: 2 }
}

test "the slower unloader is suggested when the faster one is busy" {
  var port = two_piles()
  send(edit port, add_train(edit port, :dingo, 20_000, due: -1), :one, 1)
  wattle = add_train(edit port, :wattle, 20_000)
  expect suggest(choices(port, wattle)) == Route { unloader: :two, pile: 2 }
}

test "each choice names the ship that would get the ore, and its grade" {
  var port = two_piles()
  wattle = add_train(edit port, :wattle, 20_000)
  found = choices(port, wattle)
  expect found.map(choice => choice.route.pile) == [0, 1, 1, 2, 2, 3]
  expect found.map(choice => ships_in(choice, :carrier)) == [[], [0], [0], [1], [1], []]
  expect found[1].cargoes[0].outlook.grade?.iron == 6287
  expect found[2].emptied == port.now + 14
}

test "nothing is suggested for a train that would spoil every pile" {
  var port = empty_port()
  for pile in 0..4 {
    stack(edit port, :karri, 30_000, pile)
    stack(edit port, :dingo, 10_000, pile)
    add_ship(edit port, :premium, 40_000, pile, due: 40)
  }

  wattle = add_train(edit port, :wattle, 20_000)
  expect suggest(choices(port, wattle)) is none
}

test "a choice names a ship that would get the ore in its top-up" {
  var port = two_piles()
  stack(edit port, :karri, 20_000, 0)
  orders.give(edit port, :top_up(0, 0, 20_000))
  dingo = add_train(edit port, :dingo, 20_000)
  choice = choices(port, dingo)[0]

  // Half of the top-up would be this train's, which is an eighth of the cargo.
  expect choice.route.pile == 0 and ships_in(choice, :carrier) == [0]
  expect choice.cargoes[0].outlook.grade?.iron == 6412 and choice.cargoes[0].outlook.tons_short == 0
}

test "under a ship that's topping up is the first of the pile's own that would get the ore" {
  var port = empty_port()
  for pile in 0..2 { stack(edit port, :karri, 20_000, pile) }
  add_ship(edit port, :standard, 25_000, 0, due: 60)
  orders.give(edit port, :top_up(0, 1, 5000))

  // The first of pile B's own ships is full before the train comes.
  add_ship(edit port, :standard, 5000, 1)
  orders.give(edit port, :start_loading(1))
  dingo = add_train(edit port, :dingo, 20_000, due: 10)
  expect choices(port, dingo).all(choice => ships_in(choice, :owner).is_empty())

  for _ in 0..2 { add_ship(edit port, :standard, 10_000, 1, due: 80) }
  found = choices(port, dingo)
  expect found[..3].map(choice => ships_in(choice, :carrier)) == [[0], [0], [0]]
  expect found.map(choice => ships_in(choice, :owner)) == [[], [2], [2], [], [], []]

  // By then the pile has 15,000 t at 64.50% iron, under the train's 20,000 t at 61.50%.
  expect found[1].cargoes[1].outlook.grade?.iron == 6278
}

test "a choice whose first ship is the pile's own shows no other" {
  var port = two_piles()
  orders.give(edit port, :top_up(1, 1, 5000))
  add_ship(edit port, :standard, 10_000, 1, due: 80)
  dingo = add_train(edit port, :dingo, 40_000)
  choice = choices(port, dingo)[1]
  expect choice.route.pile == 1
  expect ships_in(choice, :carrier) == [0] and ships_in(choice, :owner).is_empty()
}

test "each other cargo that a route would spoil is given once, against having no route" {
  var port = empty_port()
  for mine in [Mine.karri, :karri, :karri, :dingo] { stack(edit port, mine, 10_000, 0) }

  // At 63.75% iron the pile suits only the premium ships, and with the train it suits only the
  // standard one. The sinter ship's penalty falls, the next is completed, and the last stays short.
  for product in [Product.premium, :premium, :standard, :sinter, :premium] {
    add_ship(edit port, product, 7000, 0, due: 40)
  }

  for _ in 0..2 { add_ship(edit port, :premium, 15_000, 0, due: 40) }
  wattle = add_train(edit port, :wattle, 15_000)
  if each(false, true) { send(edit port, wattle, :one, 0) }
  found = choices(port, wattle)
  expect ships_in(found[0], :carrier) == [0] and ships_in(found[0], :spoiled) == [1, 4, 5]
  expect found[1..].all(choice => ships_in(choice, :spoiled).is_empty())
}
