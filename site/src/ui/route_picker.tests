import ../moves { planner_to }
import ../shift { Shift }

test "two unloaders are shown apart if they only differ for the pile's own ship" {
  var played = Shift(1)
  played.give(:top_up(0, 1, 18_600))
  [one, two] = routing.choices(played.port, 5).filter(choice => choice.route.pile == 1)[..]
    else panic("both unloaders reach pile B")
  expect have_same_effect(one, two)

  [carrier, own] = two.cargoes[..] else panic("Kashima Maru would carry some")
  expect own.role == :owner
  shorter = Outlook { ..own.outlook, tons_short: own.outlook.tons_short + 1 }
  regraded = Outlook { ..own.outlook, grade: carrier.outlook.grade }
  cargoes: List<Cargo> = each(
    [carrier],
    [carrier, Cargo { ..own, ship: 4 }],
    [carrier, Cargo { ..own, outlook: shorter }],
    [carrier, Cargo { ..own, outlook: regraded }],
  )
  expect not have_same_effect(one, Choice { ..two, cargoes })
}

test "two unloaders are shown apart if they only differ for a ship that would be spoiled" {
  [one, two] = routing.choices(planner_to(54, "Wed 02:15").port, 21)
      .filter(choice => choice.route.pile == 1)[..]
    else panic("both unloaders reach pile B")
  expect have_same_effect(one, two)

  [carrier, spoiled] = two.cargoes[..] else panic("Pohang Star would be spoiled")
  expect spoiled.role == :spoiled
  regraded = Outlook { ..spoiled.outlook, grade: carrier.outlook.grade }
  cargoes: List<Cargo> = each(
    [carrier],
    [carrier, Cargo { ..spoiled, ship: 0 }],
    [carrier, Cargo { ..spoiled, outlook: regraded }],
    [Cargo { ..carrier, role: :spoiled }, spoiled],
  )
  expect not have_same_effect(one, Choice { ..two, cargoes })
}
