import ../moves { planner_to }
import ../routing { Spoiled }
import ../shift { Shift }

test "two unloaders are shown apart if they only differ for the pile's own ship" {
  var played = Shift(1)
  played.give(:top_up(0, 1, 18_600))
  [one, two] = routing.choices(played.port, 5).filter(choice => choice.route.pile == 1)[..]
    else panic("both unloaders reach pile B")
  expect have_same_effect(one, two)

  own = two.own_outlook else panic("Kashima Maru would carry some")
  other = each(
    Choice { ..two, own_ship: none, own_outlook: none },
    Choice { ..two, own_ship: 4 },
    Choice { ..two, own_outlook: Outlook { ..own, tons_short: own.tons_short + 1 } },
    Choice { ..two, own_outlook: Outlook { ..own, grade: two.outlook?.grade } },
  )
  expect not have_same_effect(one, other)
}

test "two unloaders are shown apart if they only differ for a ship that would be spoiled" {
  [one, two] = routing.choices(planner_to(54, "Wed 02:15").port, 21)
      .filter(choice => choice.route.pile == 1)[..]
    else panic("both unloaders reach pile B")
  expect have_same_effect(one, two)

  [spoiled] = two.spoiled[..] else panic("Pohang Star would be spoiled")
  regraded = Outlook { ..spoiled.outlook, grade: two.outlook?.grade }
  others: List<Spoiled> =
    each([], [Spoiled { ..spoiled, ship: 0 }], [Spoiled { ..spoiled, outlook: regraded }])
  expect not have_same_effect(one, Choice { ..two, spoiled: others })
}
