import ./job { Face }
import ./run { Run }

test "lengths that round to the same cut are grouped, across faces and in laying order" {
  faces = [
    Face { runs: [Run { first: 160, last: 320, count: 3 }, Run { first: 233, last: 233 }] },
    Face { runs: [Run { first: 240, last: 240, count: 2 }] },
  ]
  order = Order(Job { faces })
  expect order.groups.map(group => group.cut) == [344, 264, 184]
  places = order.groups[1].panels.map(panel => (panel.face, panel.place))
  expect places == [(0, 1), (0, 3), (1, 0), (1, 1)]
  expect order.panel_count() == 6
  expect order.total_length() == 1584
}

expect Order(Job {}).groups.is_empty()
