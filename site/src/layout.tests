import ./examples { Example }

test "a box is level with the mark for its level" {
  chart = Layout.of(Example.textbook_chain.load())
  expect chart.marks.map(mark => mark.level) == [1, 2, 3, 4]
  expect chart.marks.map(mark => mark.y) == [650, 487, 323, 160]
  expect chart.spots.map(spot => spot.y) == [650, 487, 323, 160, 50]
}

test "a box steps aside only as far as it has to" {
  wanted = [
    Spot { x: 400, y: 0 },
    Spot { x: 390, y: 20 },
    Spot { x: 400, y: 200 },
    Spot { x: 0, y: 0 },
  ]
  expect spread(wanted).map(spot => spot.x) == [400, 222, 400, 578]
}

test "the chart widens to hold a crowded level" {
  var bay = Bay("Meadow")
  for _ in 0..10 { bay.add_group(:seaweed, none, 480) }

  chart = Layout.of(bay)
  expect chart.spots.all(spot => box_width / 2 < spot.x < chart.width - box_width / 2)
}

test "a level of a thousand fits on the chart" {
  var bay = Example.textbook_chain.load()
  bay.set_share(3, 3, 999)
  chart = Layout.of(bay)
  expect chart.marks.size == 10 and chart.height == 1224
}

test "a level that's too large for an Int fits on the chart" {
  // Each animal takes 0.1% from the one before it, and the rest from the last of them all.
  var bay = Bay("Ladder")
  bay.add_group(:phytoplankton, none, 0)
  for food in 0..9 { bay.add_group(:krill, food, 0) }
  for eater in 1..=9 { bay.set_share(eater, 9, 999) }

  chart = Layout.of(bay)
  expect bay.web.level(9) > 1e27
  expect chart.marks.size == 10 and chart.height == 1224
  expect (chart.spots[0].y, chart.spots[9].y) == (1140, 160)
}

test "the scale grows by half a level at a time" {
  var bay = Example.textbook_chain.load()
  bay.set_share(3, 3, each(1, 333))  // The Tuna are at level 4.001 or 4.499.
  expect Layout.of(bay).marks.map(mark => mark.y) == [650, 510, 370, 230]
}
