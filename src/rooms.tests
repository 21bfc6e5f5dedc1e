import ./samples { crew_of, cut, request, spell }

fn figures(rooms: [Room]) -> List<(Weight, Weight)> { rooms.map(room => (room.today, room.later)) }

test "a day has room for what other cuts leave of it, unless that's under the smallest cut" {
  asked = request(999, 1, 4, crew_of([spell(0, 1, 50), spell(2, 2, 9), spell(4, 9, 30)], 10))
  var rooms = rooms_for(asked)
  expect figures(rooms) == [(50, 30), (0, 30), (0, 30), (30, 0)]
  occupy(edit rooms, asked, Workload([cut(1, "a", 40), cut(4, "b", 21)]))
  expect figures(rooms) == [(10, 0), (0, 0), (0, 0), (0, 0)]
}

test "days with no limit never fill up" {
  var rooms = rooms_for(request(999, 0, 1))
  occupy(edit rooms, request(999, 0, 1), Workload([cut(1, "a", max_weight)]))
  expect figures(rooms) == [(max_weight, max_weight), (max_weight, 0)]
}

test "a day only has room for whole bags" {
  asked = request(999, 0, 2, crew_of([spell(0, 0, 75), spell(1, 1, 24), spell(2, 2, 74)]), bag: 25)
  expect figures(rooms_for(asked)) == [(75, 50), (0, 50), (50, 0)]
}
