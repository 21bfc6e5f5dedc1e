// What the search may still ask of the crew on each of a request's days.
import time { Date }
import ./bags { round_down }
import ./request { Request }
import ./weight { Weight, max_weight }
import ./workload { Workload }

// What the crew can land on this day, on all of the later ones together, and on the best of those.
// A day that can't take the smallest cut has no room, and one with no limit has all that a plan
// could take. With a bag, a day only has room for whole ones.
pub data Room { date: Date, today: Weight, later: Weight = 0, best_later: Weight = 0 }

pub fn rooms_for(request: Request) -> List<Room> {
  claim never panics

  var rooms = request.dates().map(date => Room {
    date,
    today: round_down(request.crew.capacity_on(date) else max_weight, request.bag),
  })

  look_ahead(edit rooms, request.crew.smallest_cut)
  rooms
}

// Takes what some cuts need out of the rooms.
pub fn occupy(edit rooms: List<Room>, request: Request, workload: Workload) {
  claim never panics

  if request.crew.days is none { return }
  for edit room in rooms { room.today = max(room.today - workload.on(room.date), 0) }
  look_ahead(edit rooms, request.crew.smallest_cut)
}

fn look_ahead(edit rooms: List<Room>, smallest_cut: Weight) {
  var later: Weight = 0, best_later: Weight = 0
  for edit room in reverse rooms {
    if room.today < smallest_cut { room.today = 0 }
    room.later = later
    room.best_later = best_later
    later = min(later + room.today, max_weight)
    best_later = max(best_later, room.today)
  }
}
