// Moves a column of labels apart, so that none hides another.

// Labels that follow each other at the least distance. `total` adds up where each would have the
// first one be.
type Run { count: Int, total: F64 }

fn Run.first(self) -> F64 { @total / F64(@count) }

// Returns places from 0 to `room` that keep their sequence, with at least `pitch` between them. A
// label that has space stays where it's wanted, and a crowd is centered on its average.
pub fn spread(wanted: [F64], pitch: F64, room: F64) -> List<F64> {
  require pitch * F64(wanted.size - 1) <= room

  var runs = List<Run>()
  for place in wanted {
    var run = Run { count: 1, total: place }
    while runs.last() is some(above) and above.first() + pitch * F64(above.count) > run.first() {
      shift = pitch * F64(above.count * run.count)
      run = Run { count: above.count + run.count, total: above.total + run.total - shift }
      _ = runs.pop()
    }

    runs.push(run)
  }

  places = runs.flat_map(run => List.filled_by(run.count, at => run.first() + pitch * F64(at)))
  List.filled_by(places.size, at => {
    places[at].clamp(pitch * F64(at), room - pitch * F64(places.size - 1 - at))
  })
}
