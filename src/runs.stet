// Works out which pages each row of markings.csv reaches, whether it's for one page or a run.
import ./lists { Mark, Marking }
import ./stamps { Place }

// True if the row marks the page at this place, as README.md has it.
pub spec fn reaches(mark: Mark, place: Place, is_inserted: Bool) -> Bool {
  last = (mark.last else mark.stamp).place
  mark.stamp.place <= place <= last
    and (not is_inserted
      or mark.marking.meaning != :cleared
      or place == mark.stamp.place
      or place == last)
}

// True if these are just the markings that reach the page. Where there are no runs, they're those
// of the rows that name it, in order.
pub spec fn are_markings_at(
  markings: [Marking],
  place: Place,
  is_inserted: Bool,
  marks: [Mark],
) -> Bool {
  (every marking: Marking {
    markings.has(marking) == any mark in marks {
      mark.marking == marking and reaches(mark, place, is_inserted)
    }
  })
    and if every mark in marks { mark.last is none } {
      markings == marks.filter(mark => mark.stamp.place == place).map(mark => mark.marking)
    }
}

// Returns the markings that reach each of these places.
pub fn markings_at(places: [Place], inserted: Set<Place>, marks: [Mark]) -> List<List<Marking>> {
  var positions = Map<Place, Size>()
  positions.reserve(places.size)
  for at, place in places { positions[place] = at }

  var markings = carried_to(places, inserted, marks)
  for mark in marks {
    at = positions.get(mark.stamp.place) else continue
    markings[at].push(mark.marking)
  }

  markings
}

// Returns, for each place, the markings that runs carry to it from an earlier stamp.
fn carried_to(places: [Place], inserted: Set<Place>, marks: [Mark]) -> List<List<Marking>> {
  runs = runs_in(marks)
  ends = Set.of(runs.filter(run => inserted.has(run.last)).map(run => (run.last, run.marking)))
  var markings = sweep(places, runs)

  // An inserted page may have come after the review, so only a row that names it can clear it.
  for at, place in places {
    if markings[at].is_empty() or not inserted.has(place) { continue }
    markings[at].retain(marking => marking.meaning != :cleared or ends.has((place, marking)))
  }

  markings
}

// A row of markings.csv that has a `last`.
data Run { first: Place, last: Place, marking: Marking }

// Returns the runs in the order that they start.
fn runs_in(marks: [Mark]) -> List<Run> {
  var runs = marks.filter_map(mark => Run {
    first: mark.stamp.place,
    last: (try mark.last).place,
    marking: mark.marking,
  })

  runs.sort_by(run => run.first)
  runs
}

// Returns, for each place, the markings of the runs that start before it and don't end before it.
// Each is given once, so the work doesn't grow with how many runs overlap.
fn sweep(places: [Place], runs: [Run]) -> List<List<Marking>> {
  // `open` has the markings of the runs that have started, each with the furthest that it goes.
  var markings = List<List<Marking>>(), open = Map<Marking, Place>(), started = 0
  for place in places {
    while runs.get(started) is some(run) and run.first < place {
      edit furthest = open.get_or_insert(run.marking, run.last)
      if furthest < run.last { furthest = copy run.last }
      started += 1
    }

    open.retain((_, furthest) => place <= furthest)
    markings.push(open.keys())
  }

  markings
}
