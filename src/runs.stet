// Works out which pages each row of markings.csv reaches, whether it's for one page or a run.
import ./lists { Mark, Marking }
import ./stamps { Place }

// True if the row marks the page at this place, as README.md has it.
pub spec fn reaches(mark: Mark, place: Place, is_inserted: Bool) -> Bool {
  last = (mark.last else mark.stamp).place
  mark.stamp.place <= place <= last
    and (not is_inserted
      or mark.marking.meaning != :cleared
      or place == mark.stamp.place
      or place == last)
}

// True if these are just the markings that reach the page. Where there are no runs, they're those
// of the rows that name it, in order.
pub spec fn are_markings_at(
  markings: [Marking],
  place: Place,
  is_inserted: Bool,
  marks: [Mark],
) -> Bool {
  (every marking: Marking {
    markings.has(marking) == any mark in marks {
      mark.marking == marking and reaches(mark, place, is_inserted)
    }
  })
    and if every mark in marks { mark.last is none } {
      markings == marks.filter(mark => mark.stamp.place == place).map(mark => mark.marking)
    }
}

spec fn are_ascending(places: [Place]) -> Bool {
  every j in 0..places.size {
    every i in 0..j { places[i] < places[j] }
  }
}

// Returns the markings that reach each of these places.
pub fn markings_at(places: [Place], inserted: Set<Place>, marks: [Mark]) -> List<List<Marking>> {
  proved require are_ascending(places)
  claim result.size == places.size
  claim every at, place in places {
    are_markings_at(result[at], place, inserted.has(place), marks)
  }

  var positions = Map<Place, Size>()
  positions.reserve(places.size)
  for at, place in places {
    invariant every done in 0..at { positions.get(places[done]) == done }
    invariant every key, done in positions { done < at and places[done] == key }

    positions[place] = at
  }

  var markings = carried_to(places, inserted, marks)
  spec carried = markings
  for done, mark in marks {
    invariant every at, place in places {
      markings[at] == carried[at] + named_by(marks[..done], place)
    }

    at = positions.get(mark.stamp.place) else continue
    markings[at].push(mark.marking)
  }

  prove every at, place in places {
    are_markings_at(markings[at], place, inserted.has(place), marks)
  } by {
    are_named_or_carried(carried[at], place, inserted.has(place), marks)
  }

  markings
}

spec fn named_by(marks: [Mark], place: Place) -> [Marking] {
  marks.filter(mark => mark.stamp.place == place).map(mark => mark.marking)
}

// True if these are just the markings that reach the page from a row that starts before it.
spec fn are_carried(markings: [Marking], place: Place, is_inserted: Bool, marks: [Mark]) -> Bool {
  every marking: Marking {
    markings.has(marking) == any mark in marks {
      mark.marking == marking and mark.stamp.place < place and reaches(mark, place, is_inserted)
    }
  }
}

// A row that reaches a page starts either at it or before it.
proof fn are_named_or_carried(carried: [Marking], place: Place, is_inserted: Bool, marks: [Mark]) {
  require are_carried(carried, place, is_inserted, marks)
  claim are_markings_at(carried + named_by(marks, place), place, is_inserted, marks)

  prove if carried.size > 0 { carried.has(carried[0]) }
}

// Returns, for each place, the markings that runs carry to it from an earlier stamp.
fn carried_to(places: [Place], inserted: Set<Place>, marks: [Mark]) -> List<List<Marking>> {
  proved require are_ascending(places)
  claim result.size == places.size
  claim every at, place in places { are_carried(result[at], place, inserted.has(place), marks) }

  runs = runs_in(marks)
  ends = Set.of(runs.filter(run => inserted.has(run.last)).map(run => (run.last, run.marking)))
  prove every end in ends {
    any mark in marks {
      mark.marking == end.1 and mark.stamp.place < end.0 and mark.last?.place == end.0
    }
  }

  var markings = sweep(places, runs)
  spec swept = markings

  // An inserted page may have come after the review, so only a row that names it can clear it.
  for at, place in places {
    invariant markings.size == places.size
      and every each in at..places.size { markings[each] == swept[each] }
    invariant every done in 0..at {
      every marking: Marking {
        markings[done].has(marking)
          == (swept[done].has(marking)
            and (not inserted.has(places[done])
              or marking.meaning != :cleared
              or ends.has((places[done], marking))))
      }
    }

    if markings[at].is_empty() or not inserted.has(place) { continue }
    markings[at].retain(marking => marking.meaning != :cleared or ends.has((place, marking)))
  }

  prove every at, place in places {
    every marking in swept[at] {
      any mark in marks {
        mark.marking == marking and mark.stamp.place < place <= (mark.last else mark.stamp).place
      }
    }
  }

  prove every at, place in places {
    every marking in markings[at] {
      any mark in marks {
        mark.marking == marking
          and mark.stamp.place < place
          and reaches(mark, place, inserted.has(place))
      }
    }
  }

  markings
}

// A row of markings.csv that has a `last`.
data Run { first: Place, last: Place, marking: Marking }

spec fn is_run_of(run: Run, mark: Mark) -> Bool {
  run.first == mark.stamp.place
    and mark.last is some(last)
    and run.last == last.place
    and run.marking == mark.marking
}

// Returns the runs in the order that they start.
fn runs_in(marks: [Mark]) -> List<Run> {
  claim every j in 0..result.size {
    every i in 0..j { result[i].first <= result[j].first }
  }

  claim every run in result {
    any mark in marks { is_run_of(run, mark) }
  }

  claim every mark in marks {
    mark.last is none or any run in result { is_run_of(run, mark) }
  }

  var runs = marks.filter_map(mark => Run {
    first: mark.stamp.place,
    last: (try mark.last).place,
    marking: mark.marking,
  })

  runs.sort_by(run => run.first)
  runs
}

spec fn are_swept(markings: [Marking], place: Place, runs: [Run]) -> Bool {
  every marking: Marking {
    markings.has(marking)
      == any run in runs { run.marking == marking and run.first < place <= run.last }
  }
}

// True if these runs start before the place, and `open` says how far each marking goes from there.
spec fn tracks(open: Map<Marking, Place>, started: [Run], place: Place) -> Bool {
  (every run in started {
    run.first < place
      and (run.last < place or (open.get(run.marking) is some(furthest) and run.last <= furthest))
  })
    and every marking, furthest in open {
      any run in started { run.marking == marking and run.last == furthest }
    }
}

// Returns, for each place, the markings of the runs that start before it and don't end before it.
// Each is given once, so the work doesn't grow with how many runs overlap.
fn sweep(places: [Place], runs: [Run]) -> List<List<Marking>> {
  proved require are_ascending(places)
  proved require every j in 0..runs.size {
    every i in 0..j { runs[i].first <= runs[j].first }
  }

  claim result.size == places.size
  claim every at, place in places { are_swept(result[at], place, runs) }

  // `open` has the markings of the runs that have started, each with the furthest that it goes.
  var markings = List<List<Marking>>(), open = Map<Marking, Place>(), started = 0
  for at, place in places {
    invariant markings.size == at and 0 <= started <= runs.size
    invariant every done in 0..at { are_swept(markings[done], places[done], runs) }
    invariant if at < places.size { tracks(open, runs[..started], places[at]) }

    while runs.get(started) is some(run) and run.first < place {
      invariant 0 <= started <= runs.size and tracks(open, runs[..started], place)

      edit furthest = open.get_or_insert(run.marking, run.last)
      if furthest < run.last { furthest = copy run.last }
      started += 1
    }

    open.retain((_, furthest) => place <= furthest)
    prove tracks(open, runs[..started], place)
    prove are_swept(open.keys(), place, runs)
    markings.push(open.keys())
  }

  markings
}
