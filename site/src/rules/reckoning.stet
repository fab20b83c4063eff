// Searches the courts that the trials allow. An empire has 121^6 courts, so the search keeps a set
// of places for each seat, and rules out many at a time. Nothing here sees the secret.
import ./chart { Circle, Point, all_points, every_point_is_listed, is_within }
import ./places { Places }
import ./realm { Courtier, Realm }
import ./reign { Trial, is_truthful }

// A wide circle bears on the most trials, so it pays to settle it early.
const widest_first: List<Int> = Courtier.all.sorted_by(it => -it.width).map(it => it.seat())

// Courtiers may share a dot, and it doesn't matter whether the dealer would deal such a court.
pub spec fn fits(court: [Circle], realm: Realm, trials: [Trial]) -> Bool {
  court.size == realm.seats
    and (every seat, circle in court {
      circle.width == Courtier.all[seat].width and circle.center.is_inland()
    })
    and (every trial in trials { is_truthful(trial, court) })
}

pub spec fn height_in(court: [Circle], decree: Point) -> Int {
  court.count(circle => is_within(circle, decree))
}

// How many more times a clue may be looked at. It counts work and not time, so that a question gets
// the same answer on every device.
pub data Patience { looks: Size }
pub type TooLong {}

fn Patience.spend(edit self, looks: Size) {
  if looks > @looks { fail TooLong {} }
  @looks -= looks
}

// The decree's height is from `least` to `most`. For each seat, `approving` has the places at which
// that courtier would approve of it.
type Clue { decree: Point, least: Int, most: Int, approving: List<Places> }
  claim @approving.size == Courtier.all.size
  claim every seat, places in @approving { are_approving(places, Courtier.all[seat], @decree) }

fn Clue.new(decree: Point, least: Int, most: Int) -> Clue {
  Clue { decree, least, most, approving: Courtier.all.map(it => places_approving(it, decree)) }
}

spec fn Clue.holds_in(self, court: [Circle]) -> Bool {
  @least <= height_in(court, @decree) <= @most
}

spec fn are_approving(places: Places, courtier: Courtier, decree: Point) -> Bool {
  every center: Point {
    places.has(center)
      == (center.is_inland() and is_within(Circle { center, width: courtier.width }, decree))
  }
}

fn places_approving(courtier: Courtier, decree: Point) -> Places {
  claim are_approving(result, courtier, decree)

  proof every_point_is_listed()
  Places.of(all_points.filter(center => Circle { center, width: courtier.width }.contains(decree)))
}

// A set of courts, which is far too large to list.
pub type Courts { places: List<Places>, clues: List<Clue> }
  claim @places.size <= Courtier.all.size

pub spec fn Courts.has(self, court: [Circle]) -> Bool { is_allowed(court, @places, @clues) }

spec fn is_allowed(court: [Circle], places: [Places], clues: [Clue]) -> Bool {
  is_seated(court, places) and (every clue in clues { clue.holds_in(court) })
}

spec fn is_seated(court: [Circle], places: [Places]) -> Bool {
  court.size == places.size <= Courtier.all.size
    and (every seat, circle in court {
      circle.width == Courtier.all[seat].width and places[seat].has(circle.center)
    })
}

pub fn Courts.fitting(realm: Realm, trials: [Trial]) -> Courts {
  claim every court: List<Circle> { result.has(court) == fits(court, realm, trials) }

  proof every_point_is_listed()
  Courts {
    places: List.filled(realm.seats, Places.of(all_points)),
    clues: trials.map(trial => Clue(trial.decree, trial.height, trial.height)),
  }
}

pub fn Courts.with_ideal(take self, courtier: Courtier, ideal: Point) -> Courts {
  claim every court: List<Circle> {
    result.has(court) == ((old self).has(court) and court[courtier.seat()].center == ideal)
  }

  @places[courtier.seat()] = @places[courtier.seat()].shared_with(Places.of([ideal]))
  self
}

pub fn Courts.with_height(take self, decree: Point, least: Int, most: Int) -> Courts {
  claim every court: List<Circle> {
    result.has(court) == ((old self).has(court) and least <= height_in(court, decree) <= most)
  }

  // This goes first so that it's settled first, which shortens the search.
  @clues.insert(0, Clue(decree, least, most))
  self
}

pub fn Courts.leaving_out(take self, courtier: Courtier, decrees: [Point]) -> Courts {
  claim every court: List<Circle> {
    result.has(court)
      == ((old self).has(court)
        and not (any decree in decrees { is_within(court[courtier.seat()], decree) }))
  }

  seat = courtier.seat()
  for decree in decrees {
    @places[seat] = @places[seat].without(places_approving(courtier, decree))
  }

  self
}

pub fn Courts.example(self, edit patience: Patience) -> List<Circle>? {
  claim if succeeds {
    if result is some(court) {
      @has(court)
    } else {
      every court: List<Circle> { not @has(court) }
    }
  }

  search(@places, @clues, edit patience)
}

// Drops the places that none of the courts uses, which makes later searches far shorter.
pub fn Courts.sift(edit self, edit patience: Patience) {
  claim every court: List<Circle> { @has(court) == (old self).has(court) }

  var used = List.filled(@places.size, Places())
  for seat in widest_first {
    if seat >= @places.size { continue }
    for ideal in all_points {
      if used[seat].has(ideal) or not @places[seat].has(ideal) { continue }
      if (copy self).with_ideal(Courtier.all[seat], ideal).example(edit patience) is some(court) {
        for other, circle in court { used[other].add(circle.center) }
      } else {
        @places[seat] = @places[seat].without(Places.of([ideal]))
      }
    }
  }
}

// Once the clues rule out no more places, this supposes that one courtier approves of one decree.
// If no court comes of that, they don't.
fn search(take places: List<Places>, clues: [Clue], edit patience: Patience) -> List<Circle>?
    fails TooLong {
  require places.size <= Courtier.all.size
  claim if succeeds {
    if result is some(court) {
      is_allowed(court, old places, clues)
    } else {
      every court: List<Circle> { not is_allowed(court, old places, clues) }
    }
  }

  loop {
    invariant every court: List<Circle> {
      is_allowed(court, places, clues) == is_allowed(court, old places, clues)
    }

    patience.spend(clues.size)
    match narrow_by_all(edit places, clues) {
      :broken => return none
      :kept => return any_seating(places)
      :narrowed => continue
      :open(position) => {
        approving = clues[position].approving
        seat = widest_first.first_where(
          it => it < places.size and is_split(places[it], approving[it])
        ) else panic("a clue is only open while someone is undecided")
        var supposed = copy places
        supposed[seat] = places[seat].shared_with(approving[seat])
        if search(supposed, clues, edit patience) is some(court) { return court }
        places[seat] = places[seat].without(approving[seat])
      }
    }
  }
}

// No seating keeps to a broken clue, and every seating keeps to a kept one. An open one goes either
// way, and rules out no place as yet.
type Bearing = broken | kept | narrowed | open(Int)

// An open result has the position of the first clue with the fewest courtiers to spare.
fn narrow_by_all(edit places: List<Places>, clues: [Clue]) -> Bearing {
  require places.size <= Courtier.all.size
  claim places.size == old places.size
  claim every court: List<Circle> {
    is_allowed(court, places, clues) == is_allowed(court, old places, clues)
      and (if result == :broken { not is_allowed(court, places, clues) })
      and (if result == :kept and is_seated(court, places) { is_allowed(court, places, clues) })
  }

  var bearing = Bearing.kept, fewest_spare = 0
  for position, clue in clues {
    // The clues are kept only if no place has gone since the first was looked at.
    invariant every court: List<Circle> {
      if bearing == :kept and is_seated(court, places) {
        every done in clues[..position] { done.holds_in(court) }
      }
    }

    match narrow(edit places, clue) {
      :broken => return :broken
      :narrowed => bearing = :narrowed
      :open(spare) if bearing == :kept or (bearing is :open(_) and spare < fewest_spare) =>
        (bearing, fewest_spare) = (:open(position), spare)
      else => {}
    }
  }

  bearing
}

// An open result says how many more courtiers could approve than have to.
fn narrow(edit places: List<Places>, clue: Clue) -> Bearing {
  require places.size <= Courtier.all.size
  claim places.size == old places.size
  claim result == :narrowed or places == old places
  claim every court: List<Circle> {
    if is_seated(court, places) { is_seated(court, old places) }
  }

  claim every court: List<Circle> {
    if is_seated(court, old places) and clue.holds_in(court) {
      is_seated(court, places) and result != :broken
    }
  }

  claim every court: List<Circle> {
    if is_seated(court, places) and result == :kept { clue.holds_in(court) }
  }

  var sure = 0, possible = 0
  for seat, here in places {
    invariant 0 <= sure <= seat and 0 <= possible <= seat
    invariant every court: List<Circle> {
      if is_seated(court, places) { is_bounded(court[..seat], places, clue, sure, possible) }
    }

    if here.lies_in(clue.approving[seat]) { sure += 1 }
    if here.meets(clue.approving[seat]) { possible += 1 }
  }

  if sure > clue.most or possible < clue.least { return :broken }
  if sure >= clue.least and possible <= clue.most { return :kept }
  if sure < clue.most and possible > clue.least { return :open(possible - clue.least) }

  // Either there's no room for any of the undecided to approve, or they all have to.
  for seat in 0..places.size {
    invariant places.size == old places.size and places[seat..] == (old places)[seat..]
    invariant every court: List<Circle> {
      if is_seated(court, places) { is_seated(court, old places) }
    }

    invariant every court: List<Circle> {
      if is_seated(court, old places) and clue.holds_in(court) { is_seated(court, places) }
    }

    approving = clue.approving[seat]
    if not is_split(places[seat], approving) { continue }
    places[seat] = if sure == clue.most {
      places[seat].without(approving)
    } else {
      places[seat].shared_with(approving)
    }
  }

  :narrowed
}

// The height is between the two counts, and meets one only if all of the undecided go the same way.
spec fn is_bounded(
  court: [Circle],
  places: [Places],
  clue: Clue,
  sure: Int,
  possible: Int,
) -> Bool {
  height = height_in(court, clue.decree)
  court.size <= places.size <= Courtier.all.size
    and sure <= height <= possible
    and (every seat, circle in court {
      if is_split(places[seat], clue.approving[seat]) {
        if is_within(circle, clue.decree) { height > sure } else { height < possible }
      }
    })
}

fn is_split(places: Places, part: Places) -> Bool {
  places.meets(part) and not places.lies_in(part)
}

fn any_seating(places: [Places]) -> List<Circle>? {
  require places.size <= Courtier.all.size
  claim if result is some(court) {
    is_seated(court, places)
  } else {
    every court: List<Circle> { not is_seated(court, places) }
  }

  var court = List<Circle>()
  for seat, here in places {
    court.push(Circle { center: try here.first(), width: Courtier.all[seat].width })
  }

  court
}
