// Shares out one department's approvals for one date among the people who worked overtime there.
// An approval has a place for each head, and a place covers one person's minutes, up to a limit.

import ./values { Minutes, SomeMinutes }

// One person's overtime on that date.
pub data Overtime { minutes: Minutes, began_at: Moment }

// What the council agreed to for one line of a request. `heads_left` is the places that these
// people can have, which is all but those that are signed for others.
pub data Consent { heads_left: Size, minutes_each: SomeMinutes, given_at: Moment }

pub fn Consent.is_late_for(self, overtime: Overtime) -> Bool { @given_at > overtime.began_at }

// `places[c][p]` is the minutes of person p that consent c covers.
pub type Places = List<List<Minutes>>

// `uncovered[p]` is the rest of person p's minutes.
pub data Matching { covered: Places, uncovered: List<Minutes> }

// The people's minutes come on top of those that are `signed`, and the result covers both. Where
// people or consents tie, the earlier in its list comes first.
pub fn share_out(consents: [Consent], people: [Overtime], signed: Places) -> Matching {
  proved require signed.size == consents.size and every row in signed { row.size == people.size }
  claim has_shape(result, consents, people)

  // No minute is covered twice, and none goes missing.
  claim every p in 0..people.size { adds_up(result, people, signed, p) }

  // Nobody loses a minute of a signed place.
  claim keeps(result, signed)

  // Each consent stays within both its hours and its head count.
  claim every c in 0..consents.size { is_within(result.covered[c], consents[c]) }

  // Nobody's minutes are left without consent while a place is free for them, or their own has
  // room.
  claim every c in 0..consents.size {
    is_exhausted(result.covered[c], result.uncovered, consents[c])
  }

  var matching = Matching { covered: signed, uncovered: people.map(person => person.minutes) }
  for c, consent in consents {
    invariant every done in 0..c {
      is_sound_row(matching.covered[done], matching.uncovered, consents[done])
    }

    invariant every later in c..consents.size { matching.covered[later] == signed[later] }

    if not consent.allows(signed[c]) { panic("signed reports keep within their approvals") }
    matching.fill_own_places(c, consents, people)
  }

  // Consent in advance goes first, so that late consent can never take over its minutes. Giving the
  // longest places to the longest overtime covers everyone if there's a fitting place for each, in
  // consents that are in advance for all of them. NOTES.md says when it falls short.
  longest_first =
    positions(consents.size).sorted_by(c => (-consents[c].minutes_each, consents[c].given_at))
  for c in longest_first { matching.fill_places(c, consents, people, :in_advance) }

  // Going by age means that one more late consent never changes what the others cover.
  oldest_first =
    positions(consents.size).sorted_by(c => (consents[c].given_at, -consents[c].minutes_each))
  prove every c in 0..consents.size { oldest_first.has(c) }
  for at, c in oldest_first {
    invariant every done in oldest_first[..at] {
      is_exhausted(matching.covered[done], matching.uncovered, consents[done])
    }

    matching.fill_places(c, consents, people, :late_too)
  }

  matching
}

fn Consent.allows(self, row: [Minutes]) -> Bool {
  claim result == is_within(row, self)

  row.count(minutes => minutes > 0) <= @heads_left and row.all(minutes => minutes <= @minutes_each)
}

// Those who already have a place in consent c use the room that's left in it.
fn Matching.fill_own_places(edit self, c: Int, consents: [Consent], people: [Overtime]) {
  proved require 0 <= c < consents.size and has_shape(self, consents, people)
  proved require is_within(@covered[c], consents[c])
  claim has_shape(self, consents, people) and is_sound_row(@covered[c], @uncovered, consents[c])
  claim every other in 0..consents.size { other == c or @covered[other] == (old @covered)[other] }
  claim every p in 0..people.size { @uncovered[p] <= (old @uncovered)[p] }
  claim every p in 0..people.size { total_of(self, p) == total_of(old self, p) }
  claim keeps(self, old @covered)

  for p in 0..people.size {
    if @covered[c][p] == 0 { continue }

    minutes = min(@uncovered[p], consents[c].minutes_each - @covered[c][p])
    @covered[c][p] += minutes
    @uncovered[p] -= minutes
  }
}

type Round = in_advance | late_too

// Gives the free places of consent c to those who have the most overtime still uncovered.
fn Matching.fill_places(edit self, c: Int, consents: [Consent], people: [Overtime], round: Round) {
  proved require 0 <= c < consents.size and is_sound(self, consents, people)
  claim is_sound(self, consents, people)
  claim every other in 0..consents.size { other == c or @covered[other] == (old @covered)[other] }
  claim every p in 0..people.size { @uncovered[p] <= (old @uncovered)[p] }
  claim every p in 0..people.size { total_of(self, p) == total_of(old self, p) }
  claim keeps(self, old @covered)
  claim if round is :late_too { is_exhausted(@covered[c], @uncovered, consents[c]) }

  consent = consents[c]
  var free = consent.heads_left - @covered[c].count(minutes => minutes > 0)
  if free == 0 { return }

  queue = positions(people.size).sorted_by(p => -@uncovered[p])
  prove every p in 0..people.size { queue.has(p) }
  for at, p in queue {
    invariant free == consent.heads_left - @covered[c].count(minutes => minutes > 0)
    invariant if round is :late_too {
      every done in queue[..at] { @covered[c][done] > 0 or @uncovered[done] == 0 }
    }

    if free == 0 { break }
    if @covered[c][p] > 0 or @uncovered[p] == 0 { continue }
    if round is :in_advance and consent.is_late_for(people[p]) { continue }

    minutes = min(@uncovered[p], consent.minutes_each)
    @covered[c][p] = minutes
    @uncovered[p] -= minutes
    free -= 1
  }
}

fn positions(size: Size) -> List<Int> { List.filled_by(size, i => i) }

// ## The terms of the claims

pub spec fn has_shape(matching: Matching, consents: [Consent], people: [Overtime]) -> Bool {
  matching.uncovered.size == people.size
    and matching.covered.size == consents.size
    and every row in matching.covered { row.size == people.size }
}

spec fn total_of(matching: Matching, p: Int) -> Int {
  matching.covered.sum(row => row.get(p) else 0) + matching.uncovered[p]
}

pub spec fn adds_up(matching: Matching, people: [Overtime], signed: Places, p: Int) -> Bool {
  total_of(matching, p) == signed.sum(row => row.get(p) else 0) + people[p].minutes
}

pub spec fn keeps(matching: Matching, signed: Places) -> Bool {
  every c, row in signed {
    every p, minutes in row { matching.covered[c][p] >= minutes }
  }
}

pub spec fn is_within(row: [Minutes], consent: Consent) -> Bool {
  row.count(minutes => minutes > 0) <= consent.heads_left
    and every minutes in row { minutes <= consent.minutes_each }
}

pub spec fn is_exhausted(row: [Minutes], uncovered: [Minutes], consent: Consent) -> Bool {
  every p in 0..row.size {
    uncovered[p] == 0
      or row[p] == consent.minutes_each
      or (row[p] == 0 and row.count(minutes => minutes > 0) == consent.heads_left)
  }
}

// What holds at every step, once the signed places are filled.
spec fn is_sound(matching: Matching, consents: [Consent], people: [Overtime]) -> Bool {
  has_shape(matching, consents, people) and every c in 0..consents.size {
    is_sound_row(matching.covered[c], matching.uncovered, consents[c])
  }
}

// A place that's taken is used in full, unless its holder needs no more.
spec fn is_sound_row(row: [Minutes], uncovered: [Minutes], consent: Consent) -> Bool {
  is_within(row, consent) and every p in 0..row.size {
    row[p] == 0 or row[p] == consent.minutes_each or uncovered[p] == 0
  }
}
