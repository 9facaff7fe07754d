import ./values { HeadCount, Minutes, SomeMinutes }

fn at(hour: Int) -> Moment { Moment.epoch() + 1h * hour }

fn consent(head_count: HeadCount, minutes_each: SomeMinutes, hour: Int = 9) -> Consent {
  Consent { heads_left: head_count, minutes_each, given_at: at(hour) }
}

// Everyone's overtime begins at 16:00.
fn worked(minutes: [Minutes]) -> List<Overtime> {
  minutes.map(each_one => Overtime { minutes: each_one, began_at: at(16) })
}

// As in an open month, where nothing is signed yet.
fn share_anew(consents: [Consent], people: [Overtime]) -> Matching {
  share_out(consents, people, List.filled(consents.size, List.filled(people.size, Minutes(0))))
}

test "one person can't use another's hours" {
  expect share_anew([consent(2, 60)], worked([100, 20]))
    == Matching { covered: [[60, 20]], uncovered: [40, 0] }
}

test "spare hours don't stretch the head count, and a tie goes to the first" {
  expect share_anew([consent(2, 120)], worked([30, 30, 45]))
    == Matching { covered: [[30, 0, 45]], uncovered: [0, 30, 0] }
}

test "a second approval extends the first" {
  expect share_anew([consent(1, 60), consent(1, 60, 12)], worked([90]))
    == Matching { covered: [[60], [30]], uncovered: [0] }
}

test "consent in advance is used before a longer one that's late" {
  expect share_anew([consent(1, 120, 20), consent(1, 60)], worked([90])).covered == [[30], [60]]
}

test "a place goes first to someone for whom it's in advance" {
  people = [Overtime { minutes: 60, began_at: at(8) }, Overtime { minutes: 10, began_at: at(16) }]
  expect share_anew([consent(1, 60)], people).covered == [[0, 10]]
}

test "there may be no consent, or no overtime" {
  expect share_anew([], worked([5])) == Matching { covered: [], uncovered: [5] }
  expect share_anew([consent(1, 60)], []) == Matching { covered: [[]], uncovered: [] }
}

test "everyone is covered if there's a long enough place in advance for each" (
  places: List<(SomeMinutes, Minutes)>,
) {
  consents = places.map(((minutes_each, _)) => consent(1, minutes_each))
  people = worked(places.reversed().map(((minutes_each, minutes)) => min(minutes, minutes_each)))
  expect share_anew(consents, people).uncovered.all(minutes => minutes == 0)
}

type Few = Int where 1 <= it <= 3
type Hour = Int where 14 <= it <= 18

test "fitting places in advance cover everyone with several heads too, whatever else is agreed" (
  fitting: List<(SomeMinutes, Minutes, Minutes?)>,
  others: List<(Few, SomeMinutes, Hour)>,
) {
  var consents = others.map(((heads, minutes, hour)) => consent(heads, minutes, hour))
  var people = List<Overtime>()
  for (minutes_each, first, second) in fitting {
    consents.push(consent(if second is none { 1 } else { 2 }, minutes_each))
    people += worked([min(first, minutes_each), min(second else 0, minutes_each)])
  }

  expect share_anew(consents, people).uncovered.all(minutes => minutes == 0)
}

// The next three are the shortfalls that NOTES.md describes. Another split would cover everyone.
test "a short place in advance goes to the longest overtime, though a late one would fit it" {
  expect share_anew([consent(1, 60), consent(1, 120, 20)], worked([60, 120]))
    == Matching { covered: [[0, 60], [60, 0]], uncovered: [0, 60] }
}

test "a short late place goes to the longest overtime, though a later one would fit it" {
  expect share_anew([consent(1, 60, 19), consent(1, 120, 20)], worked([60, 120])).uncovered
    == [0, 60]
  expect share_anew([consent(1, 120, 19), consent(1, 60, 20)], worked([60, 120])).uncovered
    == [0, 0]
}

test "places aren't added together to fit" {
  expect share_anew([consent(1, 60), consent(1, 40), consent(1, 30)], worked([70, 60])).uncovered
    == [10, 0]
}

test "one more late consent changes nothing that the others cover" (
  given: List<(Few, SomeMinutes, Hour)>,
  overtime: List<(Minutes, Hour)>,
  late: (Few, SomeMinutes),
) {
  consents = given.map(((heads, minutes, hour)) => consent(heads, minutes, hour))
  people = overtime.map(((minutes, hour)) => Overtime { minutes, began_at: at(hour) })
  after = share_anew(consents + [consent(late.0, late.1, 23)], people)
  expect after.covered[..consents.size] == share_anew(consents, people).covered
}

// ## On top of signed places

test "added minutes fill their own signed place first, even if it's late and another is free" {
  expect share_out([consent(1, 120), consent(1, 60, 20)], worked([30]), [[0], [40]])
    == Matching { covered: [[10], [60]], uncovered: [0] }
}

test "a signed place stays with its holder, however long another's overtime is" {
  expect share_out([consent(2, 120)], worked([0, 60, 150]), [[1, 0, 0]])
    == Matching { covered: [[1, 0, 120]], uncovered: [0, 60, 30] }
}

test "someone whose signed place is full gets no second one" {
  expect share_out([consent(2, 60)], worked([90, 10]), [[50, 0]])
    == Matching { covered: [[60, 10]], uncovered: [80, 0] }
}

test "a free place goes by what's left once the signed ones are filled" {
  expect share_out([consent(1, 60), consent(1, 60)], worked([70, 30]), [[10, 0], [0, 0]])
    == Matching { covered: [[60, 0], [0, 30]], uncovered: [20, 0] }
}
