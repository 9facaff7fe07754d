import time { Date }

fn march(day: Int) -> Date { Date.of(2027, 3, day) else panic("March has that day") }

fn debt(worked: Int, due: Int, minutes: OwedMinutes) -> Debt {
  promise = Promise {
    employee: "ann",
    request_id: 1,
    line: 1,
    worked_on: march(worked),
    due_on: march(due),
  }

  Debt { promise, minutes }
}

fn owing(debts: [Debt]) -> Balance {
  var balance = Balance()
  for one in debts { balance.add(one) }
  balance
}

test earned {
  90, 100    => 90
  45, 125    => 57
  1, 1       => 1
  2880, 1000 => 28_800
}

test "time off settles what's due first, and then the oldest" {
  var balance = owing([debt(1, 31, 60), debt(3, 20, 60), debt(2, 20, 60)])
  settled = balance.take_off(march(10), 100)
  expect settled.map(part => (part.promise.worked_on.day, part.minutes)) == [(2, 60), (3, 40)]
  expect balance.debts == [debt(3, 20, 20), debt(1, 31, 60)]
}

test "time off never settles overtime from the same date or a later one" {
  var balance = owing([debt(10, 20, 60), debt(11, 20, 60), debt(9, 31, 30)])
  expect balance.take_off(march(10), 480).map(part => part.minutes) == [30]
  expect balance.debts == [debt(10, 20, 60), debt(11, 20, 60)]
}

test "time off that's overdue can still be taken" {
  var balance = owing([debt(1, 2, 60)])
  expect balance.take_off(march(31), 60).size == 1
  expect balance.debts == []
}
