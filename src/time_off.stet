// The time off that one person is owed, and how the time that they take off settles it.
import json { Json }
import sql { Row }
import time { Date }
import ./values { Minutes, Percent }

// A working day's longest overtime, at the highest percentage.
pub type OwedMinutes = Int where 0 <= it <= values.longest_day_minutes * 10

// Part of a minute counts as a whole one, in the employee's favor.
pub fn earned(overtime: Minutes, percent: Percent) -> OwedMinutes {
  claim overtime * percent <= result * 100 < overtime * percent + 100

  (overtime * percent).ceil_div(100)
}

// Time off that's promised to an employee for their overtime under one approved line.
pub data Promise is Json, Row {
  employee: Text,
  request_id: Int,
  line: Int,
  worked_on: Date,
  due_on: Date,
}

// `minutes` is what's still owed.
pub data Debt is Row { promise: Promise, minutes: OwedMinutes }

// Settles debts from the front of the list, and returns the minutes that it took off each.
pub fn settle(edit debts: List<Debt>, taken_on: Date, taken: Minutes) -> List<Minutes> {
  // No promise is dropped or changed, and each goes down by just what's reported.
  claim debts.size == (old debts).size and result.size == debts.size
  claim every i in 0..debts.size {
    debts[i].promise == (old debts)[i].promise
      and debts[i].minutes + result[i] == (old debts)[i].minutes
  }

  claim debts.sum(debt => debt.minutes) + result.sum() == (old debts).sum(debt => debt.minutes)

  // A minute off settles at most one minute, of overtime from an earlier date.
  claim result.sum() <= taken
  claim every i in 0..debts.size { result[i] == 0 or debts[i].promise.worked_on < taken_on }

  // Time off is only left over if there's nothing more that it could settle.
  claim result.sum() == taken
    or every debt in debts { debt.minutes == 0 or debt.promise.worked_on >= taken_on }

  // Nor does one go ahead of another in the list that could be settled.
  claim every j in 0..debts.size {
    every i in 0..j {
      result[j] == 0 or debts[i].minutes == 0 or debts[i].promise.worked_on >= taken_on
    }
  }

  var settled = List<Minutes>(), left = taken
  for edit debt in debts {
    minutes = if debt.promise.worked_on < taken_on { min(left, debt.minutes) } else { 0 }
    debt.minutes -= minutes
    left -= minutes
    settled.push(minutes)
  }

  settled
}

pub data Settlement { promise: Promise, minutes: Minutes }

// What one person is owed. `take_off` is the only way that it goes down.
pub type Balance { pub readonly debts: List<Debt> = [] }

pub fn Balance.new() -> Balance { Balance {} }

pub spec fn Balance.owed(self) -> Int { @debts.sum(debt => debt.minutes) }

pub fn Balance.add(edit self, take debt: Debt) {
  claim @debts == old @debts + [debt]

  @debts.push(debt)
}

// Like `add`, for a promise that may be here already.
pub fn Balance.top_up(edit self, take debt: Debt) {
  claim every promise: Promise {
    owed_under(@debts, promise) == owed_under(old @debts, promise) + owed_under([debt], promise)
  }

  claim every left in @debts {
    left.promise == debt.promise or (old @debts).any(before => before.promise == left.promise)
  }

  at = @debts.find_where(owed => owed.promise == debt.promise) else return @add(debt)
  @debts[at].minutes += debt.minutes
}

// What's due first is settled first, and then the oldest overtime.
pub fn Balance.take_off(edit self, taken_on: Date, taken: Minutes) -> List<Settlement> {
  claim @owed() + result.sum(settlement => settlement.minutes) == (old self).owed()
  claim result.sum(settlement => settlement.minutes) <= taken
  claim every settlement in result { settlement.promise.worked_on < taken_on }

  // Each promise goes down by just what's reported for it, so no minute moves to another due date.
  claim every promise: Promise {
    owed_under(@debts, promise) + settled_under(result, promise) == owed_under(old @debts, promise)
  }

  claim every settlement in result { (old @debts).any(debt => debt.promise == settlement.promise) }
  claim every left in @debts { (old @debts).any(debt => debt.promise == left.promise) }

  // What it could have settled is only left if the time off ran out, on what was due no later.
  claim every left in @debts {
    if left.promise.worked_on < taken_on {
      result.sum(settlement => settlement.minutes) == taken
        and every settlement in result { settlement.promise.due_on <= left.promise.due_on }
    }
  }

  @debts.sort_by(debt => debt.promise.turn())
  spec in_turn = @debts
  settled = settle(edit @debts, taken_on, taken)
  var settlements = List<Settlement>()
  for at, minutes in settled {
    invariant every promise: Promise {
      owed_under(@debts[..at], promise) + settled_under(settlements, promise)
        == owed_under(in_turn[..at], promise)
    }

    invariant every settlement in settlements {
      any i in 0..at { settled[i] > 0 and @debts[i].promise == settlement.promise }
    }

    if minutes > 0 {
      settlements.push(Settlement { promise: @debts[at].promise, minutes })
    }
  }

  @debts.retain(debt => debt.minutes > 0)
  settlements
}

pub fn Promise.turn(self) -> (Date, Date, Int, Int) { (@due_on, @worked_on, @request_id, @line) }

pub spec fn owed_under(debts: [Debt], promise: Promise) -> Int {
  debts.sum(debt => if debt.promise == promise { debt.minutes } else { 0 })
}

pub spec fn settled_under(settlements: [Settlement], promise: Promise) -> Int {
  settlements.sum(settlement => if settlement.promise == promise { settlement.minutes } else { 0 })
}
