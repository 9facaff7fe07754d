// Matches overtime to the approvals for its department and date, and says how each was used.
import json { Json }
import sql { Row }
import time { Date }
import ./approvals { Approval, LineId }
import ./calendar
import ./matching { Consent, Overtime }
import ./values { Minutes }

// A row in which a signed report shows some of a day's overtime under an approval.
pub data SignedUse is Row {
  request_id: Int,
  line: Int,
  minutes: Minutes,
  overtime_began_at: Moment,
  consent_given_at: Moment,
  is_late: Bool,
}

// A current timesheet's overtime, as far as it counts. `overtime_minutes` leaves out what's already
// signed, so on a closed date it's what a supplement adds, or 0. It then began at the earliest of
// its own start and its signed versions'.
pub data Worked {
  employee: Text,
  department: Text,
  date: Date,
  overtime_minutes: Minutes,
  overtime_began_at: Moment,
  signed: List<SignedUse> = [],
}
  // Otherwise consent that was signed as late could look timely.
  where signed.all(use => overtime_began_at <= use.overtime_began_at)

fn Worked.signed_under(self, approval: Approval) -> Minutes {
  claim result == signed_place(self, approval)

  @signed.sum(use => if (use.request_id, use.line) == (approval.request_id, approval.line) {
    Int(use.minutes)
  } else {
    0
  })
}

// The minutes that were signed as in advance, but whose consent a supplement has shown to be late.
pub fn Worked.now_late_minutes(self) -> Int {
  @signed.sum(use => if not use.is_late and @overtime_began_at < use.consent_given_at {
    Int(use.minutes)
  } else {
    0
  })
}

// How many people have a signed place in each approval. With that, a supplement can be matched
// without its colleagues' days. An approval can be left out if all of those are matched with it.
pub type SignedHeads = Map<LineId, Int>

// One person's minutes under one approval. `signed_minutes` of them are in signed reports.
pub type Use {
  pub readonly employee: Text,
  pub readonly minutes: Minutes,
  pub readonly overtime_began_at: Moment,
  pub readonly consent_given_at: Moment,
  pub readonly is_late: Bool,
  pub readonly signed_minutes: Minutes = 0,
}
  // Consent that was given afterward is always shown as late, and no other is.
  claim @is_late == (@overtime_began_at < @consent_given_at)
  claim @signed_minutes <= @minutes

pub Use is Json { skip signed_minutes }

pub fn Use.added_minutes(self) -> Minutes { @minutes - @signed_minutes }

// The part that a report has yet to count.
pub fn Use.added(self) -> Use { Use { ..self, minutes: @added_minutes(), signed_minutes: 0 } }

// `other_heads` is the places that are signed for people whose days weren't matched here.
pub type Outcome {
  pub readonly approval: Approval,
  pub readonly used_by: List<Use>,
  pub readonly other_heads: Size,
}
  // It stays within what the council agreed to, and shows when that was.
  claim @used_by.size + @other_heads <= @approval.head_count
  claim every use in @used_by {
    0 < use.minutes <= @approval.minutes_each and use.consent_given_at == @approval.decided_at
  }

// An approval that nobody used is late if it came after its date.
pub fn Outcome.is_late(self) -> Bool {
  claim @used_by.is_empty()
    or result == @used_by.any(use => use.overtime_began_at < @approval.decided_at)

  if @used_by.is_empty() {
    return calendar.date_at(@approval.decided_at) > @approval.date
  }

  @used_by.any(use => use.is_late)
}

pub fn Outcome.added_minutes(self) -> Int { @used_by.sum(use => use.added_minutes()) }

pub data WithoutConsent is Json { date: Date, department: Text, employee: Text, minutes: Minutes }

// Both lists are by date and then department, whatever order the rows came in.
pub data Usage { outcomes: List<Outcome> = [], without_consent: List<WithoutConsent> = [] }

// A department on a date. Approvals and overtime only meet within one.
data Site { date: Date, department: Text }
Site is Ordered

fn site_of(approval: Approval) -> Site {
  Site { date: approval.date, department: approval.department }
}

fn Worked.site(self) -> Site { Site { date: @date, department: @department } }

pub fn match_up(approved: [Approval], worked: [Worked], signed_heads: SignedHeads) -> Usage {
  // Each person's overtime in each department on each date is shown once, and as theirs.
  claim every whose: PersonDay { result.minutes_of(whose) == overtime_of(worked, whose) }

  // Each approval has one outcome, and is only used for overtime of its own department and date.
  claim every approval: Approval {
    result.approvals().count_of(approval) == approved.count_of(approval)
  }

  claim every outcome in result.outcomes { is_drawn_from(outcome, worked) }

  // Everyone keeps their signed place, so those count toward the approval's heads and minutes.
  claim every outcome in result.outcomes { keeps_signed_places(outcome, worked) }

  // So do the places that are signed for anyone else, and each signed place counts once.
  claim every outcome in result.outcomes { counts_signed_heads(outcome, signed_heads) }

  // Nobody has two places in one approval, or is without consent while one has room for them. The
  // database keeps to one timesheet for a person and date.
  claim if has_each_day_once(worked) { result.is_fair() }

  // Consent that was signed as late for someone's day stays late.
  claim if has_each_day_once(worked) {
    every outcome in result.outcomes { stays_late(outcome, worked) }
  }

  approved_at = approved.group_by(approval => site_of(approval))
  worked_at = worked.group_by(day => day.site())
  sites = Set.of(approved_at.keys() + worked_at.keys()).keys().sorted()
  var usage = Usage {}
  for at, site in sites {
    invariant every whose: PersonDay {
      usage.minutes_of(whose)
        == if sites[..at].has(whose.site()) { overtime_of(worked, whose) } else { 0 }
    }

    invariant every approval: Approval {
      usage.approvals().count_of(approval)
        == if sites[..at].has(site_of(approval)) { approved.count_of(approval) } else { 0 }
    }

    invariant every outcome in usage.outcomes { sites[..at].has(site_of(outcome.approval)) }
    invariant every row in usage.without_consent { sites[..at].has(row.site()) }
    invariant every outcome in usage.outcomes { is_drawn_from(outcome, worked) }
    invariant every outcome in usage.outcomes { keeps_signed_places(outcome, worked) }
    invariant every outcome in usage.outcomes { counts_signed_heads(outcome, signed_heads) }
    invariant if has_each_day_once(worked) { usage.is_fair() }

    approved_here =
      rows_at(approved_at, site).sorted_by(approval => (approval.request_id, approval.line))
    worked_here = rows_at(worked_at, site).sorted_by(day => day.employee[..])
    prove not sites[..at].has(site)
    prove is_permutation(approved_here, approved.filter(approval => site_of(approval) == site))
    prove is_permutation(worked_here, worked.filter(day => day.site() == site))
    prove every whose: PersonDay {
      overtime_of(worked_here, whose)
        == if whose.site() == site { overtime_of(worked, whose) } else { 0 }
    }

    prove every approval: Approval {
      approved_here.count_of(approval)
        == if site_of(approval) == site { approved.count_of(approval) } else { 0 }
    }

    prove every day in worked_here { worked.has(day) }
    prove if has_each_day_once(worked) { worked_here.all_distinct(day => day.employee) }
    Usage { outcomes, without_consent } =
      take match_site(site, approved_here, worked_here, signed_heads)
    usage.outcomes.append(outcomes)
    usage.without_consent.append(without_consent)
  }

  prove every approval in approved { sites.has(site_of(approval)) }
  prove every approval: Approval {
    sites.has(site_of(approval)) or approved.count_of(approval) == 0
  }

  usage
}

inline fn rows_at<T>(groups: Map<Site, List<T>>, site: Site) -> [T] {
  if groups.get(site) is some(rows) { rows } else { [] }
}

fn match_site(
  site: Site,
  approved: [Approval],
  worked: [Worked],
  signed_heads: SignedHeads,
) -> Usage {
  proved require every approval in approved { site_of(approval) == site }
  proved require every day in worked { day.site() == site }
  claim every whose: PersonDay { result.minutes_of(whose) == overtime_of(worked, whose) }
  claim result.approvals() == approved
  claim every outcome in result.outcomes { is_drawn_from(outcome, worked) }
  claim every outcome in result.outcomes { keeps_signed_places(outcome, worked) }
  claim every outcome in result.outcomes { counts_signed_heads(outcome, signed_heads) }
  claim every row in result.without_consent { row.site() == site }
  claim if worked.all_distinct(day => day.employee) { result.is_fair() }

  signed = approved.map(approval => worked.map(day => day.signed_under(approval)))
  others = List.filled_by(approved.size, c => heads_of_others(approved[c], signed[c], signed_heads))
  consents = List.filled_by(approved.size, c => consent_of(approved[c], others[c]))
  shares = matching.share_out(consents, worked.map(day => day.overtime()), signed)
  outcomes = List.filled_by(
    approved.size,
    c => outcome_of(approved[c], worked, shares.covered[c], signed[c], others[c]),
  )
  prove every whose: PersonDay {
    outcomes.sum(outcome => outcome.minutes_of(whose))
      == shares.covered.sum(row => share_of(worked, row, whose))
        - signed.sum(row => share_of(worked, row, whose))
  }

  prove every whose: PersonDay {
    shares.covered.sum(row => share_of(worked, row, whose))
        + share_of(worked, shares.uncovered, whose)
      == signed.sum(row => share_of(worked, row, whose)) + overtime_of(worked, whose)
  } by {
    shares_add_up(shares, signed, worked, whose)
  }

  Usage { outcomes, without_consent: without_consent_of(worked, shares.uncovered) }
}

// The approval's signed places, less those of the people here, whose minutes in it are `signed`.
fn heads_of_others(approval: Approval, signed: [Minutes], signed_heads: SignedHeads) -> Size {
  heads = signed_heads.get(approval.id()) else return 0
  own = signed.count(minutes => minutes > 0)
  if not (own <= heads <= approval.head_count) {
    panic("signed reports keep within their approvals")
  }

  heads - own
}

// `covered` has the minutes of each of `worked` that are under this approval, and `signed` has
// those that already were.
fn outcome_of(
  approval: Approval,
  worked: [Worked],
  covered: [Minutes],
  signed: [Minutes],
  other_heads: Size,
) -> Outcome {
  proved require other_heads <= approval.head_count and covered.size == worked.size
  proved require matching.is_within(covered, consent_of(approval, other_heads))
  proved require every day in worked { day.site() == site_of(approval) }
  proved require signed.size == worked.size
  proved require every p, day in worked {
    signed_place(day, approval) == signed[p] and signed[p] <= covered[p]
  }

  claim result.approval == approval and is_drawn_from(result, worked)
  claim keeps_signed_places(result, worked)
  claim every whose: PersonDay {
    result.minutes_of(whose) == share_of(worked, covered, whose) - share_of(worked, signed, whose)
  }

  claim result.other_heads == other_heads
  claim result.used_by.size == covered.count(minutes => minutes > 0)
  claim result.used_by.count(use => use.signed_minutes > 0) == signed.count(minutes => minutes > 0)
  claim if worked.all_distinct(day => day.employee) {
    result.used_by.all_distinct(use => use.employee)
  }

  claim every p, minutes in covered {
    minutes == 0 or any use in result.used_by { use.employee == worked[p].employee }
  }

  claim every use in result.used_by {
    any p, minutes in covered {
      use.employee == worked[p].employee and use.minutes == minutes
    }
  }

  consent = consent_of(approval, other_heads)
  var used_by = List<Use>()
  for p, minutes in covered {
    invariant every whose: PersonDay {
      used_by.sum(use => if whose.matches(use.employee, approval.department, approval.date) {
        use.minutes - use.signed_minutes
      } else {
        0
      })
        == range_list(0, p).sum(done => share_at(worked, done, covered.get(done) else 0, whose))
          - range_list(0, p).sum(done => share_at(worked, done, signed.get(done) else 0, whose))
    }

    if minutes > 0 { used_by.push(use_of(consent, worked[p], minutes, signed[p])) }
  }

  Outcome { approval, used_by, other_heads }
}

fn without_consent_of(worked: [Worked], uncovered: [Minutes]) -> List<WithoutConsent> {
  proved require uncovered.size == worked.size
  claim every whose: PersonDay {
    without_consent_for(result, whose) == share_of(worked, uncovered, whose)
  }

  claim every row in result {
    any p, day in worked {
      uncovered[p] > 0 and day.employee == row.employee and day.site() == row.site()
    }
  }

  var rows = List<WithoutConsent>()
  for p, minutes in uncovered {
    Worked { date, department, employee, .. } = worked[p]
    if minutes > 0 {
      rows.push(WithoutConsent { date, department, employee, minutes })
    }
  }

  rows
}

fn use_of(consent: Consent, day: Worked, minutes: Minutes, signed_minutes: Minutes) -> Use {
  proved require signed_minutes <= minutes

  Use {
    employee: day.employee,
    minutes,
    overtime_began_at: day.overtime_began_at,
    consent_given_at: consent.given_at,
    is_late: consent.is_late_for(day.overtime()),
    signed_minutes,
  }
}

fn consent_of(approval: Approval, other_heads: Size) -> Consent {
  Consent {
    heads_left: approval.head_count - other_heads,
    minutes_each: approval.minutes_each,
    given_at: approval.decided_at,
  }
}

fn Worked.overtime(self) -> Overtime {
  Overtime { minutes: @overtime_minutes, began_at: @overtime_began_at }
}

// ## The terms of the claims

pub data PersonDay { employee: Text, department: Text, date: Date }

pub spec fn PersonDay.matches(self, employee: Text, department: Text, date: Date) -> Bool {
  @employee == employee and @department == department and @date == date
}

pub spec fn overtime_of(worked: [Worked], whose: PersonDay) -> Int {
  worked.sum(day => if whose.matches(day.employee, day.department, day.date) {
    day.overtime_minutes
  } else {
    0
  })
}

pub spec fn Outcome.minutes_of(self, whose: PersonDay) -> Int {
  @used_by.sum(use => if whose.matches(use.employee, @approval.department, @approval.date) {
    use.minutes - use.signed_minutes
  } else {
    0
  })
}

pub spec fn without_consent_for(rows: [WithoutConsent], whose: PersonDay) -> Int {
  rows.sum(row => if whose.matches(row.employee, row.department, row.date) {
    row.minutes
  } else {
    0
  })
}

pub spec fn Usage.minutes_of(self, whose: PersonDay) -> Int {
  @outcomes.sum(outcome => outcome.minutes_of(whose)) + without_consent_for(@without_consent, whose)
}

pub spec fn Usage.approvals(self) -> [Approval] { @outcomes.map(outcome => outcome.approval) }

// Each use is of a day in the approval's department and on its date, and shows when that day's
// overtime began, and how much of it was signed under this approval.
pub spec fn is_drawn_from(outcome: Outcome, worked: [Worked]) -> Bool {
  every use in outcome.used_by {
    any day in worked {
      day.employee == use.employee
        and day.department == outcome.approval.department
        and day.date == outcome.approval.date
        and day.overtime_began_at == use.overtime_began_at
        and signed_place(day, outcome.approval) == use.signed_minutes
    }
  }
}

pub spec fn keeps_signed_places(outcome: Outcome, worked: [Worked]) -> Bool {
  every day in worked {
    if day.site() == site_of(outcome.approval) and signed_place(day, outcome.approval) > 0 {
      any use in outcome.used_by {
        use.employee == day.employee and use.signed_minutes == signed_place(day, outcome.approval)
      }
    }
  }
}

// Those here who have a signed place, and the others, are together all who have one.
pub spec fn counts_signed_heads(outcome: Outcome, signed_heads: SignedHeads) -> Bool {
  if signed_heads.get((outcome.approval.request_id, outcome.approval.line)) is some(heads) {
    outcome.used_by.count(use => use.signed_minutes > 0) + outcome.other_heads == heads
  } else {
    outcome.other_heads == 0
  }
}

pub spec fn signed_place(day: Worked, approval: Approval) -> Int {
  day.signed.sum(use => if use.request_id == approval.request_id and use.line == approval.line {
    use.minutes
  } else {
    0
  })
}

// Nobody's consent is timely if a signed row has their day's overtime begin before it.
pub spec fn stays_late(outcome: Outcome, worked: [Worked]) -> Bool {
  every use in outcome.used_by {
    every day in worked {
      if (day.employee, day.date) == (use.employee, outcome.approval.date) {
        use.is_late or every row in day.signed { row.overtime_began_at >= use.consent_given_at }
      }
    }
  }
}

pub spec fn has_each_day_once(worked: [Worked]) -> Bool {
  worked.all_distinct(day => (day.employee, day.date))
}

pub spec fn Usage.is_fair(self) -> Bool {
  every outcome in @outcomes {
    outcome.used_by.all_distinct(use => use.employee) and every row in @without_consent {
      row.site() != site_of(outcome.approval) or outcome.has_no_room_for(row.employee)
    }
  }
}

// Their own place is used in full, or they have none and every place is taken.
pub spec fn Outcome.has_no_room_for(self, employee: Text) -> Bool {
  (every use in @used_by {
    use.employee != employee or use.minutes == @approval.minutes_each
  })
    and (@used_by.size + @other_heads == @approval.head_count
      or @used_by.any(use => use.employee == employee))
}

spec fn PersonDay.site(self) -> Site { Site { date: @date, department: @department } }
spec fn WithoutConsent.site(self) -> Site { Site { date: @date, department: @department } }

// A row of a Matching has minutes for each of `worked`. These are one person's.
spec fn share_of(worked: [Worked], row: [Minutes], whose: PersonDay) -> Int {
  range_list(0, worked.size).sum(p => share_at(worked, p, row.get(p) else 0, whose))
}

spec fn share_at(worked: [Worked], p: Int, minutes: Int, whose: PersonDay) -> Int {
  if worked.get(p) is some(day) and whose.matches(day.employee, day.department, day.date) {
    minutes
  } else {
    0
  }
}

// `share_out` adds up each person's column, and an outcome is made from a row.
proof fn shares_add_up(
  shares: matching.Matching,
  signed: matching.Places,
  worked: [Worked],
  whose: PersonDay,
) {
  require shares.uncovered.size == worked.size
  require every p, day in worked {
    shares.covered.sum(row => row.get(p) else 0) + shares.uncovered[p]
      == signed.sum(row => row.get(p) else 0) + day.overtime_minutes
  }

  claim shares.covered.sum(row => share_of(worked, row, whose))
      + share_of(worked, shares.uncovered, whose)
    == signed.sum(row => share_of(worked, row, whose)) + overtime_of(worked, whose)

  shares_by_column(shares.covered, worked, whose)
  shares_by_column(signed, worked, whose)
}

proof fn shares_by_column(places: matching.Places, worked: [Worked], whose: PersonDay) {
  claim places.sum(row => share_of(worked, row, whose)) == range_list(0, worked.size)
    .sum(p => share_at(worked, p, places.sum(row => row.get(p) else 0), whose))

  sum_by_rows_or_columns(
    places,
    range_list(0, worked.size),
    (row, p) => share_at(worked, p, row.get(p) else 0, whose),
    row => share_of(worked, row, whose),
    p => share_at(worked, p, places.sum(row => row.get(p) else 0), whose),
  )
}
