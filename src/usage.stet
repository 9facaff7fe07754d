// Matches overtime to the approvals for its department and date, and says how each was used.
import json { Json }
import sql { Row }
import time { Date }
import ./approvals { Approval }
import ./calendar
import ./matching { Consent, Overtime }
import ./values { Minutes }

// A current timesheet that has overtime.
pub data Worked is Row {
  employee: Text,
  department: Text,
  date: Date,
  overtime_minutes: Minutes,
  overtime_began_at: Moment,
}

// One person's minutes under one approval.
pub type Use {
  pub readonly employee: Text,
  pub readonly minutes: Minutes,
  pub readonly overtime_began_at: Moment,
  pub readonly consent_given_at: Moment,
  pub readonly is_late: Bool,
}
  // Consent that was given afterward is always shown as late, and no other is.
  claim @is_late == (@overtime_began_at < @consent_given_at)

pub Use is Json

pub data Outcome { approval: Approval, used_by: List<Use> }

// An approval that nobody used is late if it came after its date.
pub fn Outcome.is_late(self) -> Bool {
  if @used_by.is_empty() {
    return calendar.date_at(@approval.decided_at) > @approval.date
  }

  @used_by.any(use => use.is_late)
}

pub fn Outcome.used_minutes(self) -> Int { @used_by.sum(use => use.minutes) }

pub data WithoutConsent is Json { date: Date, department: Text, employee: Text, minutes: Minutes }

// Both lists are by date and then department, whatever order the rows came in.
pub data Usage { outcomes: List<Outcome> = [], without_consent: List<WithoutConsent> = [] }

data Group { approved: List<Approval> = [], worked: List<Worked> = [] }

pub fn match_up(take approved: List<Approval>, take worked: List<Worked>) -> Usage {
  var groups = Map<(Date, Text), Group>()
  for approval in take approved {
    groups.get_or_insert((approval.date, approval.department), Group {}).approved.push(approval)
  }

  for day in take worked {
    groups.get_or_insert((day.date, day.department), Group {}).worked.push(day)
  }

  var usage = Usage {}
  for key in groups.keys().sorted() {
    edit group = groups.get(key) else panic("that's one of its keys")
    group.approved.sort_by(approval => (approval.request_id, approval.line))
    group.worked.sort_by(day => day.employee[..])
    usage.add(group)
  }

  usage
}

fn Usage.add(edit self, group: Group) {
  consents = group.approved.map(approval => consent_of(approval))
  shares = matching.share_out(consents, group.worked.map(day => day.overtime()))
  for c, approval in group.approved {
    var taken = List<Use>()
    for p, minutes in shares.covered[c] {
      if minutes > 0 { taken.push(use_of(consents[c], group.worked[p], minutes)) }
    }

    @outcomes.push(Outcome { approval, used_by: taken })
  }

  for p, minutes in shares.uncovered {
    Worked { date, department, employee, .. } = group.worked[p]
    if minutes > 0 {
      @without_consent.push(WithoutConsent { date, department, employee, minutes })
    }
  }
}

fn use_of(consent: Consent, day: Worked, minutes: Minutes) -> Use {
  Use {
    employee: day.employee,
    minutes,
    overtime_began_at: day.overtime_began_at,
    consent_given_at: consent.given_at,
    is_late: consent.is_late_for(day.overtime()),
  }
}

fn consent_of(approval: Approval) -> Consent {
  Consent {
    head_count: approval.head_count,
    minutes_each: approval.minutes_each,
    given_at: approval.decided_at,
  }
}

fn Worked.overtime(self) -> Overtime {
  Overtime { minutes: @overtime_minutes, began_at: @overtime_began_at }
}
