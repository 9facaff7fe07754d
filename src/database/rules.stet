// The rules that the database keeps today, whichever route or program writes to it. Each is a step
// in database.stet, whose tables have their own keys and checks too. None can be edited once it has
// run. To change one, move it to dropped.stet, and add steps for its successor and for the drop.
//
// A rule's subqueries see the tables as they are at the commit, and `now()` is when the transaction
// began. The last two rules repeat the grace's arithmetic.
import server/db
import server/db_rules

// ## Requests

// A request is added as pending, and can't be backdated.
pub const request_begins_pending = db_rules.on_insert(
  "request_begins_pending",
  "request",
  "new.status = 'pending' and new.asked_at = now()",
)

// A line is only added in the same transaction as its request.
pub const line_comes_with_its_request = db_rules.on_insert(
  "line_comes_with_its_request",
  "request_line",
  "exists (select 1 from request where request.id = new.request_id and asked_at = now())",
)

// No line asks for a closed date.
pub const no_request_in_closed_month = db_rules.on_insert(
  "no_request_in_closed_month",
  "request_line",
  "not exists (select 1 from closing where last_day >= new.date)",
)

pub const line_is_never_edited = db_rules.on_update("line_is_never_edited", "request_line", "false")

pub const line_is_never_removed =
  db_rules.on_delete("line_is_never_removed", "request_line", "false")

// A request can only change while it's pending.
pub const request_ends_once =
  db_rules.on_update("request_ends_once", "request", "old.status = 'pending'")

// That change withdraws or decides it, isn't backdated, and leaves what was asked as it was.
pub const request_is_only_ended_now = db_rules.on_update(
  "request_is_only_ended_now",
  "request",
  """
    new.ended_at = now()
      and (new.id, new.reason, new.asked_by, new.asked_at)
        = (old.id, old.reason, old.asked_by, old.asked_at)
    """,
)

// ## Decisions

// A decision is a council account's.
pub const only_the_council_decides = db_rules.on_update(
  "only_the_council_decides",
  "request",
  """
    new.status <> 'decided'
      or exists (select 1 from account where account.id = new.ended_by and role = 'council')
    """,
)

// An approval is only added in the same transaction as its decision.
pub const approval_comes_with_its_decision = db_rules.on_insert(
  "approval_comes_with_its_decision",
  "approval",
  """
    exists (
      select 1 from request
      where request.id = new.request_id and status = 'decided' and ended_at = now())
    """,
)

// It has no more heads, and no more minutes for each, than its line asked for.
pub const approval_is_within_request = db_rules.on_insert(
  "approval_is_within_request",
  "approval",
  """
    exists (
      select 1 from request_line asked
      where asked.request_id = new.request_id and asked.line = new.line
        and asked.head_count >= new.head_count and asked.minutes_each >= new.minutes_each)
    """,
)

pub const approval_is_never_edited =
  db_rules.on_update("approval_is_never_edited", "approval", "false")

pub const approval_is_never_removed =
  db_rules.on_delete("approval_is_never_removed", "approval", "false")

// ## Timesheets

// No minute is worked on two of a person's timesheets or scheduled on two, and none is worked in a
// shift with time off on another. A void timesheet holds no shift. As separate rules, these would
// make each write slower.
pub const timesheets_share_no_time = db_rules.on_insert(
  "timesheets_share_no_time",
  "timesheet",
  """
    new.started_at is null and new.time_off_minutes = 0
      or not exists (
        select 1
        from timesheet other,
          jsonb_to_record(new.workday -> 'scheduled') as own (start timestamptz, minutes int),
          jsonb_to_record(other.workday -> 'scheduled') as theirs (start timestamptz, minutes int)
        where other.employee = new.employee and other.is_current and other.date <> new.date
          and other.date between new.date - 5 and new.date + 5
          and (other.started_at is not null or other.time_off_minutes > 0)
          and (
            other.started_at < new.ended_at and other.ended_at > new.started_at
            or (own.start, own.minutes * interval '1 minute')
              overlaps (theirs.start, theirs.minutes * interval '1 minute')
            or new.time_off_minutes > 0
              and (own.start, own.minutes * interval '1 minute')
                overlaps (other.started_at, other.ended_at)
            or other.time_off_minutes > 0
              and (theirs.start, theirs.minutes * interval '1 minute')
                overlaps (new.started_at, new.ended_at)))
    """,
)

// A person's work on two dates is more than 60 minutes apart, unless the later begins in a shift of
// its own date. Only a new timesheet is checked, since an earlier build's may break this.
pub const one_day_is_never_split = db_rules.on_insert(
  "one_day_is_never_split",
  "timesheet",
  """
    not exists (
      select 1 from timesheet other
      where other.employee = new.employee and other.is_current and other.date <> new.date
        and other.date between new.date - 5 and new.date + 5
        and other.started_at <= new.ended_at + interval '60 minutes'
        and new.started_at <= other.ended_at + interval '60 minutes'
        and not exists (
          select 1
          from jsonb_to_record(
            case when new.date > other.date then new.workday else other.workday end -> 'scheduled'
          ) as shift (start timestamptz, minutes int)
          where (shift.start at time zone 'Europe/Berlin')::date = greatest(new.date, other.date)
            and greatest(new.started_at, other.started_at) >= shift.start
            and greatest(new.started_at, other.started_at)
              < shift.start + shift.minutes * interval '1 minute'))
    """,
)

pub const timesheet_is_never_removed =
  db_rules.on_delete("timesheet_is_never_removed", "timesheet", "false")

// The only update of a timesheet is that it stops being current.
pub const timesheet_is_only_replaced = db_rules.on_update(
  "timesheet_is_only_replaced",
  "timesheet",
  "old.is_current and not new.is_current",
)

// Another version is then current for its day. On a closed date, that can only be a supplement.
pub const replaced_timesheet_has_a_successor = db_rules.on_update(
  "replaced_timesheet_has_a_successor",
  "timesheet",
  """
    exists (
      select 1 from timesheet successor
      where successor.employee = old.employee and successor.date = old.date
        and successor.is_current)
    """,
)

// That update changes no other column. These three rules each cover some of them.
pub const replaced_timesheet_is_kept_as_it_was = db_rules.on_update(
  "replaced_timesheet_is_kept_as_it_was",
  "timesheet",
  """
    (new.id, new.employee, new.date, new.department, new.workday, new.started_at, new.ended_at,
      new.overtime_minutes, new.overtime_began_at, new.time_off_minutes, new.submitted_by,
      new.submitted_at)
    is not distinct from
    (old.id, old.employee, old.date, old.department, old.workday, old.started_at, old.ended_at,
      old.overtime_minutes, old.overtime_began_at, old.time_off_minutes, old.submitted_by,
      old.submitted_at)
    """,
)

pub const replaced_supplement_is_kept_as_it_was = db_rules.on_update(
  "replaced_supplement_is_kept_as_it_was",
  "timesheet",
  """
    (new.reason, new.booked_in, new.signed_overtime_minutes, new.signed_time_off_minutes)
    is not distinct from
    (old.reason, old.booked_in, old.signed_overtime_minutes, old.signed_time_off_minutes)
    """,
)

pub const replaced_timesheet_keeps_its_start = db_rules.on_update(
  "replaced_timesheet_keeps_its_start",
  "timesheet",
  "new.counts_as_one_shift = old.counts_as_one_shift",
)

// ## Signatures and closings

// A side's signature is from one of its own accounts.
pub const each_side_signs_for_itself = db_rules.on_insert(
  "each_side_signs_for_itself",
  "signature",
  "exists (select 1 from account where account.id = new.signed_by and role = new.side)",
)

// A closed month takes no signature but the last one, which is committed together with its closing.
pub const no_signature_in_closed_month = db_rules.on_insert(
  "no_signature_in_closed_month",
  "signature",
  """
    not exists (
      select 1 from closing
      where closing.last_day >= new.last_day
        and (closing.last_day, closing.fingerprint) <> (new.last_day, new.fingerprint))
    """,
)

pub const signature_is_never_edited =
  db_rules.on_update("signature_is_never_edited", "signature", "false")

pub const signature_is_never_removed =
  db_rules.on_delete("signature_is_never_removed", "signature", "false")

// Both sides have signed a closing's fingerprint.
pub const both_sides_close = db_rules.on_insert(
  "both_sides_close",
  "closing",
  """
    2 = (
      select count(*) from signature
      where signature.last_day = new.last_day and signature.fingerprint = new.fingerprint)
    """,
)

// That's the fingerprint of the report that it keeps.
pub const closing_keeps_the_signed_report = db.step(
  "closing_keeps_the_signed_report",
  """
    alter table closing add constraint closing_keeps_the_signed_report
      check (fingerprint = encode(sha256(convert_to(report::text, 'UTF8')), 'hex'))
    """,
)

// No request for a date that it closes is pending, since its decision would add consent to a closed
// month.
pub const closing_leaves_no_request_pending = db_rules.on_insert(
  "closing_leaves_no_request_pending",
  "closing",
  """
    not exists (
      select 1 from request join request_line on request_line.request_id = request.id
      where request.status = 'pending' and request_line.date <= new.last_day)
    """,
)

// The time off that a closing carries over adds up to its report's total, so no row can be added
// later either. A rule copies the columns that it reads of its own row, which takes seconds for a
// large report. So each rule that reads one looks the row up again, as `kept`.
pub const closing_carries_its_total = db_rules.always(
  "closing_carries_its_total",
  "closing",
  """
    exists (
      select 1 from closing kept
      where kept.last_day = closing.last_day
        and (kept.report -> 'total_minutes' ->> 'time_off_owed')::bigint = (
          select coalesce(sum(carried.minutes), 0) from carried_time_off carried
          where carried.last_day = closing.last_day))
    """,
)

// It carries over exactly the promises that its report shows as owed.
pub const closing_carries_each_promise = db_rules.on_insert(
  "closing_carries_each_promise",
  "closing",
  """
    not exists (
      select 1
      from (
        select owed.employee, owed.request_id, owed.line, owed.worked_on, owed.due_on,
          owed.minutes
        from closing kept, json_to_recordset(kept.report -> 'time_off_owed') as owed (
          employee text, request_id bigint, line bigint, worked_on date, due_on date,
          minutes bigint)
        where kept.last_day = new.last_day
        union all
        select carried.employee, carried.request_id, carried.line, carried.worked_on,
          carried.due_on, -carried.minutes
        from carried_time_off carried where carried.last_day = new.last_day
      ) promise
      group by promise.employee, promise.request_id, promise.line, promise.worked_on,
        promise.due_on
      having sum(promise.minutes) <> 0)
    """,
)

pub const closing_is_never_edited =
  db_rules.on_update("closing_is_never_edited", "closing", "false")

pub const closing_is_never_removed =
  db_rules.on_delete("closing_is_never_removed", "closing", "false")

pub const carried_is_never_edited =
  db_rules.on_update("carried_is_never_edited", "carried_time_off", "false")

pub const carried_is_never_removed =
  db_rules.on_delete("carried_is_never_removed", "carried_time_off", "false")

// ## Grace

// A change of the grace is a council account's.
pub const only_the_council_sets_the_grace = db_rules.on_update(
  "only_the_council_sets_the_grace",
  "grace",
  "exists (select 1 from account where account.id = new.set_by and role = 'council')",
)

pub const grace_is_never_removed = db_rules.on_delete("grace_is_never_removed", "grace", "false")

// A closing and its report both give the grace that's set at that moment.
pub const closing_keeps_the_current_grace = db_rules.on_insert(
  "closing_keeps_the_current_grace",
  "closing",
  """
    exists (
      select 1 from closing kept, grace
      where kept.last_day = new.last_day and kept.grace_minutes = grace.minutes
        and coalesce((kept.report ->> 'grace_minutes')::bigint, 0) = grace.minutes)
    """,
)

// ## Supplements, whose two rules repeat the grace's arithmetic

// A rule can't use a function or a view, so each of these works out the overtime that counts, as
// `Workday.counted_overtime` does. If that changes, both have to be replaced.

// A closed date takes only supplements, and an open one takes none. A supplement is booked in the
// month after the last closed one. It says truly how much overtime and time off its day had as last
// signed, counts at least that much overtime by the grace of its date, and keeps that overtime in
// its department. What an earlier build signed under the booking month's grace stands. As separate
// rules, these would make each write slower.
pub const closed_date_gains_by_its_own_grace = db_rules.on_insert(
  "closed_date_gains_by_its_own_grace",
  "timesheet",
  """
    (new.booked_in is not null) = exists (select 1 from closing where last_day >= new.date)
      and (
        new.booked_in is null
        or new.booked_in = (select to_char(max(last_day) + 1, 'YYYY-MM') from closing)
          and coalesce(
            (
              select signed.time_off_minutes = new.signed_time_off_minutes
                and (new.signed_overtime_minutes = 0 or signed.department = new.department)
                and (
                  select bool_and(
                    case when sheet.is_new then new.signed_overtime_minutes <= counted.minutes
                      else new.signed_overtime_minutes
                        = greatest(signed.signed_overtime_minutes, counted.minutes) end)
                  from (
                    select closing.grace_minutes from closing where closing.last_day >= new.date
                    order by closing.last_day limit 1
                  ) own (grace),
                    lateral (
                      values
                        (true, new.workday, new.started_at, new.overtime_minutes, own.grace),
                        (false, signed.workday, signed.started_at, signed.overtime_minutes, coalesce(
                          (
                            select closing.grace_minutes from closing
                            where closing.supplements_took_its_grace
                              and to_char(closing.last_day, 'YYYY-MM') = signed.booked_in
                          ),
                          own.grace))
                    ) sheet (is_new, workday, started_at, clocked, grace),
                    jsonb_to_record(sheet.workday -> 'scheduled') as shift (start timestamptz),
                    lateral (
                      select sheet.clocked - coalesce(sum(floor(
                        extract(epoch from least(early."end", shift.start) - early.start) / 60)), 0)
                      from jsonb_to_recordset(sheet.workday -> 'worked')
                        as early (start timestamptz, "end" timestamptz)
                      where early.start < shift.start
                        and sheet.started_at >= shift.start - sheet.grace * interval '1 minute'
                    ) rest (minutes),
                    lateral (
                      select case when shift.start is null or rest.minutes > sheet.grace
                        then rest.minutes else 0 end
                    ) counted (minutes))
              from timesheet signed
              where signed.employee = new.employee and signed.date = new.date
                and signed.booked_in is distinct from new.booked_in
              order by signed.id desc limit 1
            ),
            new.signed_overtime_minutes + new.signed_time_off_minutes = 0))
    """,
)

// If the month after the previous closing has supplements, it can't be skipped. Its report lists
// each with the minutes that it adds, by the grace of its date. The first test saves reading a
// large report.
pub const closing_counts_supplements_by_date = db_rules.on_insert(
  "closing_counts_supplements_by_date",
  "closing",
  """
    not exists (
      select 1 from timesheet
      where booked_in = (
        select to_char(max(last_day) + 1, 'YYYY-MM') from closing where last_day < new.last_day))
      or not new.supplements_took_its_grace and not exists (
        select sheet.booked_in, sheet.employee, sheet.date,
          case when shift.start is null or rest.minutes > own.grace
            then greatest(rest.minutes - sheet.signed_overtime_minutes, 0) else 0 end,
          sheet.time_off_minutes - sheet.signed_time_off_minutes
        from timesheet sheet,
          lateral (
            select closing.grace_minutes from closing where closing.last_day >= sheet.date
            order by closing.last_day limit 1
          ) own (grace),
          jsonb_to_record(sheet.workday -> 'scheduled') as shift (start timestamptz),
          lateral (
            select sheet.overtime_minutes - coalesce(sum(floor(
              extract(epoch from least(early."end", shift.start) - early.start) / 60)), 0)
            from jsonb_to_recordset(sheet.workday -> 'worked')
              as early (start timestamptz, "end" timestamptz)
            where early.start < shift.start
              and sheet.started_at >= shift.start - own.grace * interval '1 minute'
          ) rest (minutes)
        where sheet.is_current and sheet.booked_in = (
          select to_char(max(last_day) + 1, 'YYYY-MM') from closing where last_day < new.last_day)
        except
        select to_char(kept.last_day, 'YYYY-MM'), listed.employee, listed.date,
          listed.added_overtime_minutes, listed.added_time_off_minutes
        from closing kept, json_to_recordset(kept.report -> 'supplements') as listed (
          employee text, date date, added_overtime_minutes bigint, added_time_off_minutes bigint)
        where kept.last_day = new.last_day)
    """,
)
