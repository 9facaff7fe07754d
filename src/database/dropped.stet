// None of these rules holds any more. They're only kept because a step that has run has to stay as
// it is, so a new database adds each and later drops it. rules.stet has those that hold today.
import server/db_rules

// Dropped. See `rules.timesheets_share_no_time`.
pub const no_minute_on_two_timesheets = db_rules.on_insert(
  "no_minute_on_two_timesheets",
  "timesheet",
  """
    not exists (
      select 1 from timesheet other
      where other.employee = new.employee and other.is_current and other.date <> new.date
        and other.date between new.date - 3 and new.date + 3
        and other.started_at < new.ended_at and other.ended_at > new.started_at)
    """,
)

// Dropped. See `rules.timesheets_share_no_time`.
pub const timesheets_do_not_overlap = db_rules.on_insert(
  "timesheets_do_not_overlap",
  "timesheet",
  """
    not exists (
      select 1 from timesheet other
      where other.employee = new.employee and other.is_current and other.date <> new.date
        and other.date between new.date - 5 and new.date + 5
        and (
          other.started_at < new.ended_at and other.ended_at > new.started_at
          or new.time_off_minutes + other.time_off_minutes > 0
            and (new.time_off_minutes > 0 or new.started_at is not null)
            and (other.time_off_minutes > 0 or other.started_at is not null)
            and exists (
              select 1
              from jsonb_to_record(new.workday -> 'scheduled') as own (start timestamptz, minutes int),
                jsonb_to_record(other.workday -> 'scheduled') as theirs (start timestamptz, minutes int)
              where (own.start, own.minutes * interval '1 minute')
                  overlaps (theirs.start, theirs.minutes * interval '1 minute')
                or new.time_off_minutes > 0
                  and (own.start, own.minutes * interval '1 minute')
                    overlaps (other.started_at, other.ended_at)
                or other.time_off_minutes > 0
                  and (theirs.start, theirs.minutes * interval '1 minute')
                    overlaps (new.started_at, new.ended_at))))
    """,
)

// Dropped. See `rules.one_day_is_never_split`.
pub const one_day_stays_on_one_date = db_rules.on_insert(
  "one_day_stays_on_one_date",
  "timesheet",
  """
    not exists (
      select 1 from timesheet other
      where other.employee = new.employee and other.is_current and other.date <> new.date
        and other.date between new.date - 3 and new.date + 3
        and other.started_at <= new.ended_at + interval '60 minutes'
        and new.started_at <= other.ended_at + interval '60 minutes'
        and not exists (
          select 1
          from jsonb_to_record(
            case when new.date > other.date then new.workday else other.workday end -> 'scheduled'
          ) as shift (start timestamptz, minutes int)
          where (shift.start at time zone 'Europe/Berlin')::date = greatest(new.date, other.date)
            and greatest(new.started_at, other.started_at) >= shift.start
            and greatest(new.started_at, other.started_at)
              < shift.start + shift.minutes * interval '1 minute')
        and not exists (select 1 from closing where last_day >= least(new.date, other.date)))
    """,
)

// Dropped. See `rules.one_day_is_never_split`.
pub const one_day_always_stays_on_one_date = db_rules.on_insert(
  "one_day_always_stays_on_one_date",
  "timesheet",
  """
    not exists (
      select 1 from timesheet other
      where other.employee = new.employee and other.is_current and other.date <> new.date
        and other.date between new.date - 3 and new.date + 3
        and other.started_at <= new.ended_at + interval '60 minutes'
        and new.started_at <= other.ended_at + interval '60 minutes'
        and not exists (
          select 1
          from jsonb_to_record(
            case when new.date > other.date then new.workday else other.workday end -> 'scheduled'
          ) as shift (start timestamptz, minutes int)
          where (shift.start at time zone 'Europe/Berlin')::date = greatest(new.date, other.date)
            and greatest(new.started_at, other.started_at) >= shift.start
            and greatest(new.started_at, other.started_at)
              < shift.start + shift.minutes * interval '1 minute'))
    """,
)

// Dropped. See `rules.closed_date_gains_by_its_own_grace`.
pub const no_timesheet_in_closed_month = db_rules.on_insert(
  "no_timesheet_in_closed_month",
  "timesheet",
  "not exists (select 1 from closing where last_day >= new.date)",
)

// Dropped. See `rules.closed_date_gains_by_its_own_grace`.
pub const closed_date_takes_only_supplements = db_rules.on_insert(
  "closed_date_takes_only_supplements",
  "timesheet",
  """
    (new.booked_in is not null) = exists (select 1 from closing where last_day >= new.date)
      and (
        new.booked_in is null
        or new.booked_in = (select to_char(max(last_day) + 1, 'YYYY-MM') from closing)
          and coalesce(
            (
              select signed.overtime_minutes = new.signed_overtime_minutes
                and signed.time_off_minutes = new.signed_time_off_minutes
                and (signed.overtime_minutes = 0 or signed.department = new.department)
              from timesheet signed
              where signed.employee = new.employee and signed.date = new.date
                and signed.booked_in is distinct from new.booked_in
              order by signed.id desc limit 1
            ),
            new.signed_overtime_minutes + new.signed_time_off_minutes = 0))
    """,
)

// Dropped. See `rules.closed_date_gains_by_its_own_grace`.
pub const closed_date_only_gains_by_supplements = db_rules.on_insert(
  "closed_date_only_gains_by_supplements",
  "timesheet",
  """
    (new.booked_in is not null) = exists (select 1 from closing where last_day >= new.date)
      and (
        new.booked_in is null
        or new.booked_in = (select to_char(max(last_day) + 1, 'YYYY-MM') from closing)
          and coalesce(
            (
              select signed.time_off_minutes = new.signed_time_off_minutes
                and (new.signed_overtime_minutes = 0 or signed.department = new.department)
                and (
                  select bool_and(
                    case when sheet.is_new then new.signed_overtime_minutes <= counted.minutes
                      else new.signed_overtime_minutes
                        = greatest(signed.signed_overtime_minutes, counted.minutes) end)
                  from (
                    values
                      (true, new.workday, new.started_at, new.overtime_minutes,
                        (select grace.minutes from grace)),
                      (false, signed.workday, signed.started_at, signed.overtime_minutes, (
                        select closing.grace_minutes from closing
                        where closing.last_day
                          >= coalesce((signed.booked_in || '-01')::date, signed.date)
                        order by closing.last_day limit 1))
                  ) sheet (is_new, workday, started_at, clocked, grace),
                    jsonb_to_record(sheet.workday -> 'scheduled') as shift (start timestamptz),
                    lateral (
                      select sheet.clocked - coalesce(sum(floor(
                        extract(epoch from least(early."end", shift.start) - early.start) / 60)), 0)
                      from jsonb_to_recordset(sheet.workday -> 'worked')
                        as early (start timestamptz, "end" timestamptz)
                      where early.start < shift.start
                        and sheet.started_at >= shift.start - sheet.grace * interval '1 minute'
                    ) rest (minutes),
                    lateral (
                      select case when shift.start is null or rest.minutes > sheet.grace
                        then rest.minutes else 0 end
                    ) counted (minutes))
              from timesheet signed
              where signed.employee = new.employee and signed.date = new.date
                and signed.booked_in is distinct from new.booked_in
              order by signed.id desc limit 1
            ),
            new.signed_overtime_minutes + new.signed_time_off_minutes = 0))
    """,
)

// Dropped. See `rules.replaced_timesheet_has_a_successor`.
pub const closed_month_keeps_its_timesheets = db_rules.on_update(
  "closed_month_keeps_its_timesheets",
  "timesheet",
  "not exists (select 1 from closing where last_day >= old.date)",
)

// Dropped. See `rules.closing_carries_its_total`.
pub const closing_carries_what_is_owed = db_rules.on_insert(
  "closing_carries_what_is_owed",
  "closing",
  """
    (new.report -> 'total_minutes' ->> 'time_off_owed')::bigint = (
      select coalesce(sum(minutes), 0) from carried_time_off carried
      where carried.last_day = new.last_day)
    """,
)

// Dropped. See `rules.closing_counts_supplements_by_date`.
pub const closing_lists_each_supplement = db_rules.on_insert(
  "closing_lists_each_supplement",
  "closing",
  """
    not exists (
      select 1 from timesheet
      where booked_in = (
        select to_char(max(last_day) + 1, 'YYYY-MM') from closing where last_day < new.last_day))
      or not exists (
        select booked_in, employee, date, overtime_minutes - signed_overtime_minutes,
          time_off_minutes - signed_time_off_minutes
        from timesheet
        where is_current and booked_in = (
          select to_char(max(last_day) + 1, 'YYYY-MM') from closing where last_day < new.last_day)
        except
        select to_char(kept.last_day, 'YYYY-MM'), listed.employee, listed.date,
          listed.added_overtime_minutes, listed.added_time_off_minutes
        from closing kept, json_to_recordset(kept.report -> 'supplements') as listed (
          employee text, date date, added_overtime_minutes bigint, added_time_off_minutes bigint)
        where kept.last_day = new.last_day)
    """,
)

// Dropped. See `rules.closing_counts_supplements_by_date`.
pub const closing_counts_each_supplement = db_rules.on_insert(
  "closing_counts_each_supplement",
  "closing",
  """
    not exists (
      select 1 from timesheet
      where booked_in = (
        select to_char(max(last_day) + 1, 'YYYY-MM') from closing where last_day < new.last_day))
      or not exists (
        select sheet.booked_in, sheet.employee, sheet.date,
          case when shift.start is null or rest.minutes > new.grace_minutes
            then greatest(rest.minutes - sheet.signed_overtime_minutes, 0) else 0 end,
          sheet.time_off_minutes - sheet.signed_time_off_minutes
        from timesheet sheet,
          jsonb_to_record(sheet.workday -> 'scheduled') as shift (start timestamptz),
          lateral (
            select sheet.overtime_minutes - coalesce(sum(floor(
              extract(epoch from least(early."end", shift.start) - early.start) / 60)), 0)
            from jsonb_to_recordset(sheet.workday -> 'worked')
              as early (start timestamptz, "end" timestamptz)
            where early.start < shift.start
              and sheet.started_at >= shift.start - new.grace_minutes * interval '1 minute'
          ) rest (minutes)
        where sheet.is_current and sheet.booked_in = (
          select to_char(max(last_day) + 1, 'YYYY-MM') from closing where last_day < new.last_day)
        except
        select to_char(kept.last_day, 'YYYY-MM'), listed.employee, listed.date,
          listed.added_overtime_minutes, listed.added_time_off_minutes
        from closing kept, json_to_recordset(kept.report -> 'supplements') as listed (
          employee text, date date, added_overtime_minutes bigint, added_time_off_minutes bigint)
        where kept.last_day = new.last_day)
    """,
)
