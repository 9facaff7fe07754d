// The tables. `stet test` checks every statement in the program against them.
import server/db
import server/db_rules
import server/idempotency_sql

pub type Migrations {}

// At startup the server runs any of these that it hasn't run before. To change a table, add a step
// at the end, and never edit one that has run. For a rule that spans rows, such as a total, add a
// step from server/db_rules (`stet doc SQL-RULES.checked`).
pub Migrations is db.Schema {
  steps = [
    // Another app has another id, so neither starts on the other's database. Only change it if you
    // copy this project to begin a new app.
    db.app_id("cb22b46679cb3a54"),
    idempotency_sql.create_table,
    db.step(
      "create_account",
      """
        create table account (
          id bigserial primary key,
          name text not null,
          role text not null check (role in ('manager', 'council', 'admin')),
          token_hash bytea unique);
        insert into account (name, role) values ('admin', 'admin')
        """,
    ),
    db.step(
      "create_department",
      "create table department (code text primary key, name text not null)",
    ),
    db.step(
      "create_employee",
      "create table employee (number text primary key, name text not null)",
    ),
    db.step(
      "create_request",
      """
        create table request (
          id bigserial primary key,
          reason text not null,
          status text not null default 'pending' check (status in ('pending', 'withdrawn', 'decided')),
          asked_by bigint not null references account,
          asked_at timestamptz not null default now(),
          ended_by bigint references account,
          ended_at timestamptz,
          check (num_nulls(ended_by, ended_at) = case when status = 'pending' then 2 else 0 end));
        create index request_by_status on request (status, id);
        create table request_line (
          request_id bigint not null references request,
          line bigint not null,
          department text not null references department,
          date date not null,
          head_count bigint not null check (head_count > 0),
          minutes_each bigint not null check (minutes_each > 0),
          primary key (request_id, line));
        create index request_line_by_date on request_line (date, department)
        """,
    ),
    db_rules.on_update("request_ends_once", "request", "old.status = 'pending'"),
    db_rules.on_update("line_is_never_edited", "request_line", "false"),
    db.step(
      "create_approval",
      """
        alter table request add column note text;
        create table approval (
          request_id bigint not null,
          line bigint not null,
          head_count bigint not null check (head_count > 0),
          minutes_each bigint not null check (minutes_each > 0),
          time_off_percent bigint check (time_off_percent > 0),
          time_off_due_on date,
          check ((time_off_percent is null) = (time_off_due_on is null)),
          primary key (request_id, line),
          foreign key (request_id, line) references request_line)
        """,
    ),
    db_rules.on_insert(
      "approval_is_within_request",
      "approval",
      """
        exists (
          select 1 from request_line asked
          where asked.request_id = new.request_id and asked.line = new.line
            and asked.head_count >= new.head_count and asked.minutes_each >= new.minutes_each)
        """,
    ),
    db_rules.on_update(
      "only_the_council_decides",
      "request",
      """
        new.status <> 'decided'
          or exists (select 1 from account where account.id = new.ended_by and role = 'council')
        """,
    ),
    db_rules.on_update("approval_is_never_edited", "approval", "false"),
    db_rules.on_delete("approval_is_never_removed", "approval", "false"),
    db.step(
      "create_timesheet",
      """
        create table timesheet (
          id bigserial primary key,
          employee text not null references employee,
          date date not null,
          department text not null references department,
          workday jsonb not null,
          started_at timestamptz,
          ended_at timestamptz,
          overtime_minutes bigint not null check (overtime_minutes >= 0),
          overtime_began_at timestamptz,
          time_off_minutes bigint not null check (time_off_minutes >= 0),
          submitted_by bigint not null references account,
          submitted_at timestamptz not null default now(),
          is_current boolean not null default true,
          check ((overtime_minutes = 0) = (overtime_began_at is null)),
          check (overtime_minutes = 0 or time_off_minutes = 0));
        create unique index one_timesheet_a_day on timesheet (employee, date) where is_current;
        create index timesheet_by_employee on timesheet (employee, date, id);
        create index timesheet_by_date on timesheet (date, id)
        """,
    ),
    db_rules.on_insert(
      "no_minute_on_two_timesheets",
      "timesheet",
      """
        not exists (
          select 1 from timesheet other
          where other.employee = new.employee and other.is_current and other.date <> new.date
            and other.date between new.date - 3 and new.date + 3
            and other.started_at < new.ended_at and other.ended_at > new.started_at)
        """,
    ),
    db_rules.on_update(
      "timesheet_is_only_replaced",
      "timesheet",
      "old.is_current and not new.is_current",
    ),
    db_rules.on_delete("timesheet_is_never_removed", "timesheet", "false"),
    // A month goes by its last day. Closing one closes every date up to then.
    db.step(
      "create_closing",
      """
        create table signature (
          last_day date not null,
          fingerprint text not null,
          side text not null check (side in ('manager', 'council')),
          signed_by bigint not null references account,
          signed_at timestamptz not null default now(),
          primary key (last_day, fingerprint, side));
        create table closing (
          last_day date primary key,
          fingerprint text not null,
          report json not null);
        create table carried_time_off (
          last_day date not null references closing,
          employee text not null references employee,
          request_id bigint not null,
          line bigint not null,
          worked_on date not null,
          due_on date not null,
          minutes bigint not null check (minutes > 0),
          primary key (last_day, employee, request_id, line),
          foreign key (request_id, line) references approval)
        """,
    ),
    db_rules.on_insert(
      "both_sides_close",
      "closing",
      """
        2 = (
          select count(*) from signature
          where signature.last_day = new.last_day and signature.fingerprint = new.fingerprint)
        """,
    ),
    db_rules.on_insert(
      "closing_carries_what_is_owed",
      "closing",
      """
        (new.report -> 'total_minutes' ->> 'time_off_owed')::bigint = (
          select coalesce(sum(minutes), 0) from carried_time_off carried
          where carried.last_day = new.last_day)
        """,
    ),
    db_rules.on_insert(
      "no_timesheet_in_closed_month",
      "timesheet",
      "not exists (select 1 from closing where last_day >= new.date)",
    ),
    db_rules.on_insert(
      "no_request_in_closed_month",
      "request_line",
      "not exists (select 1 from closing where last_day >= new.date)",
    ),
    db_rules.on_update("closing_is_never_edited", "closing", "false"),
    db_rules.on_delete("closing_is_never_removed", "closing", "false"),
    db_rules.on_update("carried_is_never_edited", "carried_time_off", "false"),
    db_rules.on_delete("carried_is_never_removed", "carried_time_off", "false"),
    // No minute is worked on two timesheets, and a shift with time off is on no other. A timesheet
    // with neither work nor time off is void, and holds no shift. As two rules, these would make
    // each write slower.
    db_rules.on_insert(
      "timesheets_do_not_overlap",
      "timesheet",
      """
        not exists (
          select 1 from timesheet other
          where other.employee = new.employee and other.is_current and other.date <> new.date
            and other.date between new.date - 5 and new.date + 5
            and (
              other.started_at < new.ended_at and other.ended_at > new.started_at
              or new.time_off_minutes + other.time_off_minutes > 0
                and (new.time_off_minutes > 0 or new.started_at is not null)
                and (other.time_off_minutes > 0 or other.started_at is not null)
                and exists (
                  select 1
                  from jsonb_to_record(new.workday -> 'scheduled') as own (start timestamptz, minutes int),
                    jsonb_to_record(other.workday -> 'scheduled') as theirs (start timestamptz, minutes int)
                  where (own.start, own.minutes * interval '1 minute')
                      overlaps (theirs.start, theirs.minutes * interval '1 minute')
                    or new.time_off_minutes > 0
                      and (own.start, own.minutes * interval '1 minute')
                        overlaps (other.started_at, other.ended_at)
                    or other.time_off_minutes > 0
                      and (theirs.start, theirs.minutes * interval '1 minute')
                        overlaps (new.started_at, new.ended_at))))
        """,
    ),
    db_rules.drop("no_minute_on_two_timesheets"),
    // `now()` is when the transaction began. So these say that a request comes whole, that an
    // answer does too, and that neither can be backdated.
    db_rules.on_insert(
      "request_begins_pending",
      "request",
      "new.status = 'pending' and new.asked_at = now()",
    ),
    db_rules.on_insert(
      "line_comes_with_its_request",
      "request_line",
      "exists (select 1 from request where request.id = new.request_id and asked_at = now())",
    ),
    db_rules.on_delete("line_is_never_removed", "request_line", "false"),
    db_rules.on_update(
      "request_is_only_ended_now",
      "request",
      """
        new.ended_at = now()
          and (new.id, new.reason, new.asked_by, new.asked_at)
            = (old.id, old.reason, old.asked_by, old.asked_at)
        """,
    ),
    db_rules.on_insert(
      "approval_comes_with_its_decision",
      "approval",
      """
        exists (
          select 1 from request
          where request.id = new.request_id and status = 'decided' and ended_at = now())
        """,
    ),
    db_rules.on_update(
      "closed_month_keeps_its_timesheets",
      "timesheet",
      "not exists (select 1 from closing where last_day >= old.date)",
    ),
    db_rules.on_update(
      "replaced_timesheet_is_kept_as_it_was",
      "timesheet",
      """
        (new.id, new.employee, new.date, new.department, new.workday, new.started_at, new.ended_at,
          new.overtime_minutes, new.overtime_began_at, new.time_off_minutes, new.submitted_by,
          new.submitted_at)
        is not distinct from
        (old.id, old.employee, old.date, old.department, old.workday, old.started_at, old.ended_at,
          old.overtime_minutes, old.overtime_began_at, old.time_off_minutes, old.submitted_by,
          old.submitted_at)
        """,
    ),
    db_rules.on_update(
      "replaced_timesheet_has_a_successor",
      "timesheet",
      """
        exists (
          select 1 from timesheet successor
          where successor.employee = old.employee and successor.date = old.date
            and successor.is_current)
        """,
    ),
    db_rules.on_update("signature_is_never_edited", "signature", "false"),
    db_rules.on_delete("signature_is_never_removed", "signature", "false"),
    db_rules.on_insert(
      "each_side_signs_for_itself",
      "signature",
      "exists (select 1 from account where account.id = new.signed_by and role = new.side)",
    ),
    // The last signature is committed together with its closing.
    db_rules.on_insert(
      "no_signature_in_closed_month",
      "signature",
      """
        not exists (
          select 1 from closing
          where closing.last_day >= new.last_day
            and (closing.last_day, closing.fingerprint) <> (new.last_day, new.fingerprint))
        """,
    ),
    // Otherwise its decision would add consent to a closed month.
    db_rules.on_insert(
      "closing_leaves_no_request_pending",
      "closing",
      """
        not exists (
          select 1 from request join request_line on request_line.request_id = request.id
          where request.status = 'pending' and request_line.date <= new.last_day)
        """,
    ),
    db.step(
      "closing_keeps_the_signed_report",
      """
        alter table closing add constraint closing_keeps_the_signed_report
          check (fingerprint = encode(sha256(convert_to(report::text, 'UTF8')), 'hex'))
        """,
    ),
    // A rule copies the columns that it reads of its own row, which takes seconds for a large
    // report. So these two look the row up again. This one also refuses a row that's carried later.
    db_rules.always(
      "closing_carries_its_total",
      "closing",
      """
        exists (
          select 1 from closing kept
          where kept.last_day = closing.last_day
            and (kept.report -> 'total_minutes' ->> 'time_off_owed')::bigint = (
              select coalesce(sum(carried.minutes), 0) from carried_time_off carried
              where carried.last_day = closing.last_day))
        """,
    ),
    db_rules.drop("closing_carries_what_is_owed"),
    db_rules.on_insert(
      "closing_carries_each_promise",
      "closing",
      """
        not exists (
          select 1
          from (
            select owed.employee, owed.request_id, owed.line, owed.worked_on, owed.due_on,
              owed.minutes
            from closing kept, json_to_recordset(kept.report -> 'time_off_owed') as owed (
              employee text, request_id bigint, line bigint, worked_on date, due_on date,
              minutes bigint)
            where kept.last_day = new.last_day
            union all
            select carried.employee, carried.request_id, carried.line, carried.worked_on,
              carried.due_on, -carried.minutes
            from carried_time_off carried where carried.last_day = new.last_day
          ) promise
          group by promise.employee, promise.request_id, promise.line, promise.worked_on,
            promise.due_on
          having sum(promise.minutes) <> 0)
        """,
    ),
    // No minute is worked on two timesheets or scheduled on two, and none is worked in a shift with
    // time off on another. A void timesheet holds no shift.
    db_rules.on_insert(
      "timesheets_share_no_time",
      "timesheet",
      """
        new.started_at is null and new.time_off_minutes = 0
          or not exists (
            select 1
            from timesheet other,
              jsonb_to_record(new.workday -> 'scheduled') as own (start timestamptz, minutes int),
              jsonb_to_record(other.workday -> 'scheduled') as theirs (start timestamptz, minutes int)
            where other.employee = new.employee and other.is_current and other.date <> new.date
              and other.date between new.date - 5 and new.date + 5
              and (other.started_at is not null or other.time_off_minutes > 0)
              and (
                other.started_at < new.ended_at and other.ended_at > new.started_at
                or (own.start, own.minutes * interval '1 minute')
                  overlaps (theirs.start, theirs.minutes * interval '1 minute')
                or new.time_off_minutes > 0
                  and (own.start, own.minutes * interval '1 minute')
                    overlaps (other.started_at, other.ended_at)
                or other.time_off_minutes > 0
                  and (theirs.start, theirs.minutes * interval '1 minute')
                    overlaps (new.started_at, new.ended_at)))
        """,
    ),
    db_rules.drop("timesheets_do_not_overlap"),
    // Work on two dates is more than 60 minutes apart, unless the later begins in a shift of its
    // own date, or the earlier's month is closed. Timesheets from before this rule may break it.
    db_rules.on_insert(
      "one_day_stays_on_one_date",
      "timesheet",
      """
        not exists (
          select 1 from timesheet other
          where other.employee = new.employee and other.is_current and other.date <> new.date
            and other.date between new.date - 3 and new.date + 3
            and other.started_at <= new.ended_at + interval '60 minutes'
            and new.started_at <= other.ended_at + interval '60 minutes'
            and not exists (
              select 1
              from jsonb_to_record(
                case when new.date > other.date then new.workday else other.workday end -> 'scheduled'
              ) as shift (start timestamptz, minutes int)
              where (shift.start at time zone 'Europe/Berlin')::date = greatest(new.date, other.date)
                and greatest(new.started_at, other.started_at) >= shift.start
                and greatest(new.started_at, other.started_at)
                  < shift.start + shift.minutes * interval '1 minute')
            and not exists (select 1 from closing where last_day >= least(new.date, other.date)))
        """,
    ),
    // A supplement is a timesheet that counts in a later month, `booked_in`, such as 2026-11. What
    // counts there is what it has beyond the minutes that were already signed for its day.
    db.step(
      "add_supplements",
      """
        alter table timesheet
          add column reason text,
          add column booked_in text,
          add column signed_overtime_minutes bigint not null default 0,
          add column signed_time_off_minutes bigint not null default 0,
          add constraint supplement_has_a_reason check ((reason is null) = (booked_in is null)),
          add constraint only_a_supplement_is_partly_signed
            check (booked_in is not null or signed_overtime_minutes + signed_time_off_minutes = 0),
          add constraint supplement_only_adds check (
            signed_overtime_minutes between 0 and overtime_minutes
              and signed_time_off_minutes between 0 and time_off_minutes);
        create index supplement_by_month on timesheet (booked_in) where booked_in is not null
        """,
    ),
    // A closed date takes only a supplement, for the next month to be closed, which begins from
    // that day as it was last signed. As two rules, these would make each write slower.
    db_rules.on_insert(
      "closed_date_takes_only_supplements",
      "timesheet",
      """
        (new.booked_in is not null) = exists (select 1 from closing where last_day >= new.date)
          and (
            new.booked_in is null
            or new.booked_in = (select to_char(max(last_day) + 1, 'YYYY-MM') from closing)
              and coalesce(
                (
                  select signed.overtime_minutes = new.signed_overtime_minutes
                    and signed.time_off_minutes = new.signed_time_off_minutes
                    and (signed.overtime_minutes = 0 or signed.department = new.department)
                  from timesheet signed
                  where signed.employee = new.employee and signed.date = new.date
                    and signed.booked_in is distinct from new.booked_in
                  order by signed.id desc limit 1
                ),
                new.signed_overtime_minutes + new.signed_time_off_minutes = 0))
        """,
    ),
    db_rules.drop("no_timesheet_in_closed_month"),
    // A replaced timesheet needs a successor, and on a closed date that can only be a supplement.
    db_rules.drop("closed_month_keeps_its_timesheets"),
    db_rules.on_update(
      "replaced_supplement_is_kept_as_it_was",
      "timesheet",
      """
        (new.reason, new.booked_in, new.signed_overtime_minutes, new.signed_time_off_minutes)
        is not distinct from
        (old.reason, old.booked_in, old.signed_overtime_minutes, old.signed_time_off_minutes)
        """,
    ),
    // The month after the previous closing can't be skipped if it has supplements, nor closed
    // without one of them. The first test saves reading a large report.
    db_rules.on_insert(
      "closing_lists_each_supplement",
      "closing",
      """
        not exists (
          select 1 from timesheet
          where booked_in = (
            select to_char(max(last_day) + 1, 'YYYY-MM') from closing where last_day < new.last_day))
          or not exists (
            select booked_in, employee, date, overtime_minutes - signed_overtime_minutes,
              time_off_minutes - signed_time_off_minutes
            from timesheet
            where is_current and booked_in = (
              select to_char(max(last_day) + 1, 'YYYY-MM') from closing where last_day < new.last_day)
            except
            select to_char(kept.last_day, 'YYYY-MM'), listed.employee, listed.date,
              listed.added_overtime_minutes, listed.added_time_off_minutes
            from closing kept, json_to_recordset(kept.report -> 'supplements') as listed (
              employee text, date date, added_overtime_minutes bigint, added_time_off_minutes bigint)
            where kept.last_day = new.last_day)
        """,
    ),
    // Work on two dates is more than 60 minutes apart, unless the later begins in a shift of its
    // own date. Timesheets from before this rule may break it.
    db_rules.on_insert(
      "one_day_always_stays_on_one_date",
      "timesheet",
      """
        not exists (
          select 1 from timesheet other
          where other.employee = new.employee and other.is_current and other.date <> new.date
            and other.date between new.date - 3 and new.date + 3
            and other.started_at <= new.ended_at + interval '60 minutes'
            and new.started_at <= other.ended_at + interval '60 minutes'
            and not exists (
              select 1
              from jsonb_to_record(
                case when new.date > other.date then new.workday else other.workday end -> 'scheduled'
              ) as shift (start timestamptz, minutes int)
              where (shift.start at time zone 'Europe/Berlin')::date = greatest(new.date, other.date)
                and greatest(new.started_at, other.started_at) >= shift.start
                and greatest(new.started_at, other.started_at)
                  < shift.start + shift.minutes * interval '1 minute'))
        """,
    ),
    db_rules.drop("one_day_stays_on_one_date"),
    // This always has one row.
    db.step(
      "create_grace",
      """
        create table grace (
          is_the_one boolean primary key default true check (is_the_one),
          minutes bigint not null check (minutes between 0 and 15),
          set_by bigint references account);
        insert into grace (minutes) values (0)
        """,
    ),
    db_rules.on_update(
      "only_the_council_sets_the_grace",
      "grace",
      "exists (select 1 from account where account.id = new.set_by and role = 'council')",
    ),
    db_rules.on_delete("grace_is_never_removed", "grace", "false"),
    db.step(
      "add_grace_to_closing",
      "alter table closing add column grace_minutes bigint not null default 0",
    ),
    db_rules.on_insert(
      "closing_keeps_the_current_grace",
      "closing",
      """
        exists (
          select 1 from closing kept, grace
          where kept.last_day = new.last_day and kept.grace_minutes = grace.minutes
            and coalesce((kept.report ->> 'grace_minutes')::bigint, 0) = grace.minutes)
        """,
    ),
    // The next two replace rules that went by the clock. Each works out the overtime that counts,
    // since a rule can't use a function or a view. What's signed for a day is the most that any of
    // its signed versions counted, and a supplement has to count as much when it comes.
    db_rules.on_insert(
      "closed_date_only_gains_by_supplements",
      "timesheet",
      """
        (new.booked_in is not null) = exists (select 1 from closing where last_day >= new.date)
          and (
            new.booked_in is null
            or new.booked_in = (select to_char(max(last_day) + 1, 'YYYY-MM') from closing)
              and coalesce(
                (
                  select signed.time_off_minutes = new.signed_time_off_minutes
                    and (new.signed_overtime_minutes = 0 or signed.department = new.department)
                    and (
                      select bool_and(
                        case when sheet.is_new then new.signed_overtime_minutes <= counted.minutes
                          else new.signed_overtime_minutes
                            = greatest(signed.signed_overtime_minutes, counted.minutes) end)
                      from (
                        values
                          (true, new.workday, new.started_at, new.overtime_minutes,
                            (select grace.minutes from grace)),
                          (false, signed.workday, signed.started_at, signed.overtime_minutes, (
                            select closing.grace_minutes from closing
                            where closing.last_day
                              >= coalesce((signed.booked_in || '-01')::date, signed.date)
                            order by closing.last_day limit 1))
                      ) sheet (is_new, workday, started_at, clocked, grace),
                        jsonb_to_record(sheet.workday -> 'scheduled') as shift (start timestamptz),
                        lateral (
                          select sheet.clocked - coalesce(sum(floor(
                            extract(epoch from least(early."end", shift.start) - early.start) / 60)), 0)
                          from jsonb_to_recordset(sheet.workday -> 'worked')
                            as early (start timestamptz, "end" timestamptz)
                          where early.start < shift.start
                            and sheet.started_at >= shift.start - sheet.grace * interval '1 minute'
                        ) rest (minutes),
                        lateral (
                          select case when shift.start is null or rest.minutes > sheet.grace
                            then rest.minutes else 0 end
                        ) counted (minutes))
                  from timesheet signed
                  where signed.employee = new.employee and signed.date = new.date
                    and signed.booked_in is distinct from new.booked_in
                  order by signed.id desc limit 1
                ),
                new.signed_overtime_minutes + new.signed_time_off_minutes = 0))
        """,
    ),
    db_rules.drop("closed_date_takes_only_supplements"),
    db_rules.on_insert(
      "closing_counts_each_supplement",
      "closing",
      """
        not exists (
          select 1 from timesheet
          where booked_in = (
            select to_char(max(last_day) + 1, 'YYYY-MM') from closing where last_day < new.last_day))
          or not exists (
            select sheet.booked_in, sheet.employee, sheet.date,
              case when shift.start is null or rest.minutes > new.grace_minutes
                then greatest(rest.minutes - sheet.signed_overtime_minutes, 0) else 0 end,
              sheet.time_off_minutes - sheet.signed_time_off_minutes
            from timesheet sheet,
              jsonb_to_record(sheet.workday -> 'scheduled') as shift (start timestamptz),
              lateral (
                select sheet.overtime_minutes - coalesce(sum(floor(
                  extract(epoch from least(early."end", shift.start) - early.start) / 60)), 0)
                from jsonb_to_recordset(sheet.workday -> 'worked')
                  as early (start timestamptz, "end" timestamptz)
                where early.start < shift.start
                  and sheet.started_at >= shift.start - new.grace_minutes * interval '1 minute'
              ) rest (minutes)
            where sheet.is_current and sheet.booked_in = (
              select to_char(max(last_day) + 1, 'YYYY-MM') from closing where last_day < new.last_day)
            except
            select to_char(kept.last_day, 'YYYY-MM'), listed.employee, listed.date,
              listed.added_overtime_minutes, listed.added_time_off_minutes
            from closing kept, json_to_recordset(kept.report -> 'supplements') as listed (
              employee text, date date, added_overtime_minutes bigint, added_time_off_minutes bigint)
            where kept.last_day = new.last_day)
        """,
    ),
    db_rules.drop("closing_lists_each_supplement"),
    // A signed report is too large to read for a few of its rows. So the database copies those that
    // supplements build on out of each one, and takes no other write to the copies.
    db.step(
      "copy_signed_rows",
      """
        create table signed_use (
          date date not null,
          department text not null,
          employee text not null,
          request_id bigint not null,
          line bigint not null,
          minutes bigint not null,
          overtime_began_at timestamptz not null,
          consent_given_at timestamptz not null,
          is_late boolean not null);
        create table signed_day_off (
          date date not null,
          employee text not null,
          minutes bigint not null,
          unmatched_minutes bigint not null);
        create function copy_signed_rows(report json) returns void language sql as $$
          with lists as (
            select * from json_to_record(report) as lists (with_consent json, time_off_taken json)
          ), uses as (
            insert into signed_use
            select used.* from lists, json_populate_recordset(null::signed_use, with_consent) used
          )
          insert into signed_day_off
          select taken.* from lists, json_populate_recordset(null::signed_day_off, time_off_taken) taken
        $$;
        create function copy_closing() returns trigger language plpgsql as $$
          begin perform copy_signed_rows(new.report); return null; end
        $$;
        create trigger closing_is_copied after insert on closing
          for each row execute function copy_closing();
        select copy_signed_rows(report) from closing;
        create index signed_use_by_date on signed_use (date, department, employee);
        create index signed_day_off_by_employee on signed_day_off (employee, date);
        analyze signed_use, signed_day_off;
        create function refuse_write() returns trigger language plpgsql as $$
          begin raise check_violation using constraint = tg_name; end
        $$;
        create trigger only_a_closing_writes_it before insert or update or delete on signed_use
          when (pg_trigger_depth() = 0) execute function refuse_write();
        create trigger only_a_closing_writes_it before insert or update or delete on signed_day_off
          when (pg_trigger_depth() = 0) execute function refuse_write()
        """,
    ),
    // The same rule as before, over more dates, since work may now begin on another than its own.
    db_rules.on_insert(
      "one_day_is_never_split",
      "timesheet",
      """
        not exists (
          select 1 from timesheet other
          where other.employee = new.employee and other.is_current and other.date <> new.date
            and other.date between new.date - 5 and new.date + 5
            and other.started_at <= new.ended_at + interval '60 minutes'
            and new.started_at <= other.ended_at + interval '60 minutes'
            and not exists (
              select 1
              from jsonb_to_record(
                case when new.date > other.date then new.workday else other.workday end -> 'scheduled'
              ) as shift (start timestamptz, minutes int)
              where (shift.start at time zone 'Europe/Berlin')::date = greatest(new.date, other.date)
                and greatest(new.started_at, other.started_at) >= shift.start
                and greatest(new.started_at, other.started_at)
                  < shift.start + shift.minutes * interval '1 minute'))
        """,
    ),
    db_rules.drop("one_day_always_stays_on_one_date"),
    // A supplement counts by the grace that its date was closed with. In the months that are
    // already closed it took that of the month that it was booked in, and what they signed stands.
    db.step(
      "count_supplements_by_date",
      """
        alter table closing add column supplements_took_its_grace boolean not null default true;
        alter table closing alter column supplements_took_its_grace set default false
        """,
    ),
    // The next two are the rules for supplements from above, with that grace.
    db_rules.on_insert(
      "closed_date_gains_by_its_own_grace",
      "timesheet",
      """
        (new.booked_in is not null) = exists (select 1 from closing where last_day >= new.date)
          and (
            new.booked_in is null
            or new.booked_in = (select to_char(max(last_day) + 1, 'YYYY-MM') from closing)
              and coalesce(
                (
                  select signed.time_off_minutes = new.signed_time_off_minutes
                    and (new.signed_overtime_minutes = 0 or signed.department = new.department)
                    and (
                      select bool_and(
                        case when sheet.is_new then new.signed_overtime_minutes <= counted.minutes
                          else new.signed_overtime_minutes
                            = greatest(signed.signed_overtime_minutes, counted.minutes) end)
                      from (
                        select closing.grace_minutes from closing where closing.last_day >= new.date
                        order by closing.last_day limit 1
                      ) own (grace),
                        lateral (
                          values
                            (true, new.workday, new.started_at, new.overtime_minutes, own.grace),
                            (false, signed.workday, signed.started_at, signed.overtime_minutes, coalesce(
                              (
                                select closing.grace_minutes from closing
                                where closing.supplements_took_its_grace
                                  and to_char(closing.last_day, 'YYYY-MM') = signed.booked_in
                              ),
                              own.grace))
                        ) sheet (is_new, workday, started_at, clocked, grace),
                        jsonb_to_record(sheet.workday -> 'scheduled') as shift (start timestamptz),
                        lateral (
                          select sheet.clocked - coalesce(sum(floor(
                            extract(epoch from least(early."end", shift.start) - early.start) / 60)), 0)
                          from jsonb_to_recordset(sheet.workday -> 'worked')
                            as early (start timestamptz, "end" timestamptz)
                          where early.start < shift.start
                            and sheet.started_at >= shift.start - sheet.grace * interval '1 minute'
                        ) rest (minutes),
                        lateral (
                          select case when shift.start is null or rest.minutes > sheet.grace
                            then rest.minutes else 0 end
                        ) counted (minutes))
                  from timesheet signed
                  where signed.employee = new.employee and signed.date = new.date
                    and signed.booked_in is distinct from new.booked_in
                  order by signed.id desc limit 1
                ),
                new.signed_overtime_minutes + new.signed_time_off_minutes = 0))
        """,
    ),
    db_rules.drop("closed_date_only_gains_by_supplements"),
    db_rules.on_insert(
      "closing_counts_supplements_by_date",
      "closing",
      """
        not exists (
          select 1 from timesheet
          where booked_in = (
            select to_char(max(last_day) + 1, 'YYYY-MM') from closing where last_day < new.last_day))
          or not new.supplements_took_its_grace and not exists (
            select sheet.booked_in, sheet.employee, sheet.date,
              case when shift.start is null or rest.minutes > own.grace
                then greatest(rest.minutes - sheet.signed_overtime_minutes, 0) else 0 end,
              sheet.time_off_minutes - sheet.signed_time_off_minutes
            from timesheet sheet,
              lateral (
                select closing.grace_minutes from closing where closing.last_day >= sheet.date
                order by closing.last_day limit 1
              ) own (grace),
              jsonb_to_record(sheet.workday -> 'scheduled') as shift (start timestamptz),
              lateral (
                select sheet.overtime_minutes - coalesce(sum(floor(
                  extract(epoch from least(early."end", shift.start) - early.start) / 60)), 0)
                from jsonb_to_recordset(sheet.workday -> 'worked')
                  as early (start timestamptz, "end" timestamptz)
                where early.start < shift.start
                  and sheet.started_at >= shift.start - own.grace * interval '1 minute'
              ) rest (minutes)
            where sheet.is_current and sheet.booked_in = (
              select to_char(max(last_day) + 1, 'YYYY-MM') from closing where last_day < new.last_day)
            except
            select to_char(kept.last_day, 'YYYY-MM'), listed.employee, listed.date,
              listed.added_overtime_minutes, listed.added_time_off_minutes
            from closing kept, json_to_recordset(kept.report -> 'supplements') as listed (
              employee text, date date, added_overtime_minutes bigint, added_time_off_minutes bigint)
            where kept.last_day = new.last_day)
        """,
    ),
    db_rules.drop("closing_counts_each_supplement"),
    // Timesheets from before the rule for two shifts keep the start that their overtime had, which
    // may be signed. The default is for those, and the server writes false.
    db.step(
      "keep_stored_starts",
      "alter table timesheet add column counts_as_one_shift boolean not null default true",
    ),
    db_rules.on_update(
      "replaced_timesheet_keeps_its_start",
      "timesheet",
      "new.counts_as_one_shift = old.counts_as_one_shift",
    ),
  ]
}
