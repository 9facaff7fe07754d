// The tables, and the order of all the steps that make the database. `stet test` checks every
// statement in the program against them. database/rules.stet has the rules that hold today.
import server/db
import server/db_rules
import server/idempotency_sql
import ./database/dropped
import ./database/rules

pub type Migrations {}

// At startup the server runs any of these that it hasn't run before. To change a table, add a step
// at the end, and never edit one that has run. A rule that spans rows, such as a total, is a step
// too, which is written in database/rules.stet (`stet doc SQL-RULES.checked`).
pub Migrations is db.Schema {
  steps = [
    // Another app has another id, so neither starts on the other's database. Only change it if you
    // copy this project to begin a new app.
    db.app_id("cb22b46679cb3a54"),
    idempotency_sql.create_table,
    db.step(
      "create_account",
      """
        create table account (
          id bigserial primary key,
          name text not null,
          role text not null check (role in ('manager', 'council', 'admin')),
          token_hash bytea unique);
        insert into account (name, role) values ('admin', 'admin')
        """,
    ),
    db.step(
      "create_department",
      "create table department (code text primary key, name text not null)",
    ),
    db.step(
      "create_employee",
      "create table employee (number text primary key, name text not null)",
    ),
    db.step(
      "create_request",
      """
        create table request (
          id bigserial primary key,
          reason text not null,
          status text not null default 'pending' check (status in ('pending', 'withdrawn', 'decided')),
          asked_by bigint not null references account,
          asked_at timestamptz not null default now(),
          ended_by bigint references account,
          ended_at timestamptz,
          check (num_nulls(ended_by, ended_at) = case when status = 'pending' then 2 else 0 end));
        create index request_by_status on request (status, id);
        create table request_line (
          request_id bigint not null references request,
          line bigint not null,
          department text not null references department,
          date date not null,
          head_count bigint not null check (head_count > 0),
          minutes_each bigint not null check (minutes_each > 0),
          primary key (request_id, line));
        create index request_line_by_date on request_line (date, department)
        """,
    ),
    rules.request_ends_once,
    rules.line_is_never_edited,
    db.step(
      "create_approval",
      """
        alter table request add column note text;
        create table approval (
          request_id bigint not null,
          line bigint not null,
          head_count bigint not null check (head_count > 0),
          minutes_each bigint not null check (minutes_each > 0),
          time_off_percent bigint check (time_off_percent > 0),
          time_off_due_on date,
          check ((time_off_percent is null) = (time_off_due_on is null)),
          primary key (request_id, line),
          foreign key (request_id, line) references request_line)
        """,
    ),
    rules.approval_is_within_request,
    rules.only_the_council_decides,
    rules.approval_is_never_edited,
    rules.approval_is_never_removed,
    db.step(
      "create_timesheet",
      """
        create table timesheet (
          id bigserial primary key,
          employee text not null references employee,
          date date not null,
          department text not null references department,
          workday jsonb not null,
          started_at timestamptz,
          ended_at timestamptz,
          overtime_minutes bigint not null check (overtime_minutes >= 0),
          overtime_began_at timestamptz,
          time_off_minutes bigint not null check (time_off_minutes >= 0),
          submitted_by bigint not null references account,
          submitted_at timestamptz not null default now(),
          is_current boolean not null default true,
          check ((overtime_minutes = 0) = (overtime_began_at is null)),
          check (overtime_minutes = 0 or time_off_minutes = 0));
        create unique index one_timesheet_a_day on timesheet (employee, date) where is_current;
        create index timesheet_by_employee on timesheet (employee, date, id);
        create index timesheet_by_date on timesheet (date, id)
        """,
    ),
    dropped.no_minute_on_two_timesheets,
    rules.timesheet_is_only_replaced,
    rules.timesheet_is_never_removed,
    // A month goes by its last day. Closing one closes every date up to then.
    db.step(
      "create_closing",
      """
        create table signature (
          last_day date not null,
          fingerprint text not null,
          side text not null check (side in ('manager', 'council')),
          signed_by bigint not null references account,
          signed_at timestamptz not null default now(),
          primary key (last_day, fingerprint, side));
        create table closing (
          last_day date primary key,
          fingerprint text not null,
          report json not null);
        create table carried_time_off (
          last_day date not null references closing,
          employee text not null references employee,
          request_id bigint not null,
          line bigint not null,
          worked_on date not null,
          due_on date not null,
          minutes bigint not null check (minutes > 0),
          primary key (last_day, employee, request_id, line),
          foreign key (request_id, line) references approval)
        """,
    ),
    rules.both_sides_close,
    dropped.closing_carries_what_is_owed,
    dropped.no_timesheet_in_closed_month,
    rules.no_request_in_closed_month,
    rules.closing_is_never_edited,
    rules.closing_is_never_removed,
    rules.carried_is_never_edited,
    rules.carried_is_never_removed,
    dropped.timesheets_do_not_overlap,
    db_rules.drop("no_minute_on_two_timesheets"),
    rules.request_begins_pending,
    rules.line_comes_with_its_request,
    rules.line_is_never_removed,
    rules.request_is_only_ended_now,
    rules.approval_comes_with_its_decision,
    dropped.closed_month_keeps_its_timesheets,
    rules.replaced_timesheet_is_kept_as_it_was,
    rules.replaced_timesheet_has_a_successor,
    rules.signature_is_never_edited,
    rules.signature_is_never_removed,
    rules.each_side_signs_for_itself,
    rules.no_signature_in_closed_month,
    rules.closing_leaves_no_request_pending,
    rules.closing_keeps_the_signed_report,
    rules.closing_carries_its_total,
    db_rules.drop("closing_carries_what_is_owed"),
    rules.closing_carries_each_promise,
    rules.timesheets_share_no_time,
    db_rules.drop("timesheets_do_not_overlap"),
    dropped.one_day_stays_on_one_date,
    // A supplement is a timesheet that counts in a later month, `booked_in`, such as 2026-11. What
    // counts there is what it has beyond the minutes that were already signed for its day.
    db.step(
      "add_supplements",
      """
        alter table timesheet
          add column reason text,
          add column booked_in text,
          add column signed_overtime_minutes bigint not null default 0,
          add column signed_time_off_minutes bigint not null default 0,
          add constraint supplement_has_a_reason check ((reason is null) = (booked_in is null)),
          add constraint only_a_supplement_is_partly_signed
            check (booked_in is not null or signed_overtime_minutes + signed_time_off_minutes = 0),
          add constraint supplement_only_adds check (
            signed_overtime_minutes between 0 and overtime_minutes
              and signed_time_off_minutes between 0 and time_off_minutes);
        create index supplement_by_month on timesheet (booked_in) where booked_in is not null
        """,
    ),
    dropped.closed_date_takes_only_supplements,
    db_rules.drop("no_timesheet_in_closed_month"),
    db_rules.drop("closed_month_keeps_its_timesheets"),
    rules.replaced_supplement_is_kept_as_it_was,
    dropped.closing_lists_each_supplement,
    dropped.one_day_always_stays_on_one_date,
    db_rules.drop("one_day_stays_on_one_date"),
    // This always has one row.
    db.step(
      "create_grace",
      """
        create table grace (
          is_the_one boolean primary key default true check (is_the_one),
          minutes bigint not null check (minutes between 0 and 15),
          set_by bigint references account);
        insert into grace (minutes) values (0)
        """,
    ),
    rules.only_the_council_sets_the_grace,
    rules.grace_is_never_removed,
    db.step(
      "add_grace_to_closing",
      "alter table closing add column grace_minutes bigint not null default 0",
    ),
    rules.closing_keeps_the_current_grace,
    dropped.closed_date_only_gains_by_supplements,
    db_rules.drop("closed_date_takes_only_supplements"),
    dropped.closing_counts_each_supplement,
    db_rules.drop("closing_lists_each_supplement"),
    // A signed report is too large to read for a few of its rows. So the database copies those that
    // supplements build on out of each one, and takes no other write to the copies.
    db.step(
      "copy_signed_rows",
      """
        create table signed_use (
          date date not null,
          department text not null,
          employee text not null,
          request_id bigint not null,
          line bigint not null,
          minutes bigint not null,
          overtime_began_at timestamptz not null,
          consent_given_at timestamptz not null,
          is_late boolean not null);
        create table signed_day_off (
          date date not null,
          employee text not null,
          minutes bigint not null,
          unmatched_minutes bigint not null);
        create function copy_signed_rows(report json) returns void language sql as $$
          with lists as (
            select * from json_to_record(report) as lists (with_consent json, time_off_taken json)
          ), uses as (
            insert into signed_use
            select used.* from lists, json_populate_recordset(null::signed_use, with_consent) used
          )
          insert into signed_day_off
          select taken.* from lists, json_populate_recordset(null::signed_day_off, time_off_taken) taken
        $$;
        create function copy_closing() returns trigger language plpgsql as $$
          begin perform copy_signed_rows(new.report); return null; end
        $$;
        create trigger closing_is_copied after insert on closing
          for each row execute function copy_closing();
        select copy_signed_rows(report) from closing;
        create index signed_use_by_date on signed_use (date, department, employee);
        create index signed_day_off_by_employee on signed_day_off (employee, date);
        analyze signed_use, signed_day_off;
        create function refuse_write() returns trigger language plpgsql as $$
          begin raise check_violation using constraint = tg_name; end
        $$;
        create trigger only_a_closing_writes_it before insert or update or delete on signed_use
          when (pg_trigger_depth() = 0) execute function refuse_write();
        create trigger only_a_closing_writes_it before insert or update or delete on signed_day_off
          when (pg_trigger_depth() = 0) execute function refuse_write()
        """,
    ),
    rules.one_day_is_never_split,
    db_rules.drop("one_day_always_stays_on_one_date"),
    // A supplement counts by the grace that its date was closed with. In the months that are
    // already closed it took that of the month that it was booked in, and what they signed stands.
    db.step(
      "count_supplements_by_date",
      """
        alter table closing add column supplements_took_its_grace boolean not null default true;
        alter table closing alter column supplements_took_its_grace set default false
        """,
    ),
    rules.closed_date_gains_by_its_own_grace,
    db_rules.drop("closed_date_only_gains_by_supplements"),
    rules.closing_counts_supplements_by_date,
    db_rules.drop("closing_counts_each_supplement"),
    // Timesheets from before the rule for two shifts keep the start that their overtime had, which
    // may be signed. The default is for those, and the server writes false.
    db.step(
      "keep_stored_starts",
      "alter table timesheet add column counts_as_one_shift boolean not null default true",
    ),
    rules.replaced_timesheet_keeps_its_start,
  ]
}
