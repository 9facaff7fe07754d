// The small values that the API takes, with their limits.
import time { Date, YearMonth }

pub type Name = Text where 1 <= it.char_count() <= 200
pub type Remark = Text where 1 <= it.char_count() <= 2_000

// In one request.
pub const max_lines = 1_000

// A date at the plant. The range turns away a mistyped year, such as 0027.
pub type Day = Date where 2000 <= it.year <= 2199, "must be in the years 2000 to 2199"
pub type Month = YearMonth where 2000 <= it.year <= 2199, "must be in the years 2000 to 2199"

// A department's code or an employee's personnel number.
pub type Code = Text where is_code(it), "must be 1 to 40 letters, digits, dashes or underscores"

fn is_code(text: Str) -> Bool {
  1 <= text.size <= 40 and text.bytes.all(c => c.is_letter() or c.is_digit() or c is '-' | '_')
}

// A working day may run past midnight. This is far more than the law allows, since a day that broke
// the law has to be recorded too.
pub const longest_day_minutes = 48 * 60

// A part of one person's working day.
pub type Minutes = Int where 0 <= it <= longest_day_minutes
pub type SomeMinutes = Int where 1 <= it <= longest_day_minutes

// The minutes at the clock that the council lets pass.
pub type Grace = Int where 0 <= it <= 15

pub type HeadCount = Int where 1 <= it <= 100_000

// Of the overtime, as time off. 100 is a minute for a minute.
pub type Percent = Int where 1 <= it <= 1_000
