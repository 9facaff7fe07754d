// The lines that the council has approved, on the terms that it set.
import json { Json }
import sql { Row }
import time { Date }
import ./values { Day, HeadCount, Percent, SomeMinutes }

// Each person is owed this share of the minutes that they work under the approval.
pub data TimeOffTerms is Json { percent: Percent, due_on: Day }

pub data Approval is Row {
  request_id: Int,
  line: Int,
  department: Text,
  date: Date,
  head_count: HeadCount,
  minutes_each: SomeMinutes,
  time_off_percent: Percent?,
  time_off_due_on: Day?,
  decided_at: Moment,
}

// A request's id, and the number of one of its lines.
pub type LineId = (Int, Int)

pub fn Approval.id(self) -> LineId { (@request_id, @line) }

// The table has both of these columns, or neither.
pub fn Approval.time_off(self) -> TimeOffTerms? {
  TimeOffTerms { percent: try @time_off_percent, due_on: try @time_off_due_on }
}
