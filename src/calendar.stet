// Dates are those on the plant's clocks, in Germany.
import time { Date }
import tzdata
import zone { Zone }

const plant_zone: Zone = tzdata.load("Europe/Berlin") else panic("tzdata has Berlin")

pub fn date_at(moment: Moment) -> Date { plant_zone.to_local(moment).date }
