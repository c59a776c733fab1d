// Helpers that several modules' tests share.
import time
import zone { Zone }
import ./shifts { Minute }
import ./timetable { Maintenance, MaintenanceId }

// Its clocks go forward on 28 March 2027, and back on 31 October.
pub const berlin_rule: Str = "CET-1CEST,M3.5.0,M10.5.0/3"

pub fn berlin() -> Zone {
  zone.parse_posix(berlin_rule) else panic("the rule is valid")
}

// Reads a time in UTC, such as "2027-01-07T09:00".
pub fn utc(text: Str) -> Minute {
  shifts.minute_of(time.parse("{text}:00Z") else panic("the time is valid"))
}

pub fn maintenance_period(start: Minute, end: Minute, id: Int = 1) -> Maintenance {
  Maintenance { id: MaintenanceId(id), start, end, reason: "helium fill" }
}
