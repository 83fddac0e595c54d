// Times on the plant's clock. Dubai is four hours ahead of UTC all year.
import time
import ./sheet { Mistake }

const offset = 4h

pub fn date(at: Moment) -> time.Date { time.date(at + offset) }

pub fn midnight(day: time.Date) -> Moment { day.start_of_day() - offset }

// Gives the time of day, after its date if that isn't `day`.
pub fn clock(at: Moment, day: time.Date) -> Text {
  local = time.time_of_day(at + offset)
  shown = "{local.hour.zero_pad(2)}:{local.minute.zero_pad(2)}:{local.second.zero_pad(2)}"
  if date(at) == day { shown } else { "{date(at)} {shown}" }
}

// A time that gives no offset from UTC is Dubai's.
pub fn parse(cell: Str) -> Moment? {
  day = try time.Date.parse(try cell.bytes.slice(0, 10))
  if cell.get(10) is not some(' ' | 'T') { return none }
  rest = cell[11..]
  if time.TimeOfDay.parse(rest) is some(local) { return day.at(local) - offset }
  at = try time.parse("{day}T{rest}")

  // An offset can push a time off either end of the calendar.
  if midnight(date(at)) <= at < midnight(date(at)) + 24h { at } else { none }
}

pub fn parse_cell(cell: Str, line: Int) -> Moment {
  parse(cell)
    else fail Mistake { line, message: "\"{cell}\" isn't a time such as 2026-07-14 09:30:00" }
}
