fn at(text: Str) -> Moment { time.parse("{text}+07:00") else panic("that's no time") }

fn hours_of(days: Str, from: Str, before: Str, closed_dates: Str = "[]") -> Hours? {
  json.try_decode<Hours>(
    "\{\"days\":{days},\"from\":\"{from}\",\"before\":\"{before}\",\"closed_dates\":{closed_dates}}"
  )
}

// 2030-03-04 is a Monday.
fn office_hours() -> Hours {
  hours_of(`["mon","fri"]`, "09:00", "20:00", `["2030-03-11"]`) else panic("they're valid")
}

test "hours include their start, and not their end" {
  hours = office_hours()
  (opening, closing) = (at("2030-03-04T09:00:00"), at("2030-03-04T20:00:00"))
  expect hours.has(opening) and hours.has(closing - 1us)
  expect not hours.has(opening - 1us) and not hours.has(closing)
}

test "days and closed dates change at midnight in Bangkok" {
  hours = hours_of(`["mon","tue"]`, "00:00", "24:00", `["2030-03-05"]`) else panic("they're valid")
  (monday, tuesday) = (at("2030-03-04T00:00:00"), at("2030-03-05T00:00:00"))
  expect hours.has(monday) and hours.has(tuesday - 1us) and hours.has(tuesday + 24h * 7)
  expect not hours.has(monday - 1us) and not hours.has(tuesday)
}

test "the first time inside skips nights, other days and closed dates" {
  (from, first) = each(
    ("2030-03-04T08:59:59", "2030-03-04T09:00:00"),
    ("2030-03-04T19:59:59.5", "2030-03-04T19:59:59.5"),
    ("2030-03-04T20:00:00", "2030-03-08T09:00:00"),
    ("2030-03-08T20:00:00", "2030-03-15T09:00:00"),
  )

  expect office_hours().first_from(at(from)) == at(first)
}

test "400 closed Mondays are skipped, and more are refused" {
  first = at("2030-03-04T12:00:00")
  mondays = List.filled_by(401, n => time.date(first + 24h * 7 * n))
  expect hours_of(`["mon"]`, "12:00", "12:15", json.encode(mondays)) is none
  expect hours_of(`["mon"]`, "12:00", "12:15", json.encode(mondays[..400]))?.first_from(first)
    == first + 24h * 7 * 400
}

test "days and dates are put in order, each once" {
  dates = `["2031-01-01","2030-12-31","2031-01-01"]`
  hours = hours_of(`["sun","mon","sun"]`, "00:15", "24:00", dates) else panic("they're valid")
  expect json.encode(hours.tidied())
    == `{"days":["mon","sun"],"from":"00:15","before":"24:00","closed_dates":["2030-12-31","2031-01-01"]}`
}

test "only a quarter hour that's written in full starts the hours" {
  from = each("09:10", "9:00", "09:00:00", "08:60", "+9:00", "", "20:00", "21:00", "24:15")
  expect hours_of(`["mon"]`, from, "20:00") is none
}

test "hours need real days and dates" {
  expect hours_of(each("[]", `["Mon"]`, "[0]", "null"), "09:00", "20:00") is none
  expect hours_of(`["mon"]`, "09:00", "20:00", `["9998-12-31"]`) is not none
  dates = each(`["2030-02-30"]`, `["9999-01-01"]`, `["2030-3-4"]`, "[21977]", "null")
  expect hours_of(`["mon"]`, "09:00", "20:00", dates) is none
}
