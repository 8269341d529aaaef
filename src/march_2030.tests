// The calendar in the owner's cases for sending hours and best times. The 4th is a Monday.
import server/scenarios { Reply }
import ./scenes { Office, hours_body, open_office }

// `news` and `solo` are bookings, and `winback` is a list that has none.
pub data March { office: Office, news: Reply, solo: Reply, winback: Text }

pub fn at(date: Int, time: Str) -> Text { "2030-03-{date.zero_pad(2)}T{time}:00+07:00" }

pub fn weekdays() -> Text {
  hours_body("fri mon tue wed thu mon", "09:00", "20:00", ["2030-03-11"])
}

pub fn book() -> March {
  office = open_office("tea")
  news = office.book(office.upload("a b c"), at(5, "10:05"), 3)
  vip = office.upload("a")
  expect office.book(vip, at(8, "11:00"), 4).status() == 201
  expect office.book(vip, at(12, "15:00"), 4).status() == 201
  solo = office.book(office.upload("d"), at(9, "21:00"))
  March { news, solo, winback: office.upload("a b d"), office }
}

// The same, once Solo is canceled and the hours are set.
pub fn with_hours() -> March {
  scene = book()
  expect scene.office.red.delete(scene.office.path_of(scene.solo)).status() == 204
  expect scene.office.set_hours(weekdays()).status() == 200
  scene
}
