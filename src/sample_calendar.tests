// A calendar with a few bookings in March 2030, for the tests of sending hours and suggestions.
import server/scenarios { Reply }
import ./scenes { Office, hours_body, march_2030, open_office }

// `news` and `solo` are bookings, and `winback` is a list that has none.
pub data Sample { office: Office, news: Reply, solo: Reply, winback: Text }

pub fn weekdays() -> Text {
  hours_body("fri mon tue wed thu mon", "09:00", "20:00", ["2030-03-11"])
}

pub fn book() -> Sample {
  office = open_office("tea")
  news = office.book(office.upload("a b c"), march_2030(5, "10:05"), 3)
  vip = office.upload("a")
  expect office.book(vip, march_2030(8, "11:00"), 4).status() == 201
  expect office.book(vip, march_2030(12, "15:00"), 4).status() == 201
  solo = office.book(office.upload("d"), march_2030(9, "21:00"))
  Sample { news, solo, winback: office.upload("a b d"), office }
}

// The same, once Solo is canceled and the hours are set.
pub fn with_hours() -> Sample {
  scene = book()
  expect scene.office.red.delete(scene.office.path_of(scene.solo)).status() == 204
  expect scene.office.set_hours(weekdays()).status() == 200
  scene
}
