import ../../share/season { date }
import ../../share/seasons { during }

test "the days that are added are counted in the sighting's year" {
  spring = during("03-01..05-31")
  expect Extension.needed(spring, date("2027-02-27"))?.effect() == "start 2 days earlier"
  expect Extension.needed(spring, date("2024-02-27"))?.effect() == "start 3 days earlier"
  expect Extension.needed(spring, date("2024-02-29"))?.effect() == "start 1 day earlier"
  expect Extension.needed(spring, date("2027-06-01"))?.effect() == "end 1 day later"
  expect Extension.needed(spring, date("2027-05-31")) is none
}
