import ../../share/season { date }
import ../../share/seasons { whimbrel }

test "a species is due on the next day that's in any of its seasons" {
  expect outlook_text(whimbrel(), date("2026-07-06")) == "Due in 46 days"
  expect outlook_text(whimbrel(), date("2026-09-30")) == "In season"
  expect outlook_text(whimbrel(), date("2026-10-01")) == "Due in 165 days"
}
