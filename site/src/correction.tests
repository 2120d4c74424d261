import test_tabs
import ./helpers { open_with, order_on }

with test_tabs

test "a panel that's measured again doesn't cost the rest of its line" {
  tab = open_with(["16 4 x5", "A3", "16 6"])
  expect order_on(tab) == [`1 @ 16' 7 1/2": A3`, `4 @ 16' 5 1/2": A1-A2, A4-A5`]
}
