// The page itself on paper, with no dialog open.
import test_tabs { css, open_tab }

with test_tabs

// A sheet of A4 either way round, inside the browser's usual margins, in pixels.
const sheets = [(718, 1047), (1047, 718)]

test "the example prints with all ten columns of figures, and with its last entry" {
  (width, height) = each(sheets)
  tab = open_tab("/")
  tab.resize(width, height)
  tab.set_printing(true)
  expect tab.texts(css("#figures th")) == [
    "Serving", "Cars", "People leaving", "Room for", "People a trip", "Stops a trip",
    "Highest stop", "Round trip", "A car every", "Result",
  ]
  expect tab.texts(css("#figures tbody tr:first-child td")) == [
    "Before the work", "5", "436.8", "515.8", "10.4", "9.2", "37.0", "3 min 33 s", "43 s",
    "1 min 10 s wait",
  ]

  low_zone = tab.texts(css("#figures tbody tr:nth-child(5) td"))
  expect [low_zone[0], low_zone[6], low_zone[9]] == ["Floors 1–21", "19.8", "1 min 18 s wait"]
  for cell in tab.bounding_boxes(css("#figures td")) { expect cell.x + cell.width <= F64(width) }
  expect tab.count(css(".column > :is(.wait, .queue)")) == 39 and tab.count(css(".bar")) == 5

  (field, form) = (tab.bounding_box("One person in or out"), tab.bounding_box(css("#entries")))
  expect tab.value("One person in or out") == "1.2"
  expect field.y + field.height <= form.y + form.height
}
