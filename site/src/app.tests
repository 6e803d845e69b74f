import test_tabs { css, open_tab }

with test_tabs

test "the largest block is worked out, and fits a phone" {
  set_time_limit(120s)

  tab = open_tab("/")
  tab.resize(360, 740)
  expect not tab.overflows_horizontally(css("html"))
  tab.type("Residents per floor", "200")
  tab.type("Share who leave", "100")
  tab.type("Length of the peak", "120")
  tab.type("Cars before the work", "10")
  tab.type("People who fit in a car", "30")
  tab.type("Floors above the lobby", "80")
  expect tab.count(css(".column")) == 79 and tab.count(css(".car")) == 27
  expect tab.count(css(".headline.queue")) == 3
  expect not tab.overflows_horizontally(css("html"))
}

test "the smallest block is worked out" {
  tab = open_tab("/")
  tab.type("Floors above the lobby", "1")
  tab.type("Residents per floor", "1")
  tab.type("Share who leave", "1")

  // That's the 3.7 seconds that a car takes to climb one floor.
  expect tab.texts(css(".headline strong")) == ["4 s"]
  expect tab.count(css("#dividing")) == 0
}

test "saved entries that break a limit give way to the example" {
  tab = open_tab("/")
  tab.type("Cars before the work", "7")
  saved = tab.stored(:local, "block") else panic("nothing was saved")
  tab.store(:local, "block", saved.replace(`"cars":7`, `"cars":1`))
  tab.reload()
  expect tab.value("Cars before the work") == "5"
}

test "clicking and typing at random breaks nothing" {
  set_time_limit(120s)

  tab = open_tab("/")
  tab.set_frame_rate(2)
  tab.type("Floors above the lobby", "8")
  tab.run_random_steps(80)
}
