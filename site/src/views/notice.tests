import test_tabs { css, open_tab }
import ../rules/option { Option }
import ../testing/by_hand { open_small_block }
import ../testing/helpers { open_with, set_residents }
import ../testing/limited_blocks { odd_and_even, one_middle_car }

with test_tabs

test "the notice gives each car to one zone, and lists the floors where it stops" {
  tab = open_tab("/")
  tab.type("Top floor of the low zone", "30")
  tab.click("Lobby notice for Low and high zones")
  expect tab.texts(css(".notice .lead")) == ["Car E is closed while it's being replaced."]
  expect tab.texts(css(".notice h3")) == ["Floors 1–30", "Floors 31–40"]
  expect tab.texts(css(".notice .bank:not(.second) li")) == ["A", "B", "C"]
  expect tab.texts(css(".notice .second li")) == ["D"]
  expect tab.texts(css(".notice .second p"))
    == ["Stops at G, 31, 32, 33, 34, 35, 36, 37, 38, 39, 40"]
  expect tab.has_text(css(".notice"), "23, 24, 26, 27")

  tab.type("Closed car", "B")
  expect tab.has_text(css(".notice"), "Car B is closed")
  expect tab.texts(css(".notice li")) == ["A", "C", "D", "E"]

  tab.click("Close")
  expect tab.count(css(".notice")) == 0
}

test "there's a letter for the tenth car" {
  tab = open_tab("/")
  tab.type("Cars before the work", "10")
  tab.click("Lobby notice for All floors")
  expect tab.texts(css(".notice li")).join("") == "ABCDEFGHI"
  expect tab.has_text(css(".notice"), "Car J is closed")
}

test "the odd floors' cars stop at odd floors, and the even floors' at even ones" {
  tab = open_tab("/")
  tab.type("Floors above the lobby", "7")
  tab.click("Lobby notice for Odd and even")
  expect tab.texts(css(".notice .bank :is(h3, p)"))
    == ["Odd floors", "Stops at G, 1, 3, 5, 7", "Even floors", "Stops at G, 2, 4, 6"]
}

test "nobody is sent to the closed car, or to one that another tab has taken away" {
  (tab, other) = (open_tab("/"), open_tab("/"))
  tab.click("Lobby notice for Odd and even")
  for closed in ["A", "B", "C", "D", "E"] {
    tab.type("Closed car", closed)
    expect tab.has_text(css(".notice"), "Car {closed} is closed")
    expect tab.texts(css(".notice li")).join("") == "ABCDE".replace(closed, "")
  }

  other.type("Cars before the work", "3")
  expect tab.has_text(css(".notice"), "Car C is closed")
  expect tab.texts(css(".notice li")) == ["A", "B"]
}

test "the closed car is remembered when the notice is opened again" {
  tab = open_tab("/")
  tab.click("Lobby notice for All floors")
  tab.type("Closed car", "B")
  tab.click("Close")
  tab.click("Lobby notice for All floors")
  expect tab.texts(css(".notice .lead")) == ["Car B is closed while it's being replaced."]
}

test "every notice leaves out the car that was picked, in another tab and on another day" {
  set_time_limit(120s)

  letters = "ABCDEFGHIJ"[..each(3, 6, 10)]
  tab = open_small_block()
  set_residents(tab, 2, "")
  tab.type("Cars before the work", "{letters.size}")
  other = open_tab("/")
  for turn in 0..letters.size {
    letter = letters[turn..turn + 1]
    tab.click("Lobby notice for All floors")
    tab.type("Closed car", letter)
    tab.reload()
    for option in Option.all {
      either = if (turn + Int(option)) % 2 == 0 { tab } else { other }
      either.click("Lobby notice for {option.title}")
      expect either.has_text(css(".notice .lead"), "Car {letter} is closed")
      expect either.texts(css(".notice li")).join("") == letters.replace(letter, "")
      either.click("Close")
    }
  }
}

test "the notice gives each car the floors that it opens on, whichever is closed" {
  tab = open_with(odd_and_even())
  tab.click("Lobby notice for Odd and even")
  tab.type("Closed car", "A")
  expect tab.texts(css(".notice :is(h3, li)")) == ["Odd floors", "B", "E", "Even floors", "C", "D"]
  tab.type("Closed car", "C")
  expect tab.texts(css(".notice :is(h3, li)")) == ["Odd floors", "A", "B", "Even floors", "D", "E"]
}

test "the notice sends nobody to a car that stands idle" {
  tab = open_with(one_middle_car())
  tab.click("Lobby notice for Low and high zones")
  expect tab.texts(css(".notice .lead"))
    == ["Car E is closed while it's being replaced.", "Car A stands idle."]
  expect tab.texts(css(".notice li")) == ["B", "C", "D"]
}
