import test_tabs { css }
import ./helpers {
  NoLayout, change_wing, guest_book, open_page, resume, shortest_ways, walk, wings_stars,
}
import ./plans { wings }
import ./screen { Layout }

with test_tabs, Layout = NoLayout {}

test "the book and the list of wings have just the invitations that she has answered" {
  tab = open_page()
  expect guest_book(tab) == [] and wings_stars(tab) == ["", "", "", ""]
  walk(tab, "NSNWNESWN")
  tab.click("Open the next invitation")
  walk(tab, "EN")
  expect guest_book(tab) == ["1, Delphine the heron, Tea House +14, 9, 7, "]
  expect wings_stars(tab) == ["★ 0 of 1", "", "", ""]
}

test "each wing has its own book, oldest first, and the list has the stars of the others too" {
  tab = open_page()
  resume(tab, wings[0].name, "NSNWNESWN" + "SENESWNESWNN")
  expect guest_book(tab)
    == ["1, Delphine the heron, Tea House +14, 9, 7, ", "2, Ferris the hare, Belfry +3, 12, 12, ★"]
  change_wing(tab, "The Even Cloister")
  expect guest_book(tab) == [] and wings_stars(tab) == ["★ 1 of 2", "", "", ""]
}

test "past the first page of the book, a row still tries its own invitation" {
  tab = open_page()
  resume(tab, wings[1].name, shortest_ways(wings[1], 60).join(""))
  tab.click("Guest book")
  tab.click("Next page")
  tab.click("Try again: invitation 30")
  expect tab.texts(css(".invitation .eyebrow")) == ["Trying invitation 30 again"]
}
