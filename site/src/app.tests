import test_tabs { css, open_tab }

with test_tabs

test "Earth's plate has the daylight hours, and no serpent" {
  tab = open_tab("/")
  expect tab.texts(css(".numeral")).join(" ") == "VII VIII IX X XI XII XIII XIV XV XVI XVII"
  expect tab.count(css(".month")) == 12 and tab.count(css(".serpent")) == 0
}
