import test_tabs { css, open_tab }

test "the guests stand in their rooms, and take the bear for a neighbor" with test_tabs {
  tab = open_tab("/")
  expect tab.texts(css(".guest.library .name")) == ["Bea", "Imani"]
  expect tab.texts(css(".guest.balcony .name")) == ["Odile", "Lou"]
  expect tab.texts(css(".name.judge")) == ["Odile", "Pruitt", "Bea"]
  expect tab.count(css(".bubble", text: "Neighbor?")) == 7
}
