import test_tabs { css, open_tab }

with test_tabs

test "the goal under the mounts is the one that's pointed at, or else the first that's unearned" {
  set_time_limit(2m)
  tab = open_tab("/")
  tab.resize(1440, 900)
  tab.hover("Thrift, not earned yet")
  expect tab.texts(css(".goal")) == ["Thrift: Get all mail through with only 19 treaties."]
  tab.hover(css("h1"))
  expect tab.texts(css(".goal"))
    == ["Around the World: Follow next-door mail that crosses 9 treaties or more."]

  for issue in Commemorative.all {
    tab.store(:local, "album/commemorative/{issue.name}", "\{\"issue\":\"{issue.name}\"}")
  }

  tab.reload()
  expect tab.texts(css(".goal")) == ["The set is complete."]
}
