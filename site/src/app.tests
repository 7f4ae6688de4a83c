import test_tabs { css, open_tab }

with test_tabs

test "a batch begins with each doll on her own" {
  tab = open_tab("/")
  expect tab.texts(css(".score dd")) == ["3", "1"]
  expect tab.texts(css(".nests b")) == ["Agata", "Bruna", "Cleo"]
  expect tab.texts(css(".nests small"))
    == ["an empty dumpling", "an empty pear", "an empty teardrop"]
  expect tab.count(css("#shelves .doll")) == 3
}
