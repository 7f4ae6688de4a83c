import test_tabs { css, open_tab }

with test_tabs

test "a batch begins with each doll on her own" {
  tab = open_tab("/")
  expect tab.texts(css(".score dd")) == ["3", "1"]
  expect tab.texts(css(".nests b")) == ["Agata", "Bruna", "Cleo"]
  expect tab.texts(css(".nests small"))
    == ["an empty dumpling", "an empty pear", "an empty teardrop"]
  expect tab.count(css("#shelves .doll")) == 3
}

test "the help lists the keys, and the choice of sound is remembered" {
  tab = open_tab("/")
  tab.click("How to play")
  expect tab.has_text(css("dialog"), "Turn her left")
  tab.press("escape")
  tab.click("Turn sound off")
  tab.reload()
  expect tab.is_visible("Turn sound on")
}
