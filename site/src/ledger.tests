// What happens when the page opens on a save that it can't read.
import test_tabs { BrowserTab, css, open_blank_tab, role }
import ./player { pack, score }

with test_tabs

const notice = "Your saved progress couldn't be read, so every batch starts afresh."

fn open_on(saved: Str?) -> BrowserTab {
  tab = open_blank_tab()
  tab.store(:local, "odd-dolls", saved)
  tab.visit("/")
  tab
}

test "the page says that a save couldn't be read, keeps its text, and can be played and saved" {
  set_time_limit(120s)
  cut_short = `{"current":3,"batches":`
  tab = open_on(cut_short)
  expect tab.texts(css(".eyebrow")) == ["Batch 1 · 3 dolls"] and score(tab) == ["3", "1"]
  expect tab.texts(role(:alert)) == [notice]
  expect tab.stored(:local, "odd-dolls") == cut_short
  pack(tab, "Cleo", "Bruna")
  tab.reload()
  expect score(tab) == ["2", "1"] and not tab.is_visible(notice)
  expect tab.stored(:local, "odd-dolls.unread") == cut_short
}
