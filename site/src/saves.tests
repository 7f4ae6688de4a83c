// What happens when the page opens on a save that it can't read.
import test_tabs { css, role }
import ./player { lies_within, pack, score }
import ./stored { open_on_save, saved_text, store_text }

with test_tabs

const notice =
  "Your saved progress couldn't be read, so your packing, marks and best scores are gone."

test "the page says that a save couldn't be read, keeps its text, and can be played and saved" {
  set_time_limit(120s)
  cut_short = `{"current":3,"batches":`
  tab = open_on_save(cut_short)
  expect tab.texts(css(".eyebrow")) == ["Batch 1 · 3 dolls"] and score(tab) == ["3", "1"]
  expect tab.texts(role(:alert)) == [notice]
  expect saved_text(tab) == cut_short
  pack(tab, "Cleo", "Bruna")
  tab.reload()
  expect score(tab) == ["2", "1"] and not tab.is_visible(notice)
  expect tab.stored(:local, "odd-dolls.unread") == cut_short
}

const whole_save = `{"current":2,"batches":[[2,{"fits":[],"finds":[],"fewest":2,"best_sent":3}]]}`

test "a save either comes back or gets the notice, and a first visit gets none" {
  set_time_limit(180s)
  cut_short = List.filled_by(8, i => Text(whole_save[..i * 11]))
  wrong = ["null", "[]", "dolls", `{"current":0}`, whole_save.replace("3", `"three"`)]
  tab = open_on_save(none)
  expect not tab.is_visible(notice)
  for text in cut_short + wrong + [whole_save] {
    store_text(tab, text)
    tab.reload()
    expect tab.is_visible(notice) == (text != whole_save)
    expect score(tab) == if text == whole_save { ["4", "2"] } else { ["3", "1"] }
  }
}

test "the notice is in plain sight, and covers no doll" {
  set_time_limit(120s)
  (width, height) = each((1280, 800), (390, 800), (800, 390))
  tab = open_on_save("dolls")
  tab.resize(width, height)
  box = tab.bounding_box(role(:alert))
  expect lies_within(box, (width, height))
  expect not tab.bounding_boxes(css(".nest")).any(nest => nest.overlaps(box))
}

test "the page says that the best scores are gone just when they are, and never calls that afresh" {
  set_time_limit(120s)
  tab = open_on_save(whole_save)
  store_text(tab, each(whole_save, "dolls"))
  if each(true, false) { tab.reload() }
  expect not tab.has_text(css("main"), "afresh")
  says_gone = tab.has_text(css("main"), "best scores are gone")
  tab.click("Batches")
  expect says_gone == not tab.has_text(css("dialog"), "sent in 3")
}
