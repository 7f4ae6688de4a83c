import test_tabs { css, open_tab }
import ./player {
  Reading, advice, listed_nests, open_batch, open_on_batch, pack, read_notebook, read_open_notebook,
  score, try_entry, try_in, turn_until_clear,
}
import ./stored { store_text }

with test_tabs

test "the notebook starts empty, and neither Show fewest nor a hint on the shelves marks it" {
  set_time_limit(120s)
  tab = open_on_batch(2)
  expect read_notebook(tab) == Reading { untried: 6, allows: 4 }
  tab.click("Show fewest")
  tab.click("Back to the shelves")
  tab.click("Hint")
  expect advice(tab) == "Try Juno in Ines."
  expect read_notebook(tab) == Reading { untried: 6, allows: 4 }

  // Juno fits in Ines and Katya doesn't, which nothing gives away.
  tab.click("Notebook")
  (juno, katya) = (css("#entry-2-1"), css("#entry-3-1"))
  expect tab.attribute(juno, "class") == tab.attribute(katya, "class")
  expect tab.texts(juno) == tab.texts(katya)
}

test "the notebook names and draws the dolls, and counts each one's homes" {
  set_time_limit(120s)
  tab = open_tab("/")
  try_in(tab, "Cleo", "Agata")
  tab.click("Put back")
  pack(tab, "Cleo", "Bruna")
  expect read_notebook(tab).marked == ["Cleo in Agata: Fits", "Cleo in Bruna: Fits, packed now"]
  tab.click("Notebook")
  expect tab.texts(css("thead th")) == ["Agata", "Bruna"]
  expect tab.texts(css("tbody th :is(b, small)"))
    == ["Bruna", "0 homes", "1 untried", "Cleo", "2 homes", "0 untried"]
  expect tab.attribute(css("thead th:last-child .doll"), "data-name") == "Bruna"
  expect tab.attribute(css("tbody tr:last-child th .doll"), "data-name") == "Cleo"
}

test "the notebook says whether to try more pairs or to rearrange" {
  set_time_limit(120s)
  tab = open_tab("/")
  var said = List<Text>()
  for buttons in [["Hint"][..], ["Show fewest", "Pack them this way"], ["Take out Cleo"]] {
    for button in buttons { tab.click(button) }
    tab.click("Notebook")
    said += tab.texts(css("#allowed"))
    tab.click("Close")
  }

  expect said == [
    "The pairs marked Fits would allow 3 nests. You have that many, so try more pairs.",
    "The pairs marked Fits would allow 1 nest. You have that many, which matches the fewest found.",
    "The pairs marked Fits would allow 1 nest. You have 2, so rearranging them would help.",
  ]
}

test "marks outlast Undo, Unpack all, sending and reloading, and belong to their batch" {
  set_time_limit(120s)
  tab = open_tab("/")
  pack(tab, "Cleo", "Bruna")
  tab.click("Undo")
  pack(tab, "Cleo", "Agata")
  tab.click("Unpack all")
  tab.click("Send off 3 nests")
  tab.click("Next batch")
  expect read_notebook(tab) == Reading { untried: 6, allows: 4 }
  tab.reload()
  open_batch(tab, 1)
  expect read_notebook(tab)
    == Reading { untried: 1, marked: ["Cleo in Agata: Fits", "Cleo in Bruna: Fits"], allows: 2 }
}

// This is as the last version without a notebook saved it, so it mustn't be brought up to date.
const saved_batch_817 = concat([
  `{"current":817,"batches":[[817,{"fits":[{"inner":8,"outer":0,"pose":{"x":0,"y":0,"angle":0}}],`,
  `"finds":[{"inner":5,"outer":2,"pose":{"x":26,"y":-30,"angle":0}}],"fewest":3,"best_sent":8}]]}`,
]).utf8_lossy()

test "in a save from before the notebook, the packed pairs and the finds are Fits, in every tab" {
  set_time_limit(180s)
  tab = open_tab("/")
  store_text(tab, saved_batch_817)
  tab.reload()
  marked: List<Text> = ["Rosa in Olga: Fits", "Ulla in Mila: Fits, packed now"]
  expect read_notebook(tab) == Reading { untried: 34, marked, allows: 7 }
  expect score(tab) == ["8", "3"]

  // Another tab's mark shows here, and leaves Undo alone.
  pack(tab, "Tilda", "Nadia")
  second = open_tab("/")
  try_entry(second, "Nadia", "Mila")
  expect not turn_until_clear(second)
  expect read_notebook(tab).marked.has("Nadia in Mila: No way found")
  tab.click("Undo")
  expect listed_nests(tab)[..2] == ["Mila Ulla", "Nadia"] and score(tab) == ["8", "3"]

  tab.click("Unpack all")
  tab.reload()
  expect read_notebook(tab).marked == [
    "Nadia in Mila: No way found",
    "Rosa in Olga: Fits",
    "Tilda in Nadia: Fits",
    "Ulla in Mila: Fits",
  ]
  tab.click("Batches")
  expect tab.texts(css(".others small")) == ["sent in 8"]
}

test "a notebook that's open follows another tab" {
  set_time_limit(120s)
  (reader, packer) = (open_tab("/"), open_tab("/"))
  reader.click("Notebook")
  try_in(packer, "Cleo", "Agata")
  expect read_open_notebook(reader)
    == Reading { untried: 2, marked: ["Cleo in Agata: Fits"], allows: 2 }
  packer.click("Close her up")
  expect reader.is_disabled("Cleo in Agata: Fits, packed now")
}
