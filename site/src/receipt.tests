import test_tabs { BrowserTab, css, open_tab }
import ./doll { Pose }
import ./ledger { Progress }
import ./packing { Fit }
import ./player {
  Reading, angle, batch_shown, open_on_batch, pack, pack_the_fewest, read_notebook, score,
  try_entry, try_in, turn_until_clear,
}
import ./samples { cleo_in_bruna }
import ./stored { ledger_of, store_ledger }

with test_tabs

test "the obvious pairing strands a doll, and the receipt says what it cost" {
  set_time_limit(120s)
  tab = open_on_batch(2)
  pack(tab, "Juno", "Hana")
  try_in(tab, "Katya", "Ines")
  expect not turn_until_clear(tab)
  tab.click("Send off 3 nests")
  expect tab.texts(css("dialog h2, dialog p"))
    == ["4 dolls sent in 3 nests", "They could have gone in 2 nests, which is 1 fewer."]
  expect tab.texts(css(".crate li")) == ["Hana › Juno", "Ines", "Katya"]
  tab.click("Show me how")
  expect tab.texts(css(".crate li")) == ["Hana › Katya", "Ines › Juno"]
}

test "a batch that meets the target is stamped, and leads to the next" {
  tab = open_tab("/")
  pack(tab, "Cleo", "Bruna")
  pack(tab, "Bruna", "Agata")
  tab.click("Send them off")
  expect tab.texts(css("dialog h2, .stamp")) == ["3 dolls sent in 1 nest", "Snugly packed"]
  tab.click("Next batch")
  expect score(tab) == ["4", "2"]
}

test "the order book keeps each batch's best, with a star only for the fewest" {
  tab = open_tab("/")
  tab.click("Send off 3 nests")
  tab.click("Next batch")
  pack_the_fewest(tab)
  tab.click("Send off 2 nests")
  tab.click("Back to the shelves")
  tab.click("Unpack all")
  tab.click("Send off 4 nests")
  tab.reload()
  tab.click("Batches")
  expect tab.texts(css(".order small"))[..3]
    == ["3 dolls, sent in 3", "4 dolls, sent in 2 ★", "6 dolls"]
}

test "a receipt isn't stamped for nests that another tab packed afterward" {
  (sender, other) = (open_tab("/"), open_tab("/"))
  sender.click("Send off 3 nests")
  pack_the_fewest(other)
  expect sender.texts(css("dialog h2, .stamp")) == ["3 dolls sent in 3 nests", "Rattles a bit"]
}

const bruna_in_agata = Fit { inner: 1, outer: 0, pose: Pose { y: 128, angle: 88 } }
const cleo_in_agata = Fit { inner: 2, outer: 0, pose: Pose {} }

// Every way to pack the first batch, with its nests as the crate labels them.
const packings: List<(List<Fit>, List<Text>)> = [
  ([], ["Agata", "Bruna", "Cleo"]),
  ([bruna_in_agata], ["Agata › Bruna", "Cleo"]),
  ([cleo_in_agata], ["Agata › Cleo", "Bruna"]),
  ([cleo_in_bruna], ["Agata", "Bruna › Cleo"]),
  ([bruna_in_agata, cleo_in_bruna], ["Agata › Bruna › Cleo"]),
]

fn pack_elsewhere(tab: BrowserTab, fits: [Fit]) {
  store_ledger(tab, ledger_of(1, Progress { fits }))
}

test "a receipt shows what was sent, however the batch is packed afterward" {
  set_time_limit(120s)
  (sent, labels) = each(packings)
  tab = open_tab("/")
  pack_elsewhere(tab, sent)
  tab.click(css(".send"))
  as_sent = tab.texts(css("dialog"))
  for (fits, later_labels) in packings {
    pack_elsewhere(tab, fits)
    expect score(tab)[0] == "{later_labels.size}"
    expect tab.texts(css(".crate li")) == labels and tab.texts(css("dialog")) == as_sent
  }
}

test "the batch after the last is the first" {
  set_time_limit(180s)
  tab = open_on_batch(9999)
  for button in ["Send off 9 nests", "Next batch"] { tab.click(button) }
  expect batch_shown(tab) == 1
  tab.reload()
  expect batch_shown(tab) == 1
  tab.click("Batches")
  expect tab.texts(css(".others .order")) == ["Batch 9999 sent in 9"]
}

test "sending leaves a doll who's on the bench out of her hollow, and keeps her mark and Undo" {
  set_time_limit(120s)
  tab = open_on_batch(2)
  pack(tab, "Juno", "Hana")
  try_entry(tab, "Katya", "Hana")
  tab.click("Turn right")
  expect tab.is_enabled("Close her up")
  tab.click("Send off 3 nests")
  expect tab.texts(css(".crate li")) == ["Hana › Juno", "Ines", "Katya"]
  tab.click("Keep packing")
  expect tab.count(css("#bench, dialog")) == 0 and tab.is_enabled("Undo")
  marked: List<Text> = ["Juno in Hana: Fits, packed now", "Katya in Hana: Fits"]
  expect read_notebook(tab) == Reading { untried: 4, marked, allows: 3 }
}
