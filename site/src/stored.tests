// Reads and writes the page's save from outside, as another tab or an earlier visit would.
import json
import test_tabs { BrowserTab, open_blank_tab }
import ./batch { BatchNumber }
import ./ledger { Ledger, Progress }

// These are spelled out again here, so that the tests fail if the page's keys change.
pub const save_key = "odd-dolls"
pub const journal_prefix = "odd-dolls/"

pub fn saved_text(tab: BrowserTab) -> Text { tab.stored(:local, save_key) else panic("no save") }

pub fn saved_ledger(tab: BrowserTab) -> Ledger { json.decode<Ledger>(saved_text(tab)) }

// A tab that's asleep hasn't heard of it.
pub fn store_text(tab: BrowserTab, text: Str?, is_heard: Bool = true) {
  tab.store(:local, save_key, text, is_heard: is_heard)
}

pub fn store_ledger(tab: BrowserTab, ledger: Ledger, is_heard: Bool = true) {
  store_text(tab, json.encode(ledger), is_heard: is_heard)
}

pub fn open_on_save(text: Str?) -> BrowserTab {
  tab = open_blank_tab()
  store_text(tab, text)
  tab.visit("/")
  tab
}

// A ledger that's open at this batch, and has no other.
pub fn ledger_of(number: BatchNumber, progress: Progress) -> Ledger {
  var ledger = Ledger { current: number }
  ledger.batches[number] = copy progress
  ledger
}
