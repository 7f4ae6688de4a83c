// The last hour's saves, each as a line under a key that no other tab writes.
//
// They're in the area :unsent, which outlasts a browser that's killed. Stet copies that area to the
// disk at each write, and puts it back just after the page opens.
import json { Json }
import page
import ./batch { BatchNumber }
import ./change { Change }
import ./ledger { Ledger }
import ./storage_keys

// A line is kept for this long after the ledger has taken it in, so as not to fill the storage.
const line_life = 1h

pub type Deed = opened(BatchNumber) | changed(number: BatchNumber, change: Change)
pub Deed is Json

// A line's `serial` is higher than that of every save that its tab had heard of.
pub data Line { serial: Int, saved_at: Moment, deed: Deed }

pub Line is Json {
  is_saved = true
  serial as "turn"
}

pub fn Deed.do_again(self, edit ledger: Ledger) {
  match self {
    :opened(number) => ledger.current = number
    :changed(number, change) => ledger.batches[number] = change.made_on(ledger.progress(number))
  }
}

pub fn keys() -> List<Text> {
  Storage.keys(:unsent).filter(key => key.starts_with(storage_keys.journal_prefix))
}

pub fn new_key() -> Text { "{storage_keys.journal_prefix}{page.uuid()}" }

// These lines with their keys, in the order that they were saved. It leaves out any that's damaged.
pub fn read(wanted: [Text]) -> List<(Text, Line)> {
  wanted
    .filter_map(key => (key, try json.try_decode<Line>(try Storage.get(:unsent, key))))
    .sorted_by(((_, line)) => line.serial)
}

// If there's no room for it, the ledger has the save all the same, or the page says that it hasn't.
pub fn write(key: Str, line: Line) { _ = Storage.set(:unsent, key, json.encode(line)) }

// Whether a save is missing between the ledger's latest and any of these.
pub fn has_gap(lines: [(Text, Line)], latest: Int) -> Bool {
  serials = lines.map(((_, line)) => line.serial)
  serials.any(serial => serial - 1 > latest and not serials.has(serial - 1))
}

// Removes all but the lines that the ledger took in lately, and returns what it should now list.
pub fn prune(taken_in: Map<Text, Moment>, now: Moment) -> Map<Text, Moment> {
  recent = taken_in.filter((_, taken_at) => now - taken_at < line_life)
  for key in keys() {
    if not recent.has(key) { _ = Storage.set(:unsent, key, none) }
  }

  recent
}

// If the last tab to write was busy, its copy on the disk lacks the other tabs' lines.
pub fn renew_disk_copy() { _ = Storage.set(:unsent, storage_keys.disk_renewal, "") }

// The copy to the disk stalls while the tab is busy, and can't be awaited. So this waits for a
// write that begins after it, which has been enough but is no guarantee.
pub fn wait_for_disk() { _ = await Storage.set_file(storage_keys.disk_wait, none) }
