// Keeps the ledger in the browser.
//
// A tab that's busy doesn't hear of other tabs' saves, so its next save writes over them. Each save
// is therefore also an entry in a journal, under a key that no other tab writes. The ledger lists
// the entries that it holds, and a tab that sees any other makes that change again.
//
// A browser that's killed can lose the ledger's latest saves too. The journal is in the area
// :unsent, which Stet copies to the disk at each write, and puts back just after the page opens.
import json { Json }
import page
import storage
import ./batch { BatchNumber }
import ./change { Change }
import ./ledger { Ledger }
import ./workshop

const prefix = "odd-dolls/"

// An entry is kept for this long after the ledger has taken it in.
const entry_life = 1h

type Deed = opened(BatchNumber) | changed(number: BatchNumber, change: Change)
Deed is Json

// An entry's `turn` is later than that of every save that its tab had heard of.
data Entry { turn: Int, saved_at: Moment, deed: Deed }
Entry is Json { is_saved = true }

live slot = storage.slot("odd-dolls", Ledger {}, on.outside_change: hear_of_ledger())
live journal = storage.watch(prefix, on.outside_change: hear_of_entries())

pub live ledger = @slot.value

// This lasts until the next save, which first copies the old text to "odd-dolls.unread". A tab that
// had read the ledger before it was damaged still has it all, and saves it again.
pub live is_lost = @slot.is_unreadable and @slot.found is none

var started_at = Clock.now()
var outdated = outdated_keys()

task catch_up_on_opening { catch_up() }

fn entry_keys() -> List<Text> { Storage.keys(:unsent).filter(key => key.starts_with(prefix)) }

// A ledger that lists no entry is damaged, cleared or from an older page. It has taken the place of
// the one that the journal was about.
fn outdated_keys() -> List<Text> {
  if @ledger.entries.is_empty() { entry_keys() } else { [] }
}

fn hear_of_ledger() {
  @outdated = outdated_keys()
  _ = mend()
  workshop.follow_other_tab()
}

pub fn catch_up() {
  @slot.read_again()
  if mend() { workshop.follow_other_tab() }
}

action hear_of_entries() {
  restart if running

  // If the last tab to write was busy, the copy on the disk lacks these. Any write renews it.
  _ = Storage.set(:unsent, "odd-dolls.heard", "")

  // After a kill, another tab may be putting the entries back one by one, in any order.
  turns = missing_entries().map(((_, entry)) => entry.turn)
  if turns.any(turn => turn - 1 > @ledger.turn and not turns.has(turn - 1)) { await sleep(200ms) }

  // The page may have opened on the wrong batch.
  was_opening_lost =
    missing_entries().any(((_, entry)) => entry.deed is :opened(_) and entry.saved_at < @started_at)

  catch_up()
  if was_opening_lost { workshop.open(@ledger.current) }
}

fn missing_entries() -> List<(Text, Entry)> {
  entry_keys()
    .filter(key => not @ledger.entries.has(key) and not @outdated.has(key))
    .filter_map(key => (key, try json.try_decode<Entry>(try Storage.get(:unsent, key))))
    .sorted_by(((_, entry)) => entry.turn)
}

// Makes the changes that the ledger lacks, and returns true if there were any.
fn mend() -> Bool {
  missing = missing_entries()
  if missing.is_empty() { return false }
  now = Clock.now()
  @slot.change(it => {
    for (key, entry) in missing {
      if it.entries.has(key) { continue }
      match entry.deed {
        :opened(number) => it.current = number
        :changed(number, made) => it.batches[number] = made.made_on(it.progress(number))
      }

      it.entries[key] = now
      it.turn = max(it.turn, entry.turn)
    }
  })

  true
}

pub fn note_opened(number: BatchNumber) {
  record(it => {
    it.current = number
    :opened(number)
  })
}

// The closure may change only this batch.
pub fn change(number: BatchNumber, make_change: pure fn(edit Ledger)) {
  record(it => {
    before = copy it.progress(number)
    make_change(edit it)
    :changed(number, Change.between(before, it.progress(number)))
  })
}

fn record(make_change: pure fn(edit Ledger) -> Deed) {
  catch_up()
  (key, now) = ("{prefix}{page.uuid()}", Clock.now())
  for old_key in entry_keys() {
    is_needed = @ledger.entries.get(old_key) is some(taken) and now - taken < entry_life
    if not is_needed { _ = Storage.set(:unsent, old_key, none) }
  }

  entry = @slot.change(it => {
    it.entries.retain((_, taken) => now - taken < entry_life)
    it.entries[key] = now
    it.turn += 1
    Entry { turn: it.turn, saved_at: now, deed: make_change(edit it) }
  })

  // If there's no room for this, the ledger has the change all the same, or the slot says so.
  _ = Storage.set(:unsent, key, json.encode(entry))
}

// The journal's copy to the disk stalls while the tab is busy, and can't be awaited. So this waits
// for a write that begins after it, and stores nothing.
pub fn wait_for_disk() { _ = await Storage.set_file("odd-dolls.none", none) }
