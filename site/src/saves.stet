// Keeps the ledger in the browser.
//
// A tab that's busy doesn't hear of other tabs' saves, so its next save writes over them. A browser
// that's killed can lose the latest saves too. Each save is therefore also a line in the journal.
// The ledger lists the lines that it has taken in, and a tab that sees any other takes it in again.
import storage
import ./batch { BatchNumber }
import ./change { Change }
import ./journal { Deed, Line }
import ./ledger { Ledger }
import ./storage_keys

// After a kill, another tab may be putting the lines back one by one, in any order, and each of
// them starts this wait again. So it only has to outlast the pause between two writes. It's short
// enough to go unnoticed, since a line that the storage had no room for will never come.
const late_line_wait = 200ms

// `on.outside_change` runs once the ledger has taken in a save that this tab didn't make. If a kill
// had lost the opening of a batch, the page opened on the wrong one, and `on.lost_opening` names
// the right one.
pub helper keeper(on.outside_change, on.lost_opening: BatchNumber) {
  live slot = storage.slot(storage_keys.ledger, Ledger {}, on.outside_change: hear_of_ledger())
  live watch = storage.watch(storage_keys.journal_prefix, on.outside_change: hear_of_journal())

  pub live ledger = @slot.value

  // This lasts until the next save. A tab that had read the ledger before it was damaged still has
  // it all, and saves it again.
  pub live is_lost = @slot.is_unreadable and @slot.found is none

  var started_at = Clock.now()
  var outdated = outdated_keys()

  pub fn save_opening(number: BatchNumber) {
    record(it => {
      it.current = number
      :opened(number)
    })
  }

  // The closure may update only this batch.
  pub fn save_batch(number: BatchNumber, update: pure fn(edit Ledger)) {
    record(it => {
      before = copy it.progress(number)
      update(edit it)
      :changed(number, Change.between(before, it.progress(number)))
    })
  }

  fn record(update: pure fn(edit Ledger) -> Deed) {
    // Pruning would throw away any line that hadn't been taken in.
    catch_up()
    (key, now) = (journal.new_key(), Clock.now())
    recent = journal.prune(@ledger.taken_in, now)
    line = @slot.change(it => {
      it.taken_in = copy recent
      it.note_line(key, it.serial + 1, now)
      Line { serial: it.serial, saved_at: now, deed: update(edit it) }
    })

    journal.write(key, line)
  }

  // Takes in every save that this tab hasn't heard of.
  pub fn catch_up() {
    @slot.read_again()
    if take_in_missing_lines() { on.outside_change() }
  }

  fn hear_of_ledger() {
    @outdated = outdated_keys()
    _ = take_in_missing_lines()
    on.outside_change()
  }

  action hear_of_journal() {
    restart if running

    journal.renew_disk_copy()
    if journal.has_gap(missing_lines(), @ledger.serial) { await sleep(late_line_wait) }
    recover()
  }

  fn recover() {
    was_opening_lost =
      missing_lines().any(((_, line)) => line.deed is :opened(_) and line.saved_at < @started_at)

    catch_up()
    if was_opening_lost { on.lost_opening(@ledger.current) }
  }

  // Returns true if there were any.
  fn take_in_missing_lines() -> Bool {
    missing = missing_lines()
    if missing.is_empty() { return false }
    now = Clock.now()
    @slot.change(it => {
      for (key, line) in missing {
        if it.taken_in.has(key) { continue }
        line.deed.do_again(edit it)
        it.note_line(key, line.serial, now)
      }
    })

    true
  }

  fn missing_lines() -> List<(Text, Line)> {
    journal.read(
      journal.keys().filter(key => not @ledger.taken_in.has(key) and not @outdated.has(key))
    )
  }

  // A ledger that lists no line is damaged, cleared or from an older page. It has taken the place
  // of the one that the journal was about.
  fn outdated_keys() -> List<Text> {
    if @ledger.taken_in.is_empty() { journal.keys() } else { [] }
  }
}
