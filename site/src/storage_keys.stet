// Every key that the page uses in the browser's storage. Players' saves are under these, so none
// may change.

// Before Stet writes over a ledger that can't be read, it copies that to "odd-dolls.unread".
pub const ledger = "odd-dolls"

pub const muted = "odd-dolls-muted"

// Each of the journal's lines has a key that begins with this, in the area :unsent.
pub const journal_prefix = "odd-dolls/"

// These two hold nothing. The journal writes to them only for what a write sets off.
pub const disk_renewal = "odd-dolls.heard"
pub const disk_wait = "odd-dolls.none"
