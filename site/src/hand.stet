// What the player is in the middle of, and what the page has to say about it. None of it is saved.
import ./carry { Carry }
import ./fitting { Fitting }
import ./visit { Visit }

pub type Hand = empty | chosen(doll: Int) | carrying(Carry) | fitting(Visit)

var hand = Hand.empty

// What the page has to say about the last thing that was done.
pub var remark: Text? = none

// That a find has lowered the target. It outlasts the rest of a drag, a scroll or a held key, which
// would wipe out a remark before anyone could read it.
pub var news: Text? = none

// The dolls that the remark points out.
pub var hinted: List<Int> = []

pub live is_empty = @hand is :empty
pub live chosen: Int? = if @hand is :chosen(doll) { doll } else { none }
pub live carried: Carry? = if @hand is :carrying(it) { it } else { none }
pub live on_visit: Visit? = if @hand is :fitting(it) { it } else { none }
pub live on_bench: Fitting? = @on_visit?.fitting
pub live is_from_notebook = @on_visit?.is_from_notebook == true

pub fn hold(held: Hand) { @hand = held }

pub fn say(remark: Str?, pointing_out: [Int] = []) {
  @remark = remark
  @hinted = pointing_out
}

pub fn announce(news: Str?) { @news = news }

pub fn let_go() {
  @hand = :empty
  @remark = none
  @news = none
  @hinted = []
}

// A fresh press or drag ends the news.
pub fn begin_gesture() { @news = none }
