// The handlers stand between the proved rules and the player, and have no claims. So this plays
// the largest batch in two tabs, and compares what both of them show with plain lists of nests.
import test_tabs { BrowserTab, css }
import ./batch { Batch }
import ./player {
  Reading, listed_nests, mark_by_hint, open_on_batch, read_notebook, score, start_afresh, try_entry,
  try_in,
}

with test_tabs

// Each nest's dolls from the outside in, with the largest nest first.
type Nests = List<List<Int>>

type Move =
  | put(inner: Int, outer: Int)
  | take_out(doll: Int)
  | unpack
  | undo
  | reload
  | switch_tab
  | move(inner: Int, outer: Int)
  | give_up(inner: Int, outer: Int)
  | read_notebooks
  | start_afresh

// Each is a doll and then her holder.
type Pairs = List<(Int, Int)>

fn with_put(nests: Nests, inner: Int, outer: Int) -> Nests {
  guest = nests.first_where(nest => nest[0] == inner) else panic("she isn't free")
  nests.filter(nest => nest != guest).map(nest => if nest.has(outer) { nest + guest } else { nest })
}

fn with_taken_out(nests: Nests, doll: Int) -> Nests {
  var parts = Nests()
  for nest in nests {
    if nest.find(doll) is some(depth) {
      parts.push(nest[..depth])
      parts.push(nest[depth..])
    } else {
      parts.push(nest)
    }
  }

  parts.sorted_by(nest => nest[0])
}

fn with_moved(nests: Nests, inner: Int, outer: Int) -> Nests {
  var freed = copy nests
  for (tenant, holder) in packed_pairs(nests) {
    if tenant == inner or holder == outer { freed = with_taken_out(freed, tenant) }
  }

  with_put(freed, inner, outer)
}

fn packed_pairs(nests: Nests) -> Pairs {
  nests.flat_map(nest => List.filled_by(nest.size - 1, i => (nest[i + 1], nest[i])))
}

// Tries every choice of pairs that share no doll and no hollow.
fn most_pairs(pairs: [(Int, Int)]) -> Int {
  (inner, outer) = pairs.first() else return 0
  others = pairs.filter(pair => pair.0 != inner and pair.1 != outer)
  max(most_pairs(pairs[1..]), 1 + most_pairs(others))
}

fn reading_of(batch: Batch, nests: Nests, fits: Pairs, no_way: Pairs) -> Reading {
  marked = Set.of((fits + no_way).sorted()).keys().map(pair => {
    mark = if fits.has(pair) { "Fits" } else { "No way found" }
    packed = if packed_pairs(nests).has(pair) { ", packed now" } else { "" }
    "{batch.name(pair.0)} in {batch.name(pair.1)}: {mark}{packed}"
  })

  Reading { untried: 66 - marked.size, marked, allows: 12 - most_pairs(fits) }
}

fn expect_shown(tab: BrowserTab, batch: Batch, nests: Nests) {
  expect score(tab) == ["{nests.size}", "4"]
  expect listed_nests(tab) == nests.map(nest => nest.map(doll => batch.name(doll)).join(" "))
  expect tab.count(css("#shelves .doll")) == 12
  for nest in nests {
    inward = nest.map(doll => "[data-name={batch.name(doll)}]").join(" + .held > ")
    expect tab.count(css("#nest-{nest[0]} > {inward}")) == 1
  }
}

fn play(moves: [Move]) {
  batch = Batch(8)
  tabs = [open_on_batch(8), open_on_batch(8)]

  apart: Nests = List.filled_by(12, doll => [doll])
  var nests = copy apart, earlier = List<Nests>(), in_use = 0
  var fits = Pairs(), no_way = Pairs()
  for move in moves {
    tab = tabs[in_use]
    match move {
      :put(inner, outer) => {
        shell = nests.first_where(nest => nest.last() == outer) else panic("she isn't empty")
        try_in(tab, batch.name(inner), batch.name(shell[0]))
        tab.click("Hint")
        tab.click("Close her up")
        earlier.push(nests)
        nests = with_put(nests, inner, outer)
        fits.push((inner, outer))
      }
      :move(inner, outer) => {
        try_entry(tab, batch.name(inner), batch.name(outer))
        tab.click("Hint")
        expect_shown(tab, batch, nests)
        tab.click("Close her up")
        earlier.push(nests)
        nests = with_moved(nests, inner, outer)
        fits.push((inner, outer))
      }
      :give_up(inner, outer) => {
        mark_by_hint(tab, batch.name(inner), batch.name(outer))
        no_way.push((inner, outer))
      }
      :read_notebooks => {
        for either in tabs {
          expect read_notebook(either) == reading_of(batch, nests, fits, no_way)
        }
      }
      :take_out(doll) => {
        tab.click("Take out {batch.name(doll)}")
        earlier.push(nests)
        nests = with_taken_out(nests, doll)
      }
      :unpack => {
        tab.click("Unpack all")
        earlier.push(nests)
        nests = apart
      }
      :start_afresh => {
        start_afresh(tab)
        nests = apart
        earlier.clear()
        fits.clear()
        no_way.clear()
      }
      :undo => {
        tab.click("Undo")
        nests = earlier.pop() else panic("there's nothing to undo")
      }
      :reload => {
        tab.reload()
        earlier.clear()
      }
      :switch_tab => {
        in_use = 1 - in_use
        earlier.clear()
      }
    }

    for either in tabs { expect_shown(either, batch, nests) }
    expect tabs[in_use].is_disabled("Undo") == earlier.is_empty()
  }
}

test "two tabs that take turns at the largest batch agree with plain lists" {
  set_time_limit(300s)
  play([
    // The smallest doll goes in the largest, and comes out again.
    :put(11, 0), :take_out(11),
    // A nest is built from both ends, and opened in the middle.
    :put(9, 5), :put(5, 2), :put(6, 1), :put(10, 6), :take_out(5), :undo,
    :switch_tab, :take_out(9), :put(9, 0), :put(11, 7), :unpack, :undo, :undo,
    :switch_tab, :take_out(6), :put(6, 1), :reload, :take_out(10), :undo,
  ])
}

test "so do their notebooks, and the moves that are made from them" {
  set_time_limit(300s)
  play([
    :put(9, 5), :put(5, 2), :put(6, 1), :put(10, 6), :give_up(1, 0), :read_notebooks,
    // One doll leaves the middle of a nest, and another takes the place of her own holder.
    :move(5, 0), :move(10, 1), :give_up(11, 10), :undo, :read_notebooks,
    // She displaces a doll who holds another.
    :switch_tab, :move(11, 0), :give_up(10, 9), :move(9, 0), :undo, :undo, :read_notebooks,
    :unpack, :reload, :read_notebooks,
  ])
}

test "so do two tabs that each start the batch afresh" {
  set_time_limit(300s)
  play([
    :put(9, 5), :put(5, 2), :give_up(1, 0), :start_afresh, :read_notebooks,
    // One wiped mark is made again, and Undo goes back no further than the fresh start.
    :switch_tab, :put(9, 5), :undo, :give_up(11, 10), :reload, :read_notebooks,
    :start_afresh, :switch_tab, :move(10, 1), :read_notebooks,
  ])
}
