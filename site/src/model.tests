// The handlers stand between the proved rules and the player, and have no claims. So this plays
// the largest batch in two tabs, and compares what both of them show with plain lists of nests.
import test_tabs { BrowserTab, css, open_tab }
import ./batch { Batch }
import ./player { listed_nests, open_batch, score, try_in }

with test_tabs

// Each nest's dolls from the outside in, with the largest nest first.
type Nests = List<List<Int>>

type Move = put(inner: Int, outer: Int) | take_out(doll: Int) | unpack | undo | reload | switch_tab

fn with_put(nests: Nests, inner: Int, outer: Int) -> Nests {
  guest = nests.first_where(nest => nest[0] == inner) else panic("she isn't free")
  nests.filter(nest => nest != guest).map(nest => if nest.has(outer) { nest + guest } else { nest })
}

fn with_taken_out(nests: Nests, doll: Int) -> Nests {
  var parts = Nests()
  for nest in nests {
    if nest.find(doll) is some(depth) {
      parts.push(nest[..depth])
      parts.push(nest[depth..])
    } else {
      parts.push(nest)
    }
  }

  parts.sorted_by(nest => nest[0])
}

fn expect_shown(tab: BrowserTab, batch: Batch, nests: Nests) {
  expect score(tab) == ["{nests.size}", "4"]
  expect listed_nests(tab) == nests.map(nest => nest.map(doll => batch.name(doll)).join(" "))
  expect tab.count(css("#shelves .doll")) == 12
  for nest in nests {
    inward = nest.map(doll => "[data-name={batch.name(doll)}]").join(" + .held > ")
    expect tab.count(css("#nest-{nest[0]} > {inward}")) == 1
  }
}

fn play(moves: [Move]) {
  batch = Batch(8)
  tabs = [open_tab("/"), open_tab("/")]
  for tab in tabs { open_batch(tab, 8) }

  apart: Nests = List.filled_by(12, doll => [doll])
  var nests = copy apart, earlier = List<Nests>(), in_use = 0
  for move in moves {
    tab = tabs[in_use]
    match move {
      :put(inner, outer) => {
        shell = nests.first_where(nest => nest.last() == outer) else panic("she isn't empty")
        try_in(tab, batch.name(inner), batch.name(shell[0]))
        tab.click("Hint")
        tab.click("Close her up")
        earlier.push(nests)
        nests = with_put(nests, inner, outer)
      }
      :take_out(doll) => {
        tab.click("Take out {batch.name(doll)}")
        earlier.push(nests)
        nests = with_taken_out(nests, doll)
      }
      :unpack => {
        tab.click("Unpack all")
        earlier.push(nests)
        nests = apart
      }
      :undo => {
        tab.click("Undo")
        nests = earlier.pop() else panic("there's nothing to undo")
      }
      :reload => {
        tab.reload()
        earlier.clear()
      }
      :switch_tab => {
        in_use = 1 - in_use
        earlier.clear()
      }
    }

    for either in tabs { expect_shown(either, batch, nests) }
    expect tabs[in_use].is_disabled("Undo") == earlier.is_empty()
  }
}

test "two tabs that take turns at the largest batch agree with plain lists" {
  set_time_limit(300s)
  play([
    // The smallest doll goes in the largest, and comes out again.
    :put(11, 0), :take_out(11),
    // A nest is built from both ends, and opened in the middle.
    :put(9, 5), :put(5, 2), :put(6, 1), :put(10, 6), :take_out(5), :undo,
    :switch_tab, :take_out(9), :put(9, 0), :put(11, 7), :unpack, :undo, :undo,
    :switch_tab, :take_out(6), :put(6, 1), :reload, :take_out(10), :undo,
  ])
}
