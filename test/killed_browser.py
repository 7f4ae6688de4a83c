#!/usr/bin/env -S python3 -B
"""Chromium can take a minute to write its storage to disk, and is killed sooner than that."""
import time
from concurrent.futures import ThreadPoolExecutor

from chromium import Browser, Window

# Chromium writes to disk within this many seconds of the first save, and then waits about a minute.
FIRST_WRITE = 7

# This is as the last version without a journal saved it, so it mustn't be brought up to date.
OLD_SAVE = (
    '{"current":2,"batches":[[2,{"fits":[{"inner":2,"outer":1,"pose":{"x":60,"y":4,"angle":100}}],'
    '"finds":[],"fewest":2,"best_sent":3,"notebook":{"fits":[{"inner":2,"outer":1,'
    '"pose":{"x":60,"y":4,"angle":100}}],"dead_ends":[]},"fresh_starts":0}]]}'
)


def kill_and_open(browser):
    time.sleep(2)
    browser.kill()
    browser.start()
    return Window(browser)


def expect_nest_and_score(window):
    window.expect_nests("Hana", "Ines holding Juno", "Katya")
    window.expect_sent({2: 3})


def start_afresh_and_kill(browser, window):
    window.press("Notebook", "Start afresh", "Yes, start afresh")
    window = kill_and_open(browser)
    window.expect_fresh(4)
    window.expect_sent({2: 3})


def a_score_and_a_fresh_start(browser):
    window = Window(browser)
    window.open_batch(2)
    window.pack("Juno", "Ines")
    time.sleep(10)
    window.press("Send off 3 nests")
    window = kill_and_open(browser)
    expect_nest_and_score(window)
    start_afresh_and_kill(browser, window)


def an_old_save(browser):
    window = Window(browser, "icon.svg")
    window.run(f"localStorage.setItem('odd-dolls', {OLD_SAVE!r})")
    time.sleep(FIRST_WRITE)
    window.visit()
    expect_nest_and_score(window)
    start_afresh_and_kill(browser, window)


def saves_that_a_busy_tab_hadnt_heard_of(browser):
    first, second = Window(browser), Window(browser)
    first.open_batch(2)
    time.sleep(FIRST_WRITE)
    busy = second.begin("for (const end = Date.now() + 2000; Date.now() < end;); press('Send off 3 nests')")
    first.pack("Juno", "Ines")
    first.press("Send off 3 nests")
    first.close()
    busy()
    window = kill_and_open(browser)
    window.expect_nests("Hana", "Ines holding Juno", "Katya")
    window.expect_sent({1: 3, 2: 3})


def a_score_while_the_next_batch_is_cast(browser):
    window = Window(browser)
    window.open_batch(9)
    time.sleep(FIRST_WRITE)
    window.slow_down(8)
    window.press("Send off 9 nests")
    window.begin_press("Next batch")
    kill_and_open(browser).expect_sent({9: 9})


def run(case):
    with Browser() as browser:
        case(browser)


# They spend most of their time waiting.
with ThreadPoolExecutor(2) as pool:
    list(pool.map(run, [
        a_score_and_a_fresh_start,
        an_old_save,
        saves_that_a_busy_tab_hadnt_heard_of,
        a_score_while_the_next_batch_is_cast,
    ]))
