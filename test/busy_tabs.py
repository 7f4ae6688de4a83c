#!/usr/bin/env -S python3 -B
"""One window saves while another is busy, and so hasn't heard of it when it saves too."""
import time

from chromium import Browser, Window


def send_while_a_batch_is_cast(browser, first, second):
    second.type_batch(10)
    cast = second.begin_press("Open")
    time.sleep(0.1)
    first.press("Send off 3 nests", "Keep packing")
    cast()
    second.expect_batch(10)
    third = Window(browser)
    third.expect_batch(10)
    for window in first, second, third:
        window.expect_sent({2: 3})


def start_afresh_while_a_batch_is_cast(browser, first, second):
    first.press("Notebook", "Start afresh")
    second.open_batch(9)
    second.press("Send off 9 nests")
    cast = second.begin_press("Next batch")
    time.sleep(0.1)
    first.press("Yes, start afresh")
    cast()
    second.expect_batch(10)
    third = Window(browser)
    third.open_batch(2)
    for window in first, third:
        window.expect_fresh(4)
        window.expect_sent({9: 9})


def send_while_a_batch_is_started_afresh(browser, first, second):
    second.open_batch(8)
    second.press("Show fewest", "Pack them this way", "Notebook", "Start afresh")
    wipe = second.begin_press("Yes, start afresh")
    time.sleep(0.1)
    first.press("Send off 3 nests", "Keep packing")
    wipe()
    second.expect_fresh(12)
    first.expect_sent({2: 3})
    first.open_batch(8)
    for _ in "before a reload", "after one":
        for window in first, second:
            window.expect_fresh(12)
            window.expect_sent({2: 3})
            window.visit()


for slowdown in 1, 4:
    for case in send_while_a_batch_is_cast, start_afresh_while_a_batch_is_cast, send_while_a_batch_is_started_afresh:
        print(f"{case.__name__}, slowed {slowdown} times", flush=True)
        with Browser() as browser:
            first, second = Window(browser), Window(browser)
            first.open_batch(2)
            first.pack("Juno", "Ines")
            second.slow_down(slowdown)
            case(browser, first, second)
