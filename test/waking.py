#!/usr/bin/env python3
"""Has the device sleep with the morning check open, and starts the day as soon as it wakes.

A page test can't make the date jump between two of the page's timers.
"""
import json
import os
import tempfile

from chromium import open_tab, serve


def set_clock(day, hour, minute):
    return f"Date.now = () => new Date(2027, 2, {day}, {hour}, {minute}).getTime();"


def expect_texts(tab, selector, texts):
    found = f"[...document.querySelectorAll({selector!r})].map(it => it.textContent.trim())"
    tab.expect_soon(f"JSON.stringify({found}) == JSON.stringify({json.dumps(texts)})")


def start_on_waking(tab, asleep, awake):
    tab.expect_soon("!!document.querySelector('.begin')")
    tab.call("Runtime.evaluate", expression=set_clock(*asleep))
    tab.expect_soon(f"document.body.textContent.includes('runs from {asleep[1]}:{asleep[2]:02}')")

    # No timer can come between these.
    tab.call("Runtime.evaluate", expression=set_clock(*awake) + """
        slider = document.querySelector('input[type=range]');
        slider.value = 40;
        slider.dispatchEvent(new Event('input', {bubbles: true}));
        document.querySelector('.begin button').click();
    """)
    heading = [f"{awake[1]}:{awake[2]:02}", "Clear · 6 guests · battery about 40%"]
    expect_texts(tab, ".scene :is(h2, p)", heading)


with serve(os.environ["SITE"]) as address:
    with tempfile.TemporaryDirectory() as profile, open_tab(profile, address) as tab:
        start_on_waking(tab, asleep=(1, 5, 30), awake=(1, 13, 0))
        expect_texts(tab, ".tonight p", ["6 h of light, with 49 Wh to spare."])
        put_off = ["Washing machine", "Put off", "Flour mill", "Put off"]
        expect_texts(tab, ".timeline li.kind-can_wait :is(b, small)", put_off)

    with tempfile.TemporaryDirectory() as profile, open_tab(profile, address) as tab:
        start_on_waking(tab, asleep=(1, 21, 0), awake=(2, 6, 0))
        tab.click("Chores")
        tab.expect_soon(
            "(text => text.includes('Add a chore') && !text.includes('Put off last time'))"
            "(document.body.textContent)"
        )

print("Each day started when the device woke.")
