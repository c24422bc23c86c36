#!/usr/bin/env python3
"""Kills a real Chromium just after a tap, and expects the page to remember that tap.

Run it from the project's top. It takes about two minutes.
"""
import subprocess
import sys
import tempfile
import time

sys.path.insert(0, "test")
from chromium import open_tab, serve

subprocess.run(["stet", "build"], check=True)

with tempfile.TemporaryDirectory() as profile, serve("site/tmp/site") as address:
    with open_tab(profile, address, kill=True) as tab:
        tab.click("Try a practice day")
        tab.click("Skip to 7:00")

        # This lets those taps reach the disk, so the last one has an older save to replace.
        time.sleep(65)
        tab.click("Switch on Freezer")
        tab.expect_load("140 of 1,000 W")

    with open_tab(profile, address, kill=True) as tab:
        tab.expect_load("140 of 1,000 W")

print("The page remembered that the freezer is on.")
