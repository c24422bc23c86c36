#!/usr/bin/env python3
"""Visits the page once, and expects it to open again in a new browser with the server gone."""
import os
import tempfile

from chromium import open_tab, serve

with tempfile.TemporaryDirectory() as profile:
    with serve(os.environ["SITE"]) as address, open_tab(profile, address) as tab:
        # The morning check starts at 45%, with a clear sky.
        for label in ["Try a practice day", "Skip to 7:00", "Switch on Freezer"]:
            tab.click(label)
        tab.expect_load("140 of 1,000 W")

        # A slow machine may still be storing the page. This gives up if nothing ever does.
        stored = "Promise.race([navigator.serviceWorker.ready, new Promise(f => setTimeout(f, 2e4))])"
        tab.call("Runtime.evaluate", expression=stored, awaitPromise=True)

    with open_tab(profile, address) as tab:
        tab.expect_load("140 of 1,000 W")

print("The page opened without its server, and the freezer is on.")
