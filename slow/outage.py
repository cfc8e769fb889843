#!/usr/bin/env python3
"""Listens through a long outage. It takes over two minutes. From the project's top: stet build && slow/outage.py"""
import os, sys, tempfile, time

sys.path.insert(0, os.path.abspath("test"))
os.environ.update(PROGRAM=os.path.abspath("tmp/main"), PORT="8091", URL="http://127.0.0.1:8091", SKIP_FILE="/dev/stderr")
from built_server import serving
from chromium import open_tab
from tides import NOT_LOADED, Rehearsal, silence

takes = [{"id": n, "start": {"bar": 1, "at": at}} for n, at in enumerate(["0:00", "40:00"])]
with tempfile.TemporaryDirectory() as folder:
    os.chdir(folder)
    with open_tab() as tab:
        with serving():
            rehearsal = Rehearsal(tab, silence(3600), ["0:01", "40:09"], takes=takes)
            rehearsal.check_plays_from(0, lambda: rehearsal.listen("0:01"))
        rehearsal.listen("40:09")
        time.sleep(45)
        was_told = rehearsal.is_told(NOT_LOADED)
        with serving():
            time.sleep(30)
            rehearsal.check_plays_from(0, lambda: rehearsal.listen("0:01"))
            rehearsal.check_plays_from(2408, lambda: rehearsal.listen("40:09"))
            assert was_told and not rehearsal.is_told(NOT_LOADED)

            # Now the request for the rest of it is never answered, though a new one would be.
            rehearsal = Rehearsal(tab, "sound.wav", ["40:09"], takes=takes)
            tab.send("Fetch.enable", patterns=[{"urlPattern": "*/recordings/*"}])
            rehearsal.listen("40:09")
            tab.wait_for(lambda: rehearsal.is_told(NOT_LOADED), seconds=40)
            tab.send("Fetch.enable", patterns=[{"urlPattern": "*/nothing"}])
            rehearsal.check_plays_from(2408, lambda: tab.click(".toast button"))
print("passed")
