#!/usr/bin/env python3
"""Plays recordings from the built server, in Chromium."""
import time
from built_server import serving
from chromium import open_tab
from tides import Rehearsal, silence

TOO_FAR = "The recording doesn't go that far."
LAMENT = 3


def check_stays(rehearsal, readout):
    rehearsal.tab.wait_for(lambda: rehearsal.is_told(TOO_FAR), seconds=10)
    time.sleep(0.3)
    assert rehearsal.audio("paused") and rehearsal.readout() == readout, rehearsal.readout()
    rehearsal.dismiss()


def check_short_recording(tab, seconds, head_start):
    rehearsal = Rehearsal(tab, silence(seconds), ["0:09", "0:19"], lead_in=f"0:{head_start:02}")
    for _ in range(2):
        rehearsal.listen("0:19")
        check_stays(rehearsal, ["0:18.5", "Bar 9"])
    rehearsal.pick(LAMENT)
    check_stays(rehearsal, ["0:18.5", "Bar 9"])
    assert rehearsal.comment("Softer") == ("0:18.5", ["Cello", "Piano"])
    rehearsal.check_plays_from(8 + head_start, lambda: rehearsal.listen("0:09"))


with serving(), open_tab() as tab:
    check_short_recording(tab, 12, head_start=0)
    check_short_recording(tab, 30, head_start=15)
