#!/usr/bin/env python3
"""However a recording fails, Listen says so, and plays from its bar once the cause has gone."""
import struct
from built_server import serving
from chromium import open_tab
from tides import NOT_LOADED, Rehearsal, silence

# The second is far enough into an hour that a browser hasn't fetched it yet.
TAKES = [{"id": n, "start": {"bar": 1, "at": at}} for n, at in enumerate(["0:00", "50:00"])]
STARTS = {"0:01": 0, "50:09": 3008}


def check_recovers(rehearsal, at, reason, mend):
    for _ in range(2):
        rehearsal.listen(at)
        rehearsal.tab.wait_for(lambda: rehearsal.is_told(reason))
        assert rehearsal.readout()[0] == f"{STARTS[at] // 60}:{STARTS[at] % 60:02}.0", rehearsal.readout()
    mend()
    for comment in [at, "0:01"]:
        rehearsal.check_plays_from(STARTS[comment], lambda: rehearsal.listen(comment))
        assert not rehearsal.tab.texts(".toast")


def check_failures(tab):
    rehearsal = Rehearsal(tab, silence(3600), STARTS, takes=TAKES)

    # The server refuses the rest of it.
    rehearsal.check_plays_from(0, lambda: rehearsal.listen("0:01"))
    tab.send("Network.clearBrowserCookies")
    check_recovers(rehearsal, "50:09", NOT_LOADED, rehearsal.sign_in)

    # It was out of reach from the first.
    tab.send("Network.enable")
    tab.send("Network.setBlockedURLs", urls=["*/recordings/*"])
    rehearsal.open()
    check_recovers(rehearsal, "0:01", NOT_LOADED, lambda: tab.send("Network.setBlockedURLs", urls=[]))

    # The browser won't start it.
    rehearsal.audio("pause()")
    rehearsal.audio("play = () => Promise.reject(new DOMException('No', 'NotAllowedError'))")
    mend = lambda: tab.run("delete document.querySelector('audio').play")
    check_recovers(rehearsal, "0:01", "The browser wouldn't start the recording", mend)


def check_unplayable(tab):
    """The server takes an AIFF, which Chromium can't play."""
    form = b"AIFFCOMM" + struct.pack(">IHIH", 18, 1, 8000, 8) + bytes.fromhex("400bfa00000000000000")
    form += b"SSND" + struct.pack(">III", 8008, 0, 0) + bytes(8000)
    with open("take.aiff", "wb") as file:
        file.write(b"FORM" + struct.pack(">I", len(form)) + form)
    rehearsal = Rehearsal(tab, "take.aiff", ["0:01"])
    for _ in range(2):
        tab.wait_for(lambda: rehearsal.is_told(NOT_LOADED))
        rehearsal.dismiss()
        rehearsal.listen("0:01")


with serving(), open_tab() as tab:
    check_failures(tab)
    check_unplayable(tab)
