#!/usr/bin/env python3
"""Plays recordings from the built server, in Chromium."""
import struct, time
from built_server import serving
from chromium import open_tab
from tides import Rehearsal, silence

TOO_FAR = "The recording doesn't go that far."
LAMENT = 3


def check_stays(rehearsal, readout):
    rehearsal.tab.wait_for(lambda: rehearsal.is_told(TOO_FAR), seconds=10)
    time.sleep(0.3)
    assert rehearsal.audio("paused") and rehearsal.readout() == readout, rehearsal.readout()
    rehearsal.dismiss()


def check_short_recording(tab, seconds, head_start):
    rehearsal = Rehearsal(tab, silence(seconds), ["0:09", "0:19"], lead_in=f"0:{head_start:02}")
    for _ in range(2):
        rehearsal.listen("0:19")
        check_stays(rehearsal, ["0:18.5", "Bar 9"])
    rehearsal.pick(LAMENT)
    check_stays(rehearsal, ["0:18.5", "Bar 9"])
    assert rehearsal.comment("Softer") == ("0:18.5", ["Cello", "Piano"])
    rehearsal.check_plays_from(8 + head_start, lambda: rehearsal.listen("0:09"))

    # The browser's own controls take the playhead back from a bar that's too far.
    for control in [f"currentTime = {head_start + 0.5}", "play()"]:
        rehearsal.pick(LAMENT)
        check_stays(rehearsal, ["0:18.5", "Bar 9"])
        rehearsal.audio(control)
        tab.wait_for(lambda: rehearsal.readout()[1:] == ["Bar 1"])


BARS = {"0:01": (0, "Bar 1"), "0:03": (2, "Bar 2"), "0:05": (4, "Bar 3"), "0:09": (8, "Bar 5, 1st time")}


def check_every_bar(tab, recording, seconds, head_start=0):
    """Each bar is played from its start, or else is stayed on with the reason, whatever came before."""
    rehearsal = Rehearsal(tab, recording, BARS, lead_in=f"0:{head_start:02}")
    for at in ["0:09", "0:01", "0:05", "0:05", "0:03", "0:03", "0:09", "0:01"]:
        start, name = BARS[at]
        left = seconds - head_start - start
        if left > 0.5:
            rehearsal.check_plays_from(start + head_start, lambda: rehearsal.listen(at))
            assert not rehearsal.is_told(TOO_FAR)
        elif left > 0:
            rehearsal.listen(at)
            time.sleep(0.7)
            assert rehearsal.readout() == [f"0:{start:02}.0", name] and not rehearsal.is_told(TOO_FAR)
        else:
            rehearsal.listen(at)
            check_stays(rehearsal, [f"0:{start:02}.0", name])



def recorded_by(tab, seconds):
    """A browser's own recording doesn't say how long it is, until its end has been read."""
    sound = tab.run(f"""new Promise(done => {{
        const context = new AudioContext(), tone = new OscillatorNode(context), out = context.createMediaStreamDestination()
        tone.connect(out)
        tone.start()
        const recorder = new MediaRecorder(out.stream), pieces = []
        recorder.ondataavailable = event => pieces.push(event.data)
        recorder.onstop = async () => done([...new Uint8Array(await new Blob(pieces).arrayBuffer())])
        recorder.onstart = () => setTimeout(() => recorder.stop(), {seconds * 1000})
        recorder.start(100)
    }})""")
    with open("take.webm", "wb") as file:
        file.write(bytes(sound))
    return "take.webm"


def cut_off(seconds):
    """A silent MP3 whose first frame says that it lasts half a minute."""
    frame, a_second = b"\xff\xfb\x90\xc0".ljust(417, b"\0"), 44100 / 1152
    frames = round(30 * a_second)
    first = frame[:21] + b"Xing" + struct.pack(">III", 3, frames, frames * len(frame))
    with open("sound.mp3", "wb") as file:
        file.write(first.ljust(len(frame), b"\0") + frame * round(seconds * a_second))
    return "sound.mp3"


with serving(), open_tab() as tab:
    check_short_recording(tab, 12, head_start=0)
    check_short_recording(tab, 30, head_start=15)
    for seconds, head_start in [(4, 0), (4.02, 0), (5, 1), (2, 3)]:
        check_every_bar(tab, silence(seconds), seconds, head_start)
    check_every_bar(tab, recorded_by(tab, 3.2), 3.2)
    check_every_bar(tab, cut_off(3.2), 3.2)
