"""A rehearsal of the piece in src/trio.tests, with a recording, on its teacher's screen."""
import wave
from built_server import URL, call, cookies

NOT_LOADED = "The recording couldn't be loaded or played."


def silence(seconds):
    with wave.open("sound.wav", "wb") as sound:
        sound.setparams((1, 1, 8000, 0, "NONE", ""))
        sound.writeframes(b"\x80" * round(seconds * 8000))
    return "sound.wav"


class Rehearsal:
    def __init__(self, tab, recording, comments, **timing):
        self.tab, self.piece = tab, call("pieces/add", title="Tides")
        piece = {"piece_id": self.piece}
        call("ensemble/add", **piece, kind="teacher", details={"name": "Coach", "email": "admin@example.com"})
        self.parts = {call("ensemble/add", **piece, kind="player", details={"name": name}): name for name in ["Flute", "Cello", "Piano"]}
        flute, cello, piano = self.parts
        for section in [
            {"name": "Opening", "bars": 4, "tempo": 120, "parts": [flute]},
            {"name": "Dance", "bars": 4, "beats": 3, "tempo": 120, "repeats": 1, "ending_bars": 1, "parts": [flute, cello]},
            {"name": "Lament", "bars": 2, "tempo": 60, "parts": [cello, piano]},
        ]:
            call("sections/add", **piece, section=section)
        self.id = call("rehearsals/add", **piece, details={"title": "Reading", "date": "2027-03-01"})
        for at in comments:
            call("comments/add", **piece, rehearsal_id=self.id, remark={"at": at, "words": "Listen"})
        was = call("rehearsals/get", **piece, id=self.id)["timing"]
        call("rehearsals/retime", **piece, id=self.id, change={"was": was, "now": was | timing})

        self.sign_in()
        self.open()
        tab.choose_file(recording)
        tab.wait_for(lambda: tab.texts("audio"))

    def sign_in(self):
        for cookie in cookies.cookiejar:
            self.tab.send("Network.setCookie", url=URL, name=cookie.name, value=cookie.value, secure=bool(cookie.secure))

    def open(self):
        """The server draws the screen, so this waits until the page's script has called it."""
        self.tab.send("Page.navigate", url=f"{URL}/pieces/{self.piece}/rehearsals/{self.id}")
        self.tab.wait_for(lambda: self.tab.run("performance.getEntriesByType('resource').some(it => it.name.includes('/_calls/'))"))

    def listen(self, at):
        self.tab.click(f'[aria-label="Listen to the comment at {at}"]')

    def pick(self, passage):
        self.tab.click(".passage", passage)

    def comment(self, words):
        """Returns the time that it's saved with, and who gets it."""
        self.tab.click("#new-words")
        self.tab.send("Input.insertText", text=words)
        self.tab.click("form.card button.primary")
        self.tab.wait_for(lambda: words in self.tab.texts(".comment .words"))
        saved = next(it for it in call("comments/list", piece_id=self.piece, rehearsal_id=self.id) if it["remark"]["words"] == words)
        return saved["remark"]["at"], [self.parts[reader["part_id"]] for reader in saved["readers"]]

    def audio(self, member):
        return self.tab.run(f"document.querySelector('audio').{member}")

    def readout(self):
        return self.tab.texts(".readout .clock, .readout strong")

    def is_told(self, words):
        return any(words in toast for toast in self.tab.texts(".toast"))

    def dismiss(self):
        self.tab.run("document.querySelectorAll('.toast button:last-of-type').forEach(it => it.click())")
        self.tab.wait_for(lambda: not self.tab.texts(".toast"))

    def check_plays_from(self, seconds, press):
        """Notes where the sound is each time that it begins or lands, which has to be just there."""
        self.tab.run("""(audio => {
            window.heard = []
            audio.onplaying = audio.onseeked = () => audio.paused || heard.push(audio.currentTime)
        })(document.querySelector('audio'))""")
        press()
        self.tab.wait_for(lambda: self.tab.run("heard.length") and self.audio("currentTime") > seconds + 0.2)
        heard = self.tab.run("heard")
        assert all(seconds <= it < seconds + 1 for it in heard), f"it played from {heard}, and not {seconds}"
