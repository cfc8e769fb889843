#!/usr/bin/env python3
"""Fills the built server with the largest piece and rehearsal that it allows."""
import json, time, urllib.error
from built_server import call, serving


def refusal(export, **arguments):
    try:
        call(export, **arguments)
    except urllib.error.HTTPError as error:
        return json.load(error)["message"]
    raise AssertionError(f"{export} wasn't refused")


def largest_ensemble():
    """Half of its parts rest throughout, since ruling a part out is what takes longest."""
    piece = call("pieces/add", title="Symphony")
    own = {"name": "Coach", "email": "admin@example.com"}
    call("ensemble/add", piece_id=piece, kind="teacher", details=own)
    parts = [call("ensemble/add", piece_id=piece, kind="player", details={"name": f"Part {n}"}) for n in range(59)]
    assert "up to 60" in refusal("ensemble/add", piece_id=piece, kind="teacher", details=own)
    return piece, parts


def largest_piece():
    piece, parts = largest_ensemble()
    section = {"name": "A", "bars": 20, "repeats": 1, "tempo": 120, "parts": parts[29:]}
    call("sections/add", piece_id=piece, section=section | {"bars": 1, "repeats": 0})
    call("sections/add", piece_id=piece, section=section | {"bars": 79, "repeats": 0})
    for _ in range(98):
        call("sections/add", piece_id=piece, section=section)
    assert "up to 100" in refusal("sections/add", piece_id=piece, section=section)
    return piece


def check_comments(piece, rehearsal):
    comment = {"piece_id": piece, "rehearsal_id": rehearsal, "remark": {"at": "0:00", "until": "600:00", "words": "x" * 2000}}
    ids = [call("comments/add", **comment, entry_id=f"entry {n}") for n in range(500)]
    assert "up to 500" in refusal("comments/add", **comment, entry_id="one more")
    assert call("comments/add", **comment, entry_id="entry 499") == ids[499]

    began = time.monotonic()
    comments = call("comments/list", piece_id=piece, rehearsal_id=rehearsal)
    print(f"listed the comments in {time.monotonic() - began:.2f} s")
    assert [len(comment["readers"]) for comment in comments] == [30] * 500


def check_ticking_all(piece, rehearsal):
    """The player holds every part that rests, and only the last that they hold plays."""
    for seat in call("ensemble/list", piece_id=piece)[1:31]:
        own = seat["details"] | {"email": "admin@example.com"}
        call("ensemble/update", piece_id=piece, id=seat["id"], change={"was": seat["details"], "now": own})
    ids = {"piece_id": piece, "rehearsal_id": rehearsal}
    seen = {comment["id"]: comment["version"] for comment in call("comments/list", **ids)}
    assert call("rehearsals/list", piece_id=piece)[0]["to_do"] == 500

    began = time.monotonic()
    call("ticks/set_all_done", **ids, seen=seen)
    print(f"ticked them all in {time.monotonic() - began:.2f} s")
    assert call("rehearsals/list", piece_id=piece)[0]["to_do"] == 0


def clock(seconds):
    return f"{seconds // 60}:{seconds % 60:02}"


def check_takes(piece, rehearsal):
    """Each take has the last 200 bars, which take longest to find, and a landmark."""
    ids = {"piece_id": piece, "id": rehearsal}
    starts = [{"id": n, "bar": 1941, "pass": 1, "at": clock(n * 300)} for n in range(101)]
    takes = [
        {"id": n, "start": starts[n], "landmarks": [{"id": 200 + n, "bar": 2040, "pass": 2, "at": clock(n * 300 + 200)}]}
        for n in range(100)
    ]
    call("rehearsals/retime", **ids, change={"was": call("rehearsals/get", **ids)["timing"], "now": {"takes": takes[:99]}})
    too_long = starts[99] | {"bar": 1940, "pass": 2}
    assert "20,000 bars" in refusal("rehearsals/mark_take", **ids, mark={"start": too_long}, entry_id="long")

    began = time.monotonic()
    call("rehearsals/mark_take", **ids, mark={"start": starts[99]}, entry_id="last")
    print(f"started the last take in {time.monotonic() - began:.2f} s")
    assert "100 takes" in refusal("rehearsals/mark_take", **ids, mark={"start": starts[100]}, entry_id="more")
    call("rehearsals/retime", **ids, change={"was": call("rehearsals/get", **ids)["timing"], "now": {"takes": takes}})


def check_late_takes(piece):
    """Every comment was given the first take's stop, and was begun in the last of 100."""
    rehearsal = call("rehearsals/add", piece_id=piece, details={"title": "Late", "date": "2027-02-01"})
    ids = {"piece_id": piece, "rehearsal_id": rehearsal}
    remark = {"at": "0:02.9", "words": "x" * 2000, "after_stop": {"first": "0:02.9", "begun": "495:10"}}
    for _ in range(500):
        call("comments/add", **ids, remark=remark)
    check_takes(piece, rehearsal)

    began = time.monotonic()
    comments = call("comments/list", **ids)
    print(f"placed the comments in {time.monotonic() - began:.2f} s")
    assert [comment["remark"]["at"] for comment in comments] == ["495:10"] * 500
    moved = comments[0]["remark"]
    fixed = call("comments/update", **ids, id=comments[0]["id"], change={"was": moved, "now": moved | {"at": "0:01"}})
    assert fixed["at"] == "0:01" and "after_stop" not in fixed
    call("comments/delete", **ids, id=comments[1]["id"], seen=moved)


def check_renumbering(piece, rehearsal):
    ids = {"piece_id": piece, "id": rehearsal}
    first = call("pieces/get", id=piece)["sections"][0]
    call("sections/update", piece_id=piece, id=first["id"], change={"was": first, "now": first | {"is_pickup": True}})

    began = time.monotonic()
    call("rehearsals/use_current_score", **ids, current=call("pieces/get", id=piece)["sections"])
    print(f"renumbered the landmarks in {time.monotonic() - began:.2f} s")
    takes = call("rehearsals/get", **ids)["timing"]["takes"]
    assert [(take["start"]["bar"], take["landmarks"][0]["bar"]) for take in takes] == [(1940, 2039)] * 100


def check_winding_piece():
    """Every bar is a section, and goes back to the top. Six takes hear 20,000 of them."""
    piece, parts = largest_ensemble()
    section = {"name": "A", "bars": 1, "tempo": 240, "parts": parts[29:]}
    top = call("sections/add", piece_id=piece, section=section)
    for _ in range(86):
        call("sections/add", piece_id=piece, section=section | {"back_to": top})
    rehearsal = call("rehearsals/add", piece_id=piece, details={"title": "Again", "date": "2027-03-01"})
    ids = {"piece_id": piece, "id": rehearsal}
    takes = [{"id": n, "start": {"bar": 1, "at": clock(n * 3500)}} for n in range(6)]
    takes[5]["stop"] = clock(20000)
    call("rehearsals/retime", **ids, change={"was": call("rehearsals/get", **ids)["timing"], "now": {"takes": takes}})
    check_comments(piece, rehearsal)
    check_ticking_all(piece, rehearsal)


def main():
    with serving():
        piece = largest_piece()
        rehearsal = call("rehearsals/add", piece_id=piece, details={"title": "All day", "date": "2027-03-01"})
        check_takes(piece, rehearsal)
        check_comments(piece, rehearsal)
        check_ticking_all(piece, rehearsal)
        check_late_takes(piece)
        check_renumbering(piece, rehearsal)
        check_winding_piece()


main()
