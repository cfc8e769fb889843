import calls { Edit }
import test_tabs { css }
import server/scenarios { TestClient, becomes_true }
import ./account { joined }
import ./ensemble { SeatDetails }
import ./example
import ./main { play }
import ./trio { offer_to }

with scenarios, test_tabs

// Offers a part of an example to Flo, or takes the offer back.
fn set_offer(composer: TestClient, piece: Str, part: Str, is_offered: Bool) {
  seats = composer.send(Server.ensemble.list(piece))
  was = (seats.first_where(seat => seat.id == part) else panic("no such part")).details
  now = if is_offered { offer_to("flo", was.name) } else { SeatDetails { name: was.name } }
  _ = composer.send(Server.ensemble.update(piece, part, Edit.of(was, now)))
}

test "a press answers the invitation that had the focus, whatever comes or goes above it" {
  set_time_limit(120s)
  (is_same_piece, part) = each((true, "flute"), (false, "flute"), (false, "piano"))
  is_arriving = each(true, false)
  play(() => {
    (ann, flo) = (joined("ann"), joined("flo"))
    (older, newer) = (ann.send(Server.example.add()), ann.send(Server.example.add()))
    other = if is_same_piece { newer } else { older }
    set_offer(ann, newer, "piano", true)
    set_offer(ann, other, part, not is_arriving)
    tab = flo.open_tab("/")
    tab.focus(css(".invitation:last-of-type button.ghost"))
    set_offer(ann, other, part, is_arriving)
    expect becomes_true(15s, () => tab.count(css(".invitation")) == if is_arriving { 2 } else { 1 })

    tab.press("enter")
    left = flo.send(Server.invitations.list()).map(it => (it.piece_id, it.seat_id))
    expect left.size == (if is_arriving { 1 } else { 0 }) and not left.has((newer, "piano"))
  })
}
