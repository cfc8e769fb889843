import test_tabs { css }
import server/scenarios { TestClient, becomes_true }
import ./account { joined }
import ./invitations
import ./main { play }
import ./pieces
import ./trio { accept_all, offer_to }

with scenarios

// Returns Ann, her piece, and a flute part that she has offered to Bo.
fn offer_flute() -> (TestClient, Text, Text) {
  ann = joined("ann")
  piece = ann.send(Server.pieces.add("Tides"))
  flute = ann.send(Server.ensemble.add(piece, :player, offer_to("BO", "Flute")))
  (ann, piece, flute)
}

test "someone who's invited before they have an account is let in once they accept" {
  play(() => {
    (_, piece, _) = offer_flute()
    bo = joined("bo")
    expect bo.send(Server.ensemble.list(piece)) fails e and e.kind is :not_found
    expect bo.send(Server.invitations.list()).map(it => "{it.title}: {it.name}") == ["Tides: Flute"]
    accept_all(bo)
    expect bo.send(Server.invitations.list()).is_empty()
    expect bo.send(Server.ensemble.list(piece))[0].is_mine
    expect bo.send(Server.ensemble.list(piece))[0].details.email is none
  })
}

test "only the person at the invited address can answer" {
  play(() => {
    ((_, piece, flute), mal) = (offer_flute(), joined("mal"))
    expect mal.send(Server.invitations.list()).is_empty()
    expect mal.send(Server.invitations.answer(piece, flute, each(:accept, :decline))) fails e
      and e.kind is :not_found
  })
}

test "declining or leaving keeps the part, and the old invitation is no way back in" {
  play(() => {
    ((ann, piece, flute), bo) = (offer_flute(), joined("bo"))
    if each(true, false) {
      bo.send(Server.invitations.answer(piece, flute, :decline))
    } else {
      accept_all(bo)
      bo.send(Server.ensemble.leave(piece, flute))
    }

    expect bo.send(Server.invitations.answer(piece, flute, :accept)) fails e
      and e.message == "That invitation has been answered or withdrawn."
    expect ann.send(Server.ensemble.list(piece))[0].details == SeatDetails { name: "Flute" }
  })
}

test "renaming a part keeps its player, and giving it a new address doesn't" {
  play(() => {
    ((ann, piece, flute), bo) = (offer_flute(), joined("bo"))
    accept_all(bo)
    (first, second) = (offer_to("bo", "Flute"), offer_to("bo", "Piccolo"))
    _ = ann.send(Server.ensemble.update(piece, flute, Edit.of(first, second)))
    expect bo.send(Server.pieces.list()).size == 1
    _ = ann.send(Server.ensemble.update(piece, flute, Edit.of(second, offer_to("cy", "Piccolo"))))
    expect bo.send(Server.pieces.list()).is_empty()
  })
}

test "a composer can play in their own piece, which is listed once" {
  play(() => {
    (ann, piece, _) = offer_flute()
    _ = ann.send(Server.ensemble.add(piece, :player, offer_to("ann", "Piano")))
    expect ann.send(Server.ensemble.list(piece)).map(it => it.is_mine) == [false, true]
    expect ann.send(Server.pieces.list()).size == 1
    expect ann.send(Server.ensemble.add(piece, :player, SeatDetails { name: "piano" })) fails e
      and e.message.contains("already a part")
  })
}

test "not even the composer can leave in someone else's place" {
  play(() => {
    (ann, piece, flute) = offer_flute()
    accept_all(joined("bo"))
    expect ann.send(Server.ensemble.leave(piece, flute)) fails e and e.kind is :forbidden
  })
}

test "the composer watches a player accept and leave, and then removes the part" with test_tabs {
  play(() => {
    (ann, bo) = (joined("ann"), joined("bo").open_tab("/"))
    tab = ann.open_tab("/pieces/{ann.send(Server.pieces.add("Tides"))}/ensemble")
    tab.click("Add a part")
    tab.type("Part", "Flute")
    tab.type("Their email", "bo@example.com")
    tab.click("Add")
    expect tab.texts(css(".who")) == ["Invited"] and tab.is_visible("bo@example.com")

    expect becomes_true(15s, () => bo.is_visible("Accept Flute in Tides"))
    bo.click("Accept Flute in Tides")
    expect bo.texts(css(".piece-card .badge")) == ["Flute"]
    expect becomes_true(15s, () => tab.texts(css(".who")) == ["bo"])

    bo.click("Tides")
    bo.click("Ensemble")
    expect not bo.is_visible("Add a part") and not bo.is_visible("bo@example.com")
    bo.click("Leave Flute")
    bo.click("Leave")
    expect bo.is_visible("No pieces yet")
    expect becomes_true(15s, () => tab.texts(css(".who")) == ["Nobody yet"])

    tab.reload()
    tab.click("Remove Flute")
    tab.click("Remove")
    expect tab.count(css(".who")) == 0
  })
}
