// Which calls on a piece each kind of person may make.
import server/scenarios { TestClient, anonymous }
import ./account { joined, signed_in }
import ./ensemble
import ./every_call { Target }
import ./main { play }
import ./trio { Run }

with scenarios

type Role =
  | composer
  | teacher
  | player
  | resting_player
  | invited
  | replaced_teacher
  | player_who_left
  | stranger
  | admin
  | visitor

// Each call works for someone, so a refusal isn't down to its arguments.
table expected(role: Role) -> List<Int> {
  //                  reads, ticking, commenting, leading, composing
  :composer       => [200, 403, 403, 200, 200]
  :teacher        => [200, 403, 200, 200, 403]
  :player         => [200, 200, 403, 403, 403]
  :resting_player => [200, 404, 403, 403, 403]
  :visitor        => [401, 401, 401, 401, 401]
  else            => [404, 404, 404, 404, 404]
}

fn someone(role: Role, run: Run) -> TestClient {
  trio = run.trio
  match role {
    :composer => trio.ann
    :teacher => trio.tess
    :player => trio.flo
    :resting_player => trio.cy
    :invited => {
      trio.invite_teacher("theo")
      joined("theo")
    }
    :replaced_teacher => {
      trio.hand_over(trio.ann.send(Server.ensemble.list(trio.piece))[0].id, "theo")
      trio.tess
    }
    :player_who_left => {
      trio.flo.send(Server.ensemble.leave(trio.piece, trio.flute))
      trio.flo
    }
    :stranger => joined("mal")
    :admin => signed_in("admin")
    :visitor => anonymous()
  }
}

test "each kind of person can make just the calls that their role allows" {
  set_time_limit(120s)
  role = each(Role.all)
  play(() => {
    target = Target(Run())
    who = someone(role, target.run)
    expect target.ticking_all(who).status() == expected(role)[0]
    expect target.run.comments_for(target.run.trio.ann)[0].readers[0].is_done == (role is :player)
    expect target.statuses(who) == expected(role)
  })
}
