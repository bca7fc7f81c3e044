import server/access_test { Customer }
import server/scenarios { anonymous }
import server/two_worlds
import ../share/helpers { alphabet_of }
import ./account { joined, signed_in }
import ./helpers/steps {
  as_seen, close_round, draft, new_round, opened_copy, opened_round, saving, spell,
}
import ./main { play }
import ./people { invited }
import ./rounds
import ./words

// Everyone works on the same rounds, so this tests the roles: each is refused every route that
// isn't listed for it below, including any that's added later.
test "each role is refused the routes that are above it" with scenarios {
  set_time_limit(5m)
  access_test.run(play, set_up_users, [:shared("/*")])
}

// These play a scene twice, changing only a secret, and fail if any route then sends an outsider
// something different.
test "only a facilitator can tell what a member's email address is" with scenarios {
  set_time_limit(5m)
  two_worlds.run(play, worlds => {
    (admin, (bo, _)) = (signed_in("admin"), invited("bo"))
    _ = worlds.secretly_either(
      owner: admin,
      outsiders: [copy bo, anonymous()],
      () => admin.post_call(Server.people.invite("Ann", "ann@example.com", :speaker)),
      () => admin.post_call(Server.people.invite("Ann", "amy@example.com", :speaker)),
    )

    // The test can't make up these two calls by itself.
    id = new_round(admin)
    for caller in [bo, anonymous(), copy admin] {
      _ = caller.post_call(Server.words.add_list(id, "moon = ŋ a"))
      _ = caller.post_call(Server.rounds.open(as_seen(admin, id)))
    }
  })
}

// Closing is the one call that's meant to tell. The round is a copy of a closed one, whose tallies
// and download anyone may ask for.
test "while a round is open, nobody else can tell what Ann wrote, whatever their role"
    with scenarios {
  set_time_limit(5m)
  two_worlds.run(
    play,
    worlds => {
      (admin, (ann, _)) = (signed_in("admin"), invited("ann"))
      ((bo, _), (cy, _)) = (invited("bo"), invited("cy", :committee))
      closed = steps.closed_round(admin, "moon = ŋ a", ["ŋ|a"])
      id = opened_copy(admin, closed)
      _ = worlds.secretly_either(
        owner: ann,
        outsiders: [copy bo, cy, admin, anonymous()],
        () => ann.post_call(saving(ann, id, 0, "ng|a")),
        () => ann.post_call(saving(ann, id, 0, "|á")),
      )
      spell(bo, id, ["ng|a"])
    },
    except: ["POST /_calls/rounds/close"],
  )
}

test "after closing, nobody else can tell which spelling was Ann's and which was Bo's"
    with scenarios {
  set_time_limit(5m)
  two_worlds.run(play, worlds => {
    (admin, (ann, _), (bo, _)) = (signed_in("admin"), invited("ann"), invited("bo"))
    id = opened_round(admin, "moon = ŋ a")
    _ = worlds.secretly_either(
      owner: ann,
      outsiders: [copy admin],
      () => {
        spell(bo, id, ["ŋ|a"])
        ann.post_call(saving(ann, id, 0, "ng|a"))
      },
      () => {
        spell(bo, id, ["ng|a"])
        ann.post_call(saving(ann, id, 0, "ŋ|a"))
      },
    )
    close_round(admin, id)
  })
}

const not_for_newcomers = """
  /_calls/* except /_calls/account/* /_calls/reset/* /_calls/session /_calls/sign_out
  /_calls/rounds/list
  """

const not_for_speakers = "{not_for_newcomers} /_calls/rounds/one /_calls/spelling/* /_calls/results/of_round /_calls/sheet/of_round /_calls/sheet/altered_words"

const not_for_committee = "{not_for_speakers} /_calls/alphabets/*"

// This is called for each of two users, on one server.
fn set_up_users(name: Str) -> Customer {
  (newcomer, signed_out, admin) = (joined(name), joined("old-{name}"), signed_in("admin"))
  expect signed_out.post("/_calls/sign_out", "").status() == 204
  (speaker, _) = invited("speaker-{name}")
  (committee, _) = invited("committee-{name}", :committee)
  spell(admin, opened_round(admin, "{name} = ŋ a"), ["ng|a"])
  closed = steps.closed_round(admin, "{name} = ŋ a", ["ng|a"])
  _ = draft(admin, closed, alphabet_of(name, "a=a,ŋ=ng"))
  Customer {
    people: [admin],
    refused: [
      (signed_out, "/_calls/account/me"),
      (newcomer, not_for_newcomers),
      (speaker, not_for_speakers),
      (committee, not_for_committee),
    ],
  }
}
