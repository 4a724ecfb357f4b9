import calls { Seen }
import server/access_test { Customer }
import server/scenarios { Reply, TestClient, anonymous }
import server/two_worlds
import ../share/fleece { Heads, Tally }
import ./account { joined, signed_in }
import ./helpers/actions { send_count, set_white, withdraw_count }
import ./helpers/fixture { herd_details, tally }
import ./helpers/readings { place_named, tonight }
import ./herds
import ./leads
import ./main { play }
import ./pastures
import ./people { id_of, invited }
import ./reckoning { Suggestion }
import ./returns

// For a test that has a State and no server.
pub fn a_coordinator() -> Member { Member { id: "julia", herd_id: none, is_coordinator: true } }

// This fails if a user can see or change what's another's, or use what's only for staff. It finds
// each export by itself.
test "each route keeps users apart" with scenarios {
  set_time_limit(5m)
  access_test.run(play_on_commons, set_up_users, [
    :shared("/_calls/account/join"),
    :shared("/_calls/reset/*"),
    :shared("/_calls/board/*"),  // The tests below say what it keeps back, and from whom.
    :shared("/_calls/history/*"),
  ])
}

// The test above lets a `:shared` route send anything. This one plays a scene twice, changing only
// a secret, and fails if any route then sends an outsider something different.
test "only staff can tell what a member's email address is" with scenarios {
  set_time_limit(5m)
  two_worlds.run(play, worlds => {
    (admin, (bo, _)) = (signed_in("admin"), invited("bo"))
    _ = worlds.secretly_either(
      owner: admin,
      outsiders: [bo, anonymous()],
      () => admin.post_call(Server.people.invite("Ann", "ann@example.com", :herder)),
      () => admin.post_call(Server.people.invite("Ann", "amy@example.com", :herder)),
    )

    for outsider in [bo, anonymous()] { answer_suggestion(outsider, admin, made_up_suggestion) }
  })
}

test "a herder can't tell how large another's herd is" with scenarios {
  set_time_limit(5m)
  two_worlds.run(play, worlds => {
    (admin, bo) = (signed_in("admin"), invited("bo"))
    lake = admin.send(Server.pastures.add("Lake"))
    mamani = admin.send(Server.herds.add(herd_details("Mamani", bo.1, lake)))
    send_count(bo.0, mamani, lake, tally(white: 43))
    _ = worlds.secretly_either(
      owner: admin,
      outsiders: [bo.0],
      () => add_short_herd(admin, lake, 40),
      () => add_short_herd(admin, lake, 90),
    )

    // Bo has the three that it's short, and hands one over.
    answer_suggestion(bo.0, admin, tonight(bo.0).reckoning.suggestions[0])
    expect tonight(bo.0).totals.half_confirmed == 1
  })
}

test "a herder can't tell which numbers are waiting for another's herd" with scenarios {
  set_time_limit(5m)
  two_worlds.run(play, worlds => {
    (admin, bo) = (signed_in("admin"), invited("bo"))
    lake = admin.send(Server.pastures.add("Lake"))
    mamani = admin.send(Server.herds.add(herd_details("Mamani", bo.1, lake)))
    quispe = admin.send(Server.herds.add(herd_details("Quispe", none, lake)))
    send_count(bo.0, mamani, lake, tally(white: 43))
    send_count(admin, quispe, lake, tally(white: 37))
    _ = worlds.secretly_either(
      owner: admin,
      outsiders: [bo.0],
      () => set_waiting(admin, quispe, 37),
      () => set_waiting(admin, quispe, 90),
    )

    answer_suggestion(bo.0, admin, tonight(bo.0).reckoning.suggestions[0])
  })
}

fn set_waiting(admin: TestClient, herd_id: Str, white: Heads) -> Reply {
  set_white(admin, herd_id, white, :tomorrow)
  admin.post_call(Server.herds.list())
}

const made_up_suggestion: Suggestion = Suggestion {
  pairing: Pairing { owner_id: "a", finder_id: "b", color: :white },
  animals: 3,
}

// two_worlds can't make up these calls by itself. It compares the replies, refusals included.
fn answer_suggestion(outsider: TestClient, admin: TestClient, suggestion: Suggestion) {
  day = tonight(admin).day
  _ = outsider.post_call(Server.returns.begin(day, Seen.of(suggestion), 1))
  _ = outsider.post_call(Server.leads.rule_out(day, Seen.of(Suggestion {
    ..suggestion,
    animals: 2,
  })))
}

// Adds a herd that should have this many white, and counts three fewer.
fn add_short_herd(admin: TestClient, home_id: Str, white: Heads) -> Reply {
  var details = herd_details("Quispe", none, home_id)
  details.expected.white = white
  herd_id = admin.send(Server.herds.add(details))
  send_count(admin, herd_id, home_id, Tally { ..details.expected, white: white - 3 })
  admin.post_call(Server.herds.list())
}

test "someone with no herd can't tell that the cooperative has any" with scenarios {
  set_time_limit(5m)
  two_worlds.run(play, worlds => {
    admin = signed_in("admin")
    outsiders = [joined("mal"), invited("bo").0, anonymous()]
    _ = worlds.secretly(owner: admin, outsiders: outsiders, () => {
      add_short_herd(admin, admin.send(Server.pastures.add("Lake")), 40)
    })

    for outsider in outsiders { answer_suggestion(outsider, admin, made_up_suggestion) }
  })
}

// List what a lower role may use after `except`, so that a route that's added later is refused too.
const only_for_admins = """
  /_calls/people/* except /_calls/people/list /_calls/people/invite /_calls/people/withdraw
  /_calls/people/set_disabled
  """

// This is called for each of two users, on one server.
fn set_up_users(name: Str) -> Customer {
  (user, signed_out, admin) = (joined(name), joined("old-{name}"), signed_in("admin"))
  expect signed_out.post("/_calls/sign_out", "").status() == 204
  ((clerk, _), (leaver, leaver_id)) =
    (invited("clerk-{name}", :coordinator), invited("left-{name}", :coordinator))
  (neighbor, bystander) = (joined("next-{name}"), joined("by-{name}"))
  commons = place_named(admin, "Commons").id
  _ = admin.send(
    Server.herds.add(herd_details("by-{name} herd", id_of(admin, "by-{name}"), commons))
  )
  play_an_evening(admin, user, neighbor, name)

  Customer {
    people: [user, neighbor],
    staff: [copy admin, copy clerk],  // They may see every user's data.
    staff_only: ["/_calls/people/*", "/_calls/pastures/*", "/_calls/herds/*"],
    refused: [
      (signed_out, "/_calls/account/me"),
      (clerk, only_for_admins),
      // Every id is on the board, so the test wouldn't take one for another user's unless told.
      (bystander, "/_calls/leads/* /_calls/returns/*"),
    ],
    leavers: [(leaver, admin.new_call(Server.people.set_disabled(leaver_id, true)))],
  }
}

// The pastures are everyone's, so both users graze the same one.
fn play_on_commons(scene: fn()) {
  play(() => {
    _ = signed_in("admin").send(Server.pastures.add("Commons"))
    scene()
  })
}

// Gives a herd to this user and one to their neighbor, and takes them through each kind of answer.
fn play_an_evening(admin: TestClient, user: TestClient, neighbor: TestClient, name: Str) {
  herd_id = add_counted_herd(admin, user, name, strays_of(name, -9))
  _ = add_counted_herd(admin, neighbor, "next-{name}", strays_of(name, 9))
  day = tonight(user).day
  user.send(Server.leads.rule_out(day, suggestion_of(user, herd_id)))
  user.send(Server.leads.restore(day, tonight(user).ruled_out[0].id))
  for step in 0..3 {
    user.send(Server.returns.begin(day, suggestion_of(user, herd_id), 2))
    user.send(Server.returns.correct(Seen.of(tonight(user).returns.last() else never), "1"))
    begun = Seen.of(tonight(user).returns.last() else panic("it has just begun"))
    if step == 0 { neighbor.send(Server.returns.confirm(begun)) }
    if step == 1 { neighbor.send(Server.returns.call_off(begun)) }
  }
}

// Each user has colors of their own, so that no suggestion is between the two.
fn strays_of(name: Str, by: Int) -> Tally {
  is_first = name == access_test.names[0]
  fleece.by_color(color => Heads(if (Int(color) < 3) == is_first { 20 + by } else { 20 }))
}

fn add_counted_herd(admin: TestClient, herder: TestClient, name: Str, counted: Tally) -> Text {
  home_id = place_named(admin, "Commons").id
  expected = fleece.by_color(_ => Heads(20))
  details = herds.Details { ..herd_details("{name} herd", id_of(admin, name), home_id), expected }
  herd_id = admin.send(Server.herds.add(details))
  send_count(herder, herd_id, home_id, expected)
  withdraw_count(herder, herd_id)
  send_count(herder, herd_id, home_id, counted)
  herd_id
}

fn suggestion_of(herder: TestClient, herd_id: Str) -> Seen<Suggestion> {
  suggestions = tonight(herder).reckoning.suggestions
  Seen.of(
    suggestions.first_where(it => it.pairing.owner_id == herd_id) else panic("it has no suggestion")
  )
}
