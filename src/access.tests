import calls { Seen }
import server/access_test { Customer }
import server/scenarios { TestClient, anonymous }
import server/two_worlds
import ../share/samples { day, days, scope, work }
import ./main { play }
import ./papers
import ./pastes
import ./people
import ./qualifications
import ./review
import ./jobs
import ./scenes { confirmed, id_of, invited, listed_id, logged, signed_in }

// This fails if a user can see or change what's another's, or use what's only for inspectors. It
// finds each export by itself.
test "each route keeps users apart" with scenarios {
  set_time_limit(5m)
  access_test.run(play, set_up_users, [
    :shared("/_calls/account/join"),
    :shared("/_calls/reset/*"),
  ])
}

// The test above lets a `:shared` route send anything. This one plays a scene twice, changing only
// a secret, and fails if any route then sends an outsider something different.
test "only inspectors can tell what a welder's email address is" with scenarios {
  set_time_limit(5m)
  two_worlds.run(play, worlds => {
    (admin, bo) = (signed_in("admin"), invited("bo"))
    _ = worlds.secretly_either(
      owner: admin,
      outsiders: [bo, anonymous()],
      () => admin.post_call(Server.people.invite("Ann", "ann@example.com", :welder)),
      () => admin.post_call(Server.people.invite("Ann", "amy@example.com", :welder)),
    )
    try_pasting(bo)
  })
}

fn try_pasting(outsider: TestClient) {
  rows = "Ann\tTIG\tStainless steel\t3\t12\t2027-01-15\tA"
  _ = outsider.post_call(Server.pastes.preview(rows))
  _ = outsider.post_call(Server.pastes.save("Binder", rows))
}

test "a welder can't tell from a paste who has an account" with scenarios {
  set_time_limit(5m)
  two_worlds.run(play, worlds => {
    (admin, bo) = (signed_in("admin"), invited("bo"))
    _ = worlds.secretly_either(
      owner: admin,
      outsiders: [bo, anonymous()],
      () => admin.post_call(Server.people.invite("Ann", "a@example.com", :welder)),
      () => admin.post_call(Server.people.invite("Amy", "a@example.com", :welder)),
    )
    try_pasting(bo)
  })
}

test "a welder can't tell what's in another's logbook" with scenarios {
  set_time_limit(5m)
  two_worlds.run(play, worlds => {
    (ann, bo, ivy) = (invited("ann"), invited("bo"), invited("ivy", :inspector))
    ann_id = id_of(ann)
    _ = confirmed(bo, ivy, work("2027-02-01"))
    _ = worlds.secretly_either(
      owner: ann,
      outsiders: [bo, anonymous()],
      () => {
        _ = logged(ann, work("2027-02-10", "Reactor"))
        id = ivy.send(Server.qualifications.enter(ann_id, scope(3, 12), day("2027-01-15"), "A"))
        ivy.post_call(Server.papers.add(id, "Binder", days(["2027-01-20"])))
      },
      () => {
        _ = logged(ann, work("2027-01-20", "Railing"))
        id = ivy.send(Server.qualifications.enter(ann_id, scope(1, 4), day("2026-01-15"), "B"))
        ivy.post_call(Server.papers.add(id, "Card", days(["2026-02-01"])))
      },
    )
    try_pasting(bo)
  })
}

// The worlds above have as many rows as each other, so a count would get past that test. A new
// job's id does hint at the number of rows, which is why the outsiders don't log one here.
test "a welder can't tell whether another has any jobs or qualifications" with scenarios {
  set_time_limit(5m)
  two_worlds.run(
    play,
    worlds => {
      (ann, bo, ivy) = (invited("ann"), invited("bo"), invited("ivy", :inspector))
      ann_id = id_of(ann)
      _ = logged(bo, work("2027-02-01"))
      _ = worlds.secretly(owner: ann, outsiders: [bo, anonymous()], () => {
        _ = confirmed(ann, ivy, work("2027-02-09"))
        _ = ivy.send(Server.qualifications.enter(ann_id, scope(3, 12), day("2027-01-15"), "A"))
        ann.post_call(Server.jobs.log(work("2027-02-10", "Reactor")))
      })
    },
    except: ["POST /_calls/jobs/log"],
  )
}

// List what a lower role may use after `except`, so that a route that's added later is refused too.
const only_for_admins = """
  /_calls/people/* except /_calls/people/list /_calls/people/withdraw /_calls/people/set_disabled
  """

// This is called for each of two users, on one server. If the test can't make an export work, it
// prints a line to add here, and a release waits for that.
fn set_up_users(name: Str) -> Customer {
  (user, signed_out, admin) = (invited(name), invited("old-{name}"), signed_in("admin"))
  expect signed_out.post("/_calls/sign_out", "").status() == 204
  (inspector, leaver) =
    (invited("inspector-{name}", :inspector), invited("left-{name}", :inspector))
  id = inspector.send(
    Server.qualifications.enter(id_of(user), scope(3, 12), day("2027-01-15"), "WQ-{name}")
  )
  inspector.send(Server.papers.add(id, "Card of {name}", days(["2027-01-20"])))
  inspector.send(Server.papers.strike(id, 0, "Smudged, {name}"))
  inspector.send(Server.papers.add(id, "Binder of {name}", days(["2027-01-21"])))
  _ = confirmed(user, inspector, work("2027-02-01", "Rail of {name}"))
  rejected = logged(user, work("2027-02-02", "Tank of {name}"))
  inspector.send(Server.review.reject(Seen.of(rejected), "Porous, {name}"))
  _ = logged(user, work("2027-02-03", "Pipe of {name}"))
  admin.send(Server.people.invite("typo-{name}", "typo-{name}@example.com", :welder))
  admin.send(Server.people.withdraw(listed_id(admin, "typo-{name}")))
  Customer {
    people: [user],
    staff: [copy admin, copy inspector],  // They may see every user's data.
    staff_only: [
      "/_calls/people/*", "/_calls/qualifications/*", "/_calls/review/queue",
      "/_calls/review/confirm", "/_calls/review/confirm_all", "/_calls/review/reject",
      "/_calls/workshop/*", "/_calls/account/give_name", "/_calls/papers/*", "/_calls/pastes/*",
    ],
    refused: [
      (signed_out, "/_calls/account/me"),
      (copy inspector, only_for_admins),
      (inspector, "/_calls/account/give_name"),
    ],
    leavers: [(leaver, admin.new_call(Server.people.set_disabled(id_of(leaver), true)))],
  }
}
