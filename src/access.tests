import calls { Seen }
import time
import server/access_test { Customer }
import server/scenarios { TestClient, anonymous }
import server/two_worlds
import ../share/species { Species }
import ./account
import ./cooperative {
  close, correct, day_before, details, end_of_week, five_skippers, four_skippers, give_notice,
  invited, move_clock_to, open_day, report, secretary, signed_in, skipper, terms, today, withdraw,
  yesterday,
}
import ./main { play }
import ./news
import ./office
import ./people
import ./reports
import ./notices

// This fails if a user can see or change what's another's, or use what's only for staff. It finds
// each export by itself. What the app is meant to share is listed here.
test "each route keeps users apart" with scenarios {
  set_time_limit(5m)
  access_test.run(play, set_up_users, [
    :shared("/_calls/account/join"),
    :shared("/_calls/reset/*"),
    :shared("/_calls/fleet/list"),
    :shared_reply("/_calls/news/*"),
  ])
}

// The test above lets a `:shared` route send anything. This one plays a scene twice, changing only
// a secret, and fails if any route then sends an outsider something different.
test "only staff can tell what a member's email address is" with scenarios {
  set_time_limit(5m)
  two_worlds.run(play, worlds => {
    admin = signed_in("admin")
    bo = skipper(admin, "bo")
    _ = worlds.secretly_either(
      owner: admin,
      outsiders: [bo, anonymous()],
      () => admin.post_call(Server.people.invite("Ann", "ann@example.com", :member)),
      () => admin.post_call(Server.people.invite("Ann", "amy@example.com", :member)),
    )
    use_reports(bo)
  })
}

test "nobody else can tell where a skipper has reported" with scenarios {
  set_time_limit(5m)
  two_worlds.run(play, worlds => {
    fatou = secretary()
    (ami, badou) = (skipper(fatou, "ami"), skipper(fatou, "badou"))
    _ = worlds.secretly_either(
      owner: ami,
      outsiders: [copy badou, fatou, signed_in("admin"), anonymous()],
      () => ami.post_call(Server.reports.send(terms(3), today, details("C3", 120))),
      () => ami.post_call(Server.reports.send(terms(3), today, details("H8", 120))),
    )
    use_reports(badou)
  })
}

// Badou is in C3 and Coumba in D4, so Ami's report decides what closing the day would publish:
// C3–D4 if she's in C3, a wider area if she's in E3, and nothing if she's in H8. Closing is meant
// to tell, so it's left out, but being refused a closing mustn't.
test "nobody can tell what an open day's areas would be" with scenarios {
  set_time_limit(5m)
  elsewhere = each("E3", "H8")
  two_worlds.run(play, except: ["POST /_calls/office/close"], scene: worlds => {
    fatou = secretary()
    (ami, badou, coumba) =
      (skipper(fatou, "ami"), skipper(fatou, "badou"), skipper(fatou, "coumba"))
    _ = (report(badou, "C3", 10, day: yesterday), report(coumba, "D4", 20, day: yesterday))
    out_of_date = Seen.of(open_day(fatou, yesterday))
    _ = worlds.secretly_either(
      owner: ami,
      outsiders: [copy badou, copy fatou],
      () => ami.post_call(Server.reports.send(terms(3), yesterday, details("C3", 120))),
      () => ami.post_call(Server.reports.send(terms(3), yesterday, details(elsewhere, 120))),
    )
    expect fatou.post_call(Server.office.close(out_of_date)).contains("changed since you saw it")
    use_reports(badou)
  })
}

// Closing is left out here too, since it tells the secretary the day's weight.
test "nobody else can tell what a report weighs while its day is open" with scenarios {
  set_time_limit(5m)
  two_worlds.run(play, except: ["POST /_calls/office/close"], scene: worlds => {
    (fatou, admin) = (secretary(), signed_in("admin"))
    (ami, badou, coumba, dior) = four_skippers(fatou)
    _ = (report(ami, "C3", 120), report(badou, "D4", 75), report(coumba, "C4", 40))
    out_of_date = Server.office.close(Seen.of(open_day(fatou)))
    _ = worlds.secretly_either(
      owner: dior,
      outsiders: [ami, copy badou, coumba, copy fatou, copy admin],
      () => dior.post_call(Server.reports.send(terms(3), today, details("H8", 310))),
      () => dior.post_call(Server.reports.send(terms(3), today, details("H8", 900))),
    )
    for staff in [fatou, admin] {
      expect staff.post_call(out_of_date).contains("changed since you saw it")
    }

    use_reports(badou)
  })
}

test "a published area doesn't tell anyone which of its squares a boat was in" with scenarios {
  set_time_limit(5m)
  two_worlds.run(play, worlds => {
    fatou = secretary()
    (ami, badou, coumba) =
      (skipper(fatou, "ami"), skipper(fatou, "badou"), skipper(fatou, "coumba"))
    _ = (report(badou, "C3", 10, day: yesterday), report(coumba, "C3", 20, day: yesterday))
    _ = worlds.secretly_either(
      owner: ami,
      outsiders: [copy badou, copy fatou],
      () => ami.post_call(Server.reports.send(terms(3), yesterday, details("C3", 120))),
      () => ami.post_call(Server.reports.send(terms(3), yesterday, details("D4", 120))),
    )
    close(fatou, yesterday)
    expect badou.send(Server.news.of_day(yesterday)).areas.size == 1
    use_reports(badou)
  })
}

test "members can't tell where a withheld catch was, or how heavy" with scenarios {
  set_time_limit(5m)
  two_worlds.run(play, worlds => {
    fatou = secretary()
    (ami, badou) = (skipper(fatou, "ami"), skipper(fatou, "badou"))
    _ = worlds.secretly_either(
      owner: ami,
      outsiders: [copy badou],
      () => ami.post_call(Server.reports.send(terms(3), yesterday, details("A1", 120, :grouper))),
      () => ami.post_call(Server.reports.send(terms(3), yesterday, details("H8", 900, :octopus))),
    )
    close(fatou, yesterday)
    use_reports(badou)
  })
}

// She's told each species' weight too, so Coumba lands whichever of the two Ami doesn't.
test "the secretary, who is told how much was withheld, can't tell where it was" with scenarios {
  set_time_limit(5m)
  two_worlds.run(play, worlds => {
    fatou = secretary()
    (ami, badou, coumba) =
      (skipper(fatou, "ami"), skipper(fatou, "badou"), skipper(fatou, "coumba"))
    _ = report(badou, "A1", 10, day: yesterday)
    _ = worlds.secretly_either(
      owner: ami,
      outsiders: [copy badou, copy fatou],
      () => {
        _ = report(coumba, "E5", 120, :octopus, day: yesterday)
        ami.post_call(Server.reports.send(terms(3), yesterday, details("A1", 120, :grouper)))
      },
      () => {
        _ = report(coumba, "E5", 120, :grouper, day: yesterday)
        ami.post_call(Server.reports.send(terms(3), yesterday, details("H8", 120, :octopus)))
      },
    )
    close(fatou, yesterday)
    use_reports(badou)
  })
}

test "nobody else can tell which kind of notice a skipper gave" with scenarios {
  set_time_limit(5m)
  two_worlds.run(play, worlds => {
    fatou = secretary()
    (ami, badou) = (skipper(fatou, "ami"), skipper(fatou, "badou"))
    _ = worlds.secretly_either(
      owner: ami,
      outsiders: [copy badou, fatou, signed_in("admin")],
      () => ami.post_call(Server.notices.give(today, today, :stayed_ashore)),
      () => ami.post_call(Server.notices.give(today, today, :caught_nothing)),
    )
    use_reports(badou)
  })
}

// In the second world, T's late catch is another one, or there are none and S stayed ashore.
test "until a day is final, nobody else can tell anything about its late catches" with scenarios {
  set_time_limit(5m)
  has_any = each(true, false)
  two_worlds.run(play, worlds => {
    (fatou, admin) = (secretary(), signed_in("admin"))
    five = five_skippers(fatou)
    withdraw_an_invitation(fatou)
    _ = five.start_monday()
    close(fatou)
    outsiders = [fatou, admin, copy five.p, copy five.q, copy five.r]
    sent = worlds.secretly_either(
      owner: five.t,
      outsiders: outsiders,
      () => {
        _ = report(five.s, "H8", 60)
        five.t.post_call(Server.reports.send(terms(3), today, details("C3", 500)))
      },
      () => {
        if not has_any {
          return five.s.post_call(Server.notices.give(today, today, :stayed_ashore))
        }

        _ = report(five.s, "H8", 60)
        five.t.post_call(Server.reports.send(terms(3), today, details("A8", 900, :octopus)))
      },
    )
    for outsider in outsiders {
      expect outsider.post_call(Server.reports.one(today, sent.text_at("id"))).status() == 404
    }

    use_reports(five.p)
    move_clock_to(end_of_week() - 1h)
  })
}

test "a final day tells the secretary only its late weight, and members nothing" with scenarios {
  set_time_limit(5m)
  is_secretary = each(true, false)
  two_worlds.run(play, worlds => {
    fatou = secretary()
    (ami, badou) = (skipper(fatou, "ami"), skipper(fatou, "badou"))
    withdraw_an_invitation(fatou)
    use_reports(badou)
    close(fatou)
    other = details("A8", if is_secretary { 500 } else { 900 }, :octopus)
    _ = worlds.secretly_either(
      owner: ami,
      outsiders: [if is_secretary { fatou } else { badou }],
      () => ami.post_call(Server.reports.send(terms(3), today, details("C3", 500))),
      () => ami.post_call(Server.reports.send(terms(3), today, other)),
    )
    move_clock_to(end_of_week())
  })
}

// The tests above can't make up a square, so they copy these calls. One report is left, and a
// notice.
fn use_reports(by: TestClient) {
  give_notice(by, :caught_nothing, day: time.Date { ..day_before, day: 26 })
  _ = report(by, "C4", 70)
  id = report(by, "C3", 50)
  correct(by, id, details("C3", 50), details("D3", 60))
  withdraw(by, id)
}

// A scene that skips a week can't make up this call either.
fn withdraw_an_invitation(by: TestClient) {
  by.send(Server.people.invite("Bo", "bo@example.com", :member))
  bo = copy (by.send(Server.people.list()).first_where(it => it.is_invited)
    else panic("Bo is invited"))
  by.send(Server.people.withdraw(bo.id))
}

// List what a lower role may use after `except`, so that a route that's added later is refused too.
const only_for_admins = """
  /_calls/people/* except /_calls/people/list /_calls/people/invite /_calls/people/withdraw
  /_calls/people/set_disabled
  """

// This is called for each of two users, on one server. If the test can't make an export work, it
// prints a line to add here, and a release waits for that.
fn set_up_users(name: Str) -> Customer {
  admin = signed_in("admin")
  (user, signed_out) = (skipper(admin, name), invited("old-{name}").0)
  expect signed_out.post("/_calls/sign_out", "").status() == 204
  ((clerk, _), (leaver, leaver_id)) =
    (invited("clerk-{name}", :secretary), invited("left-{name}", :secretary))

  // A day can only be closed once, so each user has their own.
  day = if name == access_test.names[0] { yesterday } else { day_before }
  for species in Species.all { _ = report(user, "C3", 40, species, day: day) }
  use_reports(user)
  changed = user.post_call(Server.account.change_password("a-password", "a-password"))
  close(admin, day)
  Customer {
    people: [user.with_login(changed)],
    staff: [copy admin, copy clerk],  // They may see every user's data.
    staff_only: [
      "/_calls/people/*",
      "/_calls/office/*",
      "/_calls/ledger/*",
      "/_calls/roll_call/*",
      "/_calls/fleet/* except /_calls/fleet/list",
    ],
    refused: [(signed_out, "/_calls/account/my_name"), (clerk, only_for_admins)],
    leavers: [(leaver, admin.new_call(Server.people.set_disabled(leaver_id, true)))],
  }
}
