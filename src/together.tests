// What happens when people act at the same time, and when the server or the network fails.
import calls { Edit, Seen }
import tasks
import server/scenarios { TestClient, kill, power_loss, set_disk_fault, start, stored_rows }
import ../share/merging { Kilos }
import ./cooperative {
  agree_on, busy_day, close, details, end_of_week, give_notice, invited, move_clock_to, open_day,
  own_weights, remove_from_fleet, report, secretary, skipper, terms, today,
}
import ./fleet
import ./ledger
import ./main { play }
import ./news
import ./office
import ./reports

// Returns the weight that was in time.
fn try_to_report(by: TestClient, kilos: Kilos) -> Int {
  if by.send(Server.reports.send(terms(3), today, details("C3", kilos))).is_late {
    0
  } else {
    kilos
  }
}

// Keeps reading the day's figures and closing it, as the secretary would, until that works.
fn close_despite_changes(by: TestClient) {
  loop {
    close(by) catch refusal {
      expect refusal.message.contains("changed since you saw it")
      continue
    }

    return
  }
}

test "a report that races the closing is either counted or late" with scenarios {
  set_time_limit(3m)
  play(() => {
    fatou = secretary()
    crew = ["ami", "badou", "coumba"].map(name => skipper(fatou, name))
    _ = report(crew[0], "C3", 100)

    simulate(only: [], () => {
      accepted = tasks.map_index(4, i => {
        if i < 3 { return try_to_report(crew[i], 1 << i) }
        close_despite_changes(fatou)
        0
      })

      entry =
        copy (fatou.send(Server.ledger.of_month(none)) else panic("there are reports")).entries[0]
      expect entry.landed == 100 + accepted.sum()
        and entry.published + entry.withheld == entry.landed
      expect entry.published == if accepted[1] > 0 and accepted[2] > 0 { entry.landed } else { 0 }

      move_clock_to(end_of_week())
      month = fatou.send(Server.ledger.of_month(none)) else panic("there are reports")
      expect month.entries[0].late == 7 - accepted.sum()
      expect month.by_species[0].kilos == entry.landed
        and month.by_species.sum(it => it.kilos) == 107
    })
  })
}

test "a day isn't shown as final without a late catch that's still being saved" with scenarios {
  play(() => {
    (fatou, ami) = busy_day()
    close(fatou)
    move_clock_to(end_of_week() - 3s)
    sending = Server.reports.send(terms(3), today, details("A1", 50))
    set_disk_fault(:slow(3s))
    _ = tasks.map_index(2, i => {
      if i == 0 {
        expect ami.send(sending).is_late
      } else {
        for _ in 0..40 {
          expect fatou.send(Server.ledger.of_month(none))?.entries[0].late is none | some(50)
          _ = tasks.sleep(250ms)
        }
      }
    })

    set_disk_fault(:ok)
    expect fatou.send(Server.ledger.of_month(none))?.entries[0].late == 50
  })
}

// A correction leaves the day's figures as they were, so the closing always goes through.
test "a correction that races the closing is either published or refused" with scenarios {
  set_time_limit(3m)
  play(() => {
    fatou = secretary()
    (ami, badou) = (skipper(fatou, "ami"), skipper(fatou, "badou"))
    agree_on(fatou, 3, 2)
    (id, _) = (report(ami, "H8", 100), report(badou, "C3", 20))
    moving = Server.reports.correct(today, id, Edit.of(details("H8", 100), details("C3", 130)))
    closing = Server.office.close(Seen.of(open_day(fatou)))

    simulate(only: [], () => {
      replies = tasks.map_index(2, i => if i == 0 {
        ami.post_call(moving)
      } else {
        fatou.post_call(closing)
      })

      is_moved = replies[0].status() < 300
      expect replies[1].status() < 300 and (is_moved or replies[0].contains("has closed that day"))

      published = ami.send(Server.news.of_day(today))
      expect published.areas.sum(area => area.kilos) == if is_moved { 150 } else { 0 }
      expect replies[1].body == if is_moved { "150" } else { "120" }
      expect published.own_squares.map(it => "{it}") == [if is_moved { "C3" } else { "H8" }]
    })
  })
}

test "a report that races a lowering of the agreed number keeps its promise, or is refused"
    with scenarios {
  set_time_limit(3m)
  play(() => {
    fatou = secretary()
    ami = skipper(fatou, "ami")
    sending = Server.reports.send(terms(3), today, details("C3", 100))
    lowering = Server.office.set_agreed_boats(Edit.of(3, 2))

    simulate(only: [], () => {
      replies = tasks.map_index(2, i => if i == 0 {
        ami.post_call(sending)
      } else {
        fatou.post_call(lowering)
      })

      expect replies[1].status() < 300
      if replies[0].status() < 300 {
        expect open_day(fatou).turnout.least_boats == 3
      } else {
        expect replies[0].contains("has just been lowered") and stored_rows("reports").is_empty()
      }
    })
  })
}

test "of a report and a correction that race for a skipper's third part, one is taken"
    with scenarios {
  set_time_limit(3m)
  play(() => {
    ami = skipper(secretary(), "ami")
    (id, _, _) = (report(ami, "A1", 10), report(ami, "B2", 10), report(ami, "C1", 10))
    sending = Server.reports.send(terms(3), today, details("E1", 10))
    moving = Server.reports.correct(today, id, Edit.of(details("A1", 10), details("G1", 10)))

    simulate(only: [], () => {
      replies =
        tasks.map_index(2, i => if i == 0 { ami.post_call(sending) } else { ami.post_call(moving) })
      expect replies.count(reply => reply.status() < 300) == 1
      expect replies.count(reply => reply.contains("at most 3 parts")) == 1
    })
  })
}

test "a notice that races its skipper's report and the closing never stays beside it"
    with scenarios {
  set_time_limit(3m)
  play(() => {
    fatou = secretary()
    ami = skipper(fatou, "ami")
    _ = report(skipper(fatou, "badou"), "C3", 100)

    simulate(only: [], () => {
      _ = tasks.map_index(3, i => match i {
        0 => give_notice(ami, :caught_nothing) catch refusal {
          expect refusal.message.contains("reported a catch")
        }
        1 => { _ = report(ami, "C3", 20) }
        else => close_despite_changes(fatou)
      })

      expect stored_rows("notices").is_empty()
      expect stored_rows("reports").size + stored_rows("late_catches").size == 2
    })
  })
}

test "of two people who close a day at once, one is told that it's done" with scenarios {
  set_time_limit(3m)
  play(() => {
    closers = [secretary(), invited("gora", :secretary).0]
    _ = report(skipper(closers[0], "ami"), "C3", 100)
    seen = Seen.of(open_day(closers[0]))

    simulate(only: [], () => {
      replies = tasks.map_index(2, i => closers[i].post_call(Server.office.close(seen)))
      expect replies.count(reply => reply.status() < 300) == 1
      expect replies.count(reply => reply.contains("That day has already been closed.")) == 1
    })
  })
}

test "a report that's sent again after a crash is counted once" with scenarios {
  play(() => {
    fatou = secretary()
    ami = skipper(fatou, "ami")
    same_call = ami.with_header("idempotency-key", "k1")
    _ = report(same_call, "C3", 100)
    kill()
    start([])
    _ = report(same_call, "C3", 100)
    expect open_day(fatou).turnout.reports == 1 and own_weights(ami) == [(today, 100)]
  })
}

test "whatever fails as a day is closed, it's closed whole or not at all" with scenarios {
  set_time_limit(3m)
  play(() => {
    (fatou, ami) = busy_day()
    closing = Server.office.close(Seen.of(open_day(fatou)))
    simulate(() => { _ = fatou.post_call(closing) })

    if stored_rows("closed_days").is_empty() { expect fatou.send(closing) == 1_376 }
    expect ami.send(Server.news.of_day(today)).areas.map(area => area.kilos) == [1_000, 299]
  })
}

test "a closed day outlasts a power cut, and changes to the fleet" with scenarios {
  play(() => {
    (fatou, ami) = busy_day()
    close(fatou)
    published = ami.send(Server.news.of_day(today))
    power_loss()
    start([])
    expect ami.send(Server.reports.send(terms(3), today, details("A1", 5))).is_late

    for boat in fatou.send(Server.fleet.list()) { _ = remove_from_fleet(fatou, boat.id) }
    expect ami.send(Server.news.of_day(today)) == published
  })
}
