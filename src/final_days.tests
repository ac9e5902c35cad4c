// Days become final whatever happens to the server or its clock.
import time
import server/scenarios { TestClient, kill, start, wait }
import ./cooperative { busy_day, close, end_of_week, move_clock_to, report, today, withdraw }
import ./ledger
import ./main { play }

fn late_weights(office: TestClient) -> List<Int?> {
  office.send(Server.ledger.of_month(today.year_month()))?.entries.map(it => it.late) else []
}

test "a day becomes final at midnight, or as the server starts if it was down" with scenarios {
  is_down = each(true, false)
  play(() => {
    (fatou, ami) = busy_day()
    close(fatou)
    _ = report(ami, "A1", 50)
    move_clock_to(end_of_week() - 5s)
    expect late_weights(fatou) == [none]
    if is_down { kill() }
    wait(end_of_week() - Clock.now() + 100ms)
    if is_down { start([]) }
    expect late_weights(fatou) == [some(50)]
  })
}

test "a final day stays final if the clock is set back" with scenarios {
  play(() => {
    (fatou, ami) = busy_day()
    close(fatou)
    id = report(ami, "A1", 50)
    move_clock_to(end_of_week())
    move_clock_to(end_of_week() - 1h)
    expect report(ami, "A1", 5) fails e and e.message.contains("week is over")
    expect withdraw(ami, id) fails e and e.message.contains("week is over")
    expect late_weights(fatou) == [some(50)]
  })
}

test "days to come still take late catches and become final, after the clock was far ahead"
    with scenarios {
  play(() => {
    (fatou, ami) = busy_day()
    move_clock_to(end_of_week() + 240h)
    move_clock_to(end_of_week())
    day = time.date(Clock.now())
    _ = report(ami, "A1", 5, day: day)
    close(fatou, day)
    _ = report(ami, "A1", 50, day: day)
    move_clock_to(end_of_week() + 168h)
    expect late_weights(fatou) == [some(50)]
  })
}
