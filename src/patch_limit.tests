// A skipper reports from at most three patches in a day. The page calls a patch a part.
import server/scenarios
import ./cooperative { close, details, report, secretary, skipper, terms, today }
import ./ledger
import ./main { play }
import ./news
import ./reports

test "two skippers' token reports don't flush out a lone boat" with scenarios {
  play(() => {
    fatou = secretary()
    squares = ["A1", "C1", "E1", "G1", "A3", "C3", "E3", "G3", "A5", "C5", "E5", "G5"]
    taken = [skipper(fatou, "ami"), skipper(fatou, "badou")].map(by => {
      squares
        .filter(
          at => by.post_call(Server.reports.send(terms(3), today, details(at, 1))).status() < 300
        )
        .join(" ")
    })

    _ = report(skipper(fatou, "coumba"), "H6", 840)
    close(fatou)
    expect fatou.send(Server.news.of_day(today)).areas.map(it => (it.block.name(), it.kilos)) == []
    expect fatou.send(Server.ledger.of_month(none))?.entries[0].withheld == 846
    expect taken == ["A1 C1 E1", "A1 C1 E1"]
  })
}
