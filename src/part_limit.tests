// A skipper reports from at most three parts in a day.
import calls { Edit, Seen }
import test_tabs { css }
import server/backend
import server/private_rows { Private }
import server/saved_state
import server/scenarios
import ../share/grid { Square }
import ../share/merging { Catch }
import ./access
import ./cooperative {
  close, correct, details, fill_in, report, second_skipper, secretary, skipper, terms, today,
  withdraw, yesterday,
}
import ./ledger
import ./main { play }
import ./model { keeps_to_three_parts }
import ./news
import ./reports { Details }
import ./state { Boat, Report, Skipper, State }

const too_many_parts =
  "You can report from at most 3 parts in a day. A part is 2 by 2 squares, such as A1–B2."

test "two skippers' token reports don't flush out a lone boat" with scenarios {
  play(() => {
    fatou = secretary()
    squares = ["A1", "C1", "E1", "G1", "A3", "C3", "E3", "G3", "A5", "C5", "E5", "G5"]
    taken = [skipper(fatou, "ami"), skipper(fatou, "badou")].map(by => {
      squares
        .filter(
          at => by.post_call(Server.reports.send(terms(3), today, details(at, 1))).status() < 300
        )
        .join(" ")
    })

    _ = report(skipper(fatou, "coumba"), "H6", 840)
    close(fatou)
    expect fatou.send(Server.news.of_day(today)).areas.map(it => (it.block.name(), it.kilos)) == []
    expect fatou.send(Server.ledger.of_month(none))?.entries[0].withheld == 846
    expect taken == ["A1 C1 E1", "A1 C1 E1"]
  })
}

// README.md warns of this.
test "three well-placed token reports still get a lone boat published almost anywhere" {
  var tokens = List<Catch>()
  for boat_id in ["jamm", "ndar"] {
    for at in ["C3", "E3", "C5"] {
      tokens.push(Catch { boat_id, part: grid.square(at).part(), species: :bonga, kilos: 1 })
    }
  }

  part = grid.Part { column: each(0..4), row: each(0..4) }
  lone = Catch { boat_id: "teranga", part, species: :grouper, kilos: 840 }
  expect (merging.summarize(tokens + [lone], 3).withheld_kilos >= 840)
    == (part == grid.square("H8").part())
}

test "a fourth part is refused, for that skipper and that day alone" with scenarios, test_tabs {
  play(() => {
    fatou = secretary()
    (ami, badou) = (skipper(fatou, "ami"), second_skipper(fatou, "badou", "ami"))
    for at in ["A1", "C1", "E1"] { _ = report(ami, at, 10) }

    tab = ami.open_tab("/report")
    fill_in(tab, "Thiof", "30", "G1")
    tab.click("Send report")
    expect tab.texts(css(".form-error")) == [too_many_parts]
    expect tab.is_checked("Thiof") and tab.is_checked("G1")
    expect tab.value("How many kilograms?") == "30"

    _ = report(ami, "B2", 10)
    tab.type("Day of the catch", "{yesterday}")
    tab.click("Send report")
    expect tab.texts(css(".sent :is(div, strong)")) == ["Thiof in G1", "30 kg"]
    expect report(badou, "G1", 10) succeeds
  })
}

test "a refused report is still in the form after a look at the logbook" with scenarios, test_tabs {
  typed = each("1250", "1 250")
  play(() => {
    ami = skipper(secretary(), "ami")
    for at in ["A1", "C1", "E1"] { _ = report(ami, at, 10) }
    tab = ami.open_tab("/report")
    fill_in(tab, "Thiof", typed, "G1")
    tab.click("Send report")
    expect tab.texts(css(".form-error")) == [too_many_parts]
    tab.click("Logbook")
    tab.back()
    expect tab.value("How many kilograms?") == "1250" and tab.is_checked("G1")
  })
}

test "moving or withdrawing a part's last report frees its place" with scenarios, test_tabs {
  play(() => {
    ami = skipper(secretary(), "ami")
    [_, in_b2, in_c1, in_e1] =
      ["A1", "B2", "C1", "E1"].map(at => report(ami, at, 10)) else panic("there are four")

    tab = ami.open_tab("/logbook/{today}/{in_b2}?lang=fr")
    tab.click("G1")
    tab.click("Enregistrer")
    expect tab.has_text(css(".form-error"), "3 secteurs au plus") and tab.is_checked("G1")
    expect ami.send(Server.reports.one(today, in_b2)).details == details("B2", 10)

    correct(ami, in_e1, details("E1", 10), details("G1", 10))
    expect report(ami, "H8", 10) fails e and e.message == too_many_parts
    withdraw(ami, in_c1)
    expect report(ami, "H8", 10) succeeds
  })
}

test "the form outlines each part around its own four squares" with scenarios, test_tabs {
  set_time_limit(2m)
  play(() => {
    tab = skipper(secretary(), "ami").open_tab("/report")
    tab.resize(360, 800)
    (outlines, squares) =
      (tab.bounding_boxes(css(".parts > *")), tab.bounding_boxes(css(".square")))
    names = tab.texts(css(".square"))
    expect outlines.size == 16 and squares.size == 64
    for i, box in squares {
      part = grid.square(names[i]).part()
      expect outlines.count(outline => outline.overlaps(box)) == 1
      expect outlines[part.row * 4 + part.column].overlaps(box)
    }
  })
}

// ## Generated steps

// With only six parts, steps often come back to the same one.
type NearSquare = Square where it.column < 6 and it.row < 4
type Step = send(NearSquare) | correct(which: u8, to: NearSquare) | withdraw(which: u8)
type Saved = List<NearSquare> where it.size <= 12

// Takes the step as Ami, and returns the squares that she'd have if it were accepted.
fn attempt(step: Step, edit db: State, edit tx: backend.Tx) -> List<Square> {
  ami = backend.fake_user("ami")
  own = copy reports.setup(ami, db, tx.now).days[0].reports
  var wanted = own.map(it => it.details.square)
  match step {
    :send(square) => {
      wanted.push(square)
      _ = reports.send(ami, edit db, edit tx, terms(3), today, Details {
        species: :bonga,
        kilos: 1,
        square,
      }) catch refusal {
        expect refusal is calls.CallError(e) and e.kind is :invalid
      }
    }
    :correct(which, square) if not own.is_empty() => {
      at = Int(which) % own.size
      wanted[at] = square
      change = Edit.of(own[at].details, Details { ..own[at].details, square })
      _ = reports.correct(ami, edit db, edit tx, today, own[at].id, change) catch refusal {
        expect refusal is calls.CallError(e) and e.kind is :invalid
      }
    }
    :withdraw(which) if not own.is_empty() => {
      at = Int(which) % own.size
      wanted.remove(at)
      reports.withdraw(ami, edit db, edit tx, Seen.of(own[at]))
    }
    else => {}
  }

  wanted
}

fn squares_in(db: State) -> List<Square> {
  access.own_reports(db, backend.fake_user("ami"), today).map(((_, report)) => report.square)
}

test "whatever is already saved, just the steps that keep to the limit are taken" (
  saved: Saved,
  steps: List<Step>,
) {
  var db = State {}, tx = saved_state.fake_tx("ami", Clock.now())
  db.boats.insert("jamm", Boat { name: "Jàmm" })
  db.skippers.insert("ami", Skipper { boat_id: "jamm" })
  for square in saved {
    earlier = Report { boat_id: "jamm", square, species: :bonga, kilos: 1, promised_boats: 3 }
    db.reports.insert((today, "ami", tx.new_id()), Private("ami", earlier))
  }

  for step in steps {
    before = copy db
    (had, wanted) = (squares_in(before), attempt(step, edit db, edit tx))
    is_allowed = wanted.size <= 12 and keeps_to_three_parts(had, wanted)
    expect squares_in(db) == if is_allowed { wanted } else { had }
    saved_state.run_rules(before, db, edit tx)
    expect tx.broken_rule is none
  }
}
