// A skipper's own month: where they fished, what became of each report, and their notices.
import icons { Icon }
import locale
import messages
import time { YearMonth }
import extra/data_table
import ../../src/logbook { Line, NoticeLine }
import ./chart { Chart }
import ./layout { Shell }
import ./month_picker { MonthPicker }
import ./shading { OnSquare }
import ./words

table Say                                     | text: Literal? {
  title                                       | `Your logbook`
  private                                     | `Only you can see this page.`
  no_reports                                  | `You have no reports in this month.`
  report                                      | `Report a catch`
  landed                                      | `Landed`
  days_at_sea                                 | `Days at sea`
  grounds                                     | `Kilograms in each of your squares`
  reports                                     | `Your reports`
  day                                         | `Day`
  species                                     | `Species`
  kilos                                       | `Weight`
  square                                      | `Square`
  outcome                                     | `Shared as`
  withheld                                    | `Withheld`
  late                                        | `Late`
  correct                                     | `Edit`
  not_yet                                     | `Not yet`
  notices                                     | `Days with nothing to report`
  change_notice(day: Text)                    | `Edit the notice for {day}`
  correct_report(species: Text, square: Text) | `Edit {species} in {square}`
}

Say is translated

view LogbookScreen(edit month: YearMonth? = none) at "/logbook" in Shell {
  live book = await Server.logbook.of_month(@month)
  live lines = @book?.lines else []
  live notices = @book?.notices else []

  <title>{say(:title)}</title>
  <header>
    <hgroup>
      <h1>{say(:title)}</h1>
      <p class="private"><Icon name={icons.lock}/>{say(:private)}</p>
    </hgroup>
    if @book is some(book) {
      <MonthPicker months={book.months} on.pick={@month = value}/>
    }
  </header>
  if @lines.is_empty() and @notices.is_empty() {
    <div class="empty">
      <p>{say(:no_reports)}</p>
      <a class="button primary" href="/report">{say(:report)}</a>
    </div>
  } else {
    <div class="logbook">
      <div class="stack"><Totals lines={@lines} notices={@notices}/><Grounds lines={@lines}/></div>
      <div class="stack">
        if not @lines.is_empty() { <Lines lines={@lines}/> }
        if not @notices.is_empty() { <Notices notices={@notices}/> }
      </div>
    </div>
  }
}

view Totals(lines: [Line], notices: [NoticeLine]) {
  live days_at_sea = Set.of(
    lines.map(it => it.day) + notices.filter(it => it.kind is :caught_nothing).map(it => it.day)
  )

  <dl class="stats">
    <div><dt>{say(:landed)}</dt><dd>{words.kilos(lines.sum(it => it.kilos))}</dd></div>
    <div><dt>{say(:days_at_sea)}</dt><dd>"{@days_at_sea.size}"</dd></div>
  </dl>
}

view Grounds(lines: [Line]) {
  <Chart label={say(:grounds)}>
    for square in chart.squares key "{square}" {
      kilos = lines.filter(it => it.square == square).sum(it => it.kilos)
      if kilos == 0 { continue }
      <OnSquare
        square={square}
        class="ground shade-{shading.shade(kilos)}"
        role="img"
        aria-label="{square}: {words.kilos(kilos)}"
      >
        if kilos < 10_000 { {locale.number(kilos)} } else { {locale.compact(kilos)} }
      </OnSquare>
    }
  </Chart>
  <small class="muted">{say(:grounds)}</small>
}

view Lines(lines: List<Line>) {
  live columns = [
    data_table.column("day", say(:day)),
    data_table.column("species", say(:species), sortable: false, cell_class: "card-top"),
    data_table.column("square", say(:square)),
    data_table.column("kilos", say(:kilos), cell_class: "card-top"),
    data_table.column("area", say(:outcome), sortable: false),
  ]
  live table = data_table.table(lines, line => line.id, @columns, default_sort: "-day")

  <data_table.Table table={@table} label={say(:reports)}>
    view cell(line, field) {
      match field {
        "day" => "{words.short_day(line.day)}"
        "species" => "{words.local_name(line.species)}"
        "square" => "{line.square}"
        "kilos" => "{words.kilos(line.kilos)}"
        else => <Outcome line={line}/>
      }
    }
  </data_table.Table>
  if @table.page_count > 1 { <data_table.Footer table={@table}/> }
}

view Outcome(line: Line) {
  if line.area is some(area) {
    <a href="/days/{line.day}">{area}</a>
  } else if line.is_late {
    <span class="badge warning">{say(:late)}</span>
  } else if line.may_change {
    <span class="muted">{say(:not_yet)}</span>
  } else {
    <span class="badge">{say(:withheld)}</span>
  }
  if line.may_change {
    " "
    <a
      class="button small"
      href="/logbook/{line.day}/{line.id}"
      aria-label={say(:correct_report(words.local_name(line.species), "{line.square}"))}
    >
      {say(:correct)}
    </a>
  }
}

view Notices(notices: [NoticeLine]) {
  <h2>{say(:notices)}</h2>
  <ul class="list notices">
    for notice in notices {
      date = words.short_day(notice.day)
      <li>
        <div>{date}</div>
        <span>{words.notice(notice.kind)}</span>
        if notice.may_change {
          <a class="button small" href="/report/nothing" aria-label={say(:change_notice(date))}>
            {say(:correct)}
          </a>
        }
      </li>
    }
  </ul>
}
