// A month of closed days, with what was landed, published, withheld and late, and its weight by
// species.
import browser
import csv
import icons { Icon }
import locale
import messages
import time { YearMonth }
import extra/data_table
import ../../src/ledger { Entry, Ledger, SpeciesLine }
import ./month_picker { MonthPicker }
import ./words

table Say                 | text: Literal? {
  title                   | `Closed days`
  no_days                 | `No day has been closed in this month.`
  download                | `Download`
  landed                  | `Landed`
  published               | `Published`
  withheld                | `Withheld`
  late                    | `Late`
  in_all                  | `In all`
  not_yet                 | `Not yet`
  day                     | `Day`
  boats                   | `Boats`
  reports                 | `Reports`
  by_species              | `By species`
  species                 | `Species`
  weight                  | `Weight`
  late_is_other           | `“Other” includes the late weight, since a late catch's species is private.`
  in_kilos(heading: Text) | `{heading} (kg)`
}

Say is translated

pub view LedgerSection(ledger: Ledger, on.pick: YearMonth) {
  var query = data_table.Query { page_size: 31 }  // so that a month is one page
  live entries = ledger.entries
  live landed_kilos = @entries.sum(it => it.landed)
  live late_kilos = @entries.filter_map(it => it.late).sum()
  live columns = [
    data_table.column("day", say(:day)),
    data_table.column("boats", say(:boats)),
    data_table.column("reports", say(:reports), cell_class: "wide-only"),
    data_table.column("published", say(:in_kilos(say(:published)))),
    data_table.column("withheld", say(:in_kilos(say(:withheld)))),
    data_table.column("landed", say(:in_kilos(say(:landed)))),
    data_table.column("late", say(:in_kilos(say(:late)))),
  ]
  live days = data_table.table(
    @entries,
    entry => "{entry.day}",
    @columns,
    @query,
    default_sort: "-day",
    on.query: @query = value,
  )

  <section>
    <header>
      <h2>{say(:title)}</h2>
      <MonthPicker months={ledger.months} on.pick={on.pick(value)}/>
      <button
        disabled={@entries.is_empty()}
        on.click={download(ledger, @columns.map(it => it.label))}
      >
        <Icon name={icons.download}/>{say(:download)}
      </button>
    </header>
    <dl class="stats">
      <div><dt>{say(:landed)}</dt><dd>{words.kilos(@landed_kilos)}</dd></div>
      <div><dt>{say(:published)}</dt><dd>{words.kilos(@entries.sum(it => it.published))}</dd></div>
      <div><dt>{say(:withheld)}</dt><dd>{words.kilos(@entries.sum(it => it.withheld))}</dd></div>
      <div><dt>{say(:late)}</dt><dd>{words.kilos(@late_kilos)}</dd></div>
      <div><dt>{say(:in_all)}</dt><dd>{words.kilos(@landed_kilos + @late_kilos)}</dd></div>
    </dl>
    if not @entries.is_empty() {
      <BySpecies lines={ledger.by_species} has_late={@late_kilos > 0}/>
    }
    <data_table.Table class="closed-days" table={@days} label={say(:title)} empty={say(:no_days)}>
      view cell(entry, field) {
        match field {
          "day" => <a href="/days/{entry.day}">{words.short_day(entry.day)}</a>
          "published" => "{locale.number(entry.published)}"
          "withheld" => "{locale.number(entry.withheld)}"
          "landed" => "{locale.number(entry.landed)}"
          "late" => if entry.late is some(late) {
            {locale.number(late)}
          } else {
            <span class="muted">{say(:not_yet)}</span>
          }
          else => "{@days.cell_text(entry, field)}"
        }
      }
    </data_table.Table>
  </section>
}

view BySpecies(lines: List<SpeciesLine>, has_late: Bool) {
  live columns = [
    data_table.column("species", say(:species), sortable: false),
    data_table.column("kilos", say(:in_kilos(say(:weight))), sortable: false),
  ]
  live table = data_table.table(lines, line => "{line.species.name}", @columns)

  <div class="by-species">
    <h3>{say(:by_species)}</h3>
    <data_table.Table table={@table} label={say(:by_species)} cards={false}>
      view cell(line, field) {
        match field {
          "species" => "{words.local_name(line.species)}"
          else => "{locale.number(line.kilos)}"
        }
      }
    </data_table.Table>
    if has_late { <small class="muted">{say(:late_is_other)}</small> }
  </div>
}

fn download(ledger: Ledger, headings: [Text]) {
  var sheet = csv.Writer.for_people(',')
  sheet.write_row(headings)
  for entry in ledger.entries.reversed() {
    Entry { day, boats, reports, published, withheld, landed, late } = entry
    late_cell = late.map(kilos => "{kilos}") else ""
    sheet.write_row([
      "{day}",
      "{boats}",
      "{reports}",
      "{published}",
      "{withheld}",
      "{landed}",
      late_cell,
    ])
  }

  // Without this mark at the start, Excel garbles accented letters.
  Files.download(File(["\u{feff}{sheet.take_text()}"], "landings-{ledger.months.shown}.csv"))
}
