// The secretary's days to close, their roll calls, and the agreed number of boats.
import calls
import editing { Draft }
import locale
import messages
import time { YearMonth }
import widgets/dialog
import widgets/toasts
import ../../share/merging { LeastBoats }
import ../../src/ledger
import ../../src/office { OpenDay }
import ../../src/roll_call { RollCall }
import ./layout { Shell }
import ./ledger_section { LedgerSection }
import ./words

table Say                              | text: Literal? {
  title                                | `The office`
  people                               | `People`
  open_days                            | `Days to close`
  none_open                            | `No reports are waiting.`
  from_boats(reports: Int, boats: Int) | `{reports, plural, one {# report} other {# reports}} from {boats, plural, one {# boat} other {# boats}}`
  too_few(boats: Int)                  | `An area needs {boats} boats, so all of this would be withheld.`
  promised(boats: Int)                 | `Each area will draw on at least {boats} boats.`
  no_reports                           | `No reports yet`
  missing(boats: Int)                  | `{boats, plural, =0 {Every boat has been heard from.} one {# boat hasn't been heard from.} other {# boats haven't been heard from.}}`
  close                                | `Close and publish`
  close_day(day: Text)                 | `Close {day}`
  ask_close(day: Text)                 | `Close {day} for good?`
  close_detail                         | `Its areas are published at once. Catches that come later will be left out of the news, and its reports can't be corrected afterward.`
  accept_close                         | `Close the day`
  closed(day: Text, kilos: Int)        | `{day} has been closed, with {kilos, number} kg landed.`
  agreement                            | `The agreed number`
  least_boats                          | `Fewest boats in an area`
  agreement_hint                       | `A higher number hides boats better, but gives wider areas and withholds more. With 2, each of the pair can work out the other's catch. Lowering it doesn't affect a day whose reports were promised more.`
  save                                 | `Save`
  saved(boats: Int)                    | `The agreed number is now {boats}.`
}

Say is translated

view OfficeScreen(edit month: YearMonth? = none) at "/office" in Shell {
  live open_days = await Server.office.open_days()
  live roll_calls = await Server.roll_call.of_open_days()
  live agreed_boats = await Server.office.agreed_boats()
  live landings = await Server.ledger.of_month(@month)

  <title>{say(:title)}</title>
  <header>
    <h1>{say(:title)}</h1>
    <a class="button" href="/people">{say(:people)}</a>
  </header>
  <div class="columns">
    <section class="wide">
      <h2>{say(:open_days)}</h2>
      if @open_days.is_empty() { <p class="empty">{say(:none_open)}</p> }
      for open_day in @open_days {
        <OpenDayCard
          open_day={open_day}
          missing={@roll_calls.first_where(it => it.day == open_day.day)?.missing}
        />
      }
      for call in @roll_calls if not @open_days.any(it => it.day == call.day) {
        <QuietDayCard call={call}/>
      }
    </section>
    <section>
      <h2>{say(:agreement)}</h2>
      <AgreementForm boats={@agreed_boats}/>
    </section>
  </div>
  if @landings is some(landings) {
    <LedgerSection ledger={landings} on.pick={@month = value}/>
  }
}

// `missing` is none once the day's week is over. It's no part of the decision, so a change in it
// doesn't ask again.
view OpenDayCard(open_day: OpenDay, missing: List<Text>?) {
  live decision = calls.deciding_on(open_day)
  live day_name = words.short_day(open_day.day)
  live turnout = open_day.turnout

  <article class="open-day card">
    <div>
      <h3>{locale.date(open_day.day, :full)}</h3>
      <p class="turnout">{say(:from_boats(@turnout.reports, @turnout.boats))}</p>
      if @turnout.boats < @turnout.least_boats {
        <p class="warning">{say(:too_few(@turnout.least_boats))}</p>
      } else {
        <p class="muted">{say(:promised(@turnout.least_boats))}</p>
      }
    </div>
    <button
      class="primary"
      aria-label={say(:close_day(@day_name))}
      on.click={
        name = @day_name
        how_many = missing.map(boats => "{say(:missing(boats.size))} ") else ""
        if await dialog.confirm(
          say(:ask_close(name)),
          detail: how_many + say(:close_detail),
          accept: say(:accept_close),
        ) {
          landed = await Server.office.close(@decision.seen)
          toasts.show(say(:closed(name, landed)), kind: :success)
        }
      }
    >
      {say(:close)}
    </button>
    if missing is some(boats) { <MissingBoats names={boats}/> }
  </article>
}

// Today has a roll call before it has any reports.
view QuietDayCard(call: RollCall) {
  <article class="open-day card">
    <div><h3>{locale.date(call.day, :full)}</h3><p class="muted">{say(:no_reports)}</p></div>
    <MissingBoats names={call.missing}/>
  </article>
}

view MissingBoats(names: List<Text>) {
  <div class="roll-call">
    <strong>{say(:missing(names.size))}</strong>
    if not names.is_empty() {
      <ul>
        for i, name in names key i { <li>{name}</li> }
      </ul>
    }
  </div>
}

view AgreementForm(boats: LeastBoats) {
  var draft = Draft.of(boats)

  <form
    edits={edit @draft}
    key={1}
    on.submit={
      await Server.office.set_agreed_boats(form)
      toasts.show(say(:saved(@draft.value() else boats)), kind: :success)
    }
  >
    <div class="agreement row">
      <div>
        <label>
          {say(:least_boats)} <input type="number" min="2" max="10" required value={edit @draft}/>
        </label>
      </div>
      <button>{say(:save)}</button>
    </div>
    <small class="muted">{say(:agreement_hint)}</small>
  </form>
}
