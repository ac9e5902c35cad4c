// Where a skipper reports a catch.
import editing { Draft }
import form_state
import icons { Icon }
import locale
import messages
import time { Date }
import widgets/toasts
import ../../src/reports { Details, OwnReport, Receipt, RecentDay, Setup, Terms }
import ./layout { Shell }
import ./report_fields { ReportFields }
import ./words

table Say                               | text: Literal? {
  title                                 | `Report a catch`
  for_boat(boat: Text)                  | `For {boat}. Send one report for each species and square.`
  no_boat                               | `Only skippers report catches. Ask the secretary to put you on a boat.`
  nothing                               | `Nothing to report?`
  replaces_notice(kind: Text)           | `Sending this removes your notice for that day, “{kind}”.`
  day                                   | `Day of the catch`
  closed_day(day: Text)                 | `{day} (closed)`
  choose_day                            | `Choose the day of this catch.`
  date_changed                          | `The date has changed. Choose the day of this catch.`
  is_closed                             | `That day has been closed, so this will be a late catch. It won't be in the news.`
  other_boat                            | `You were on another boat that day, so this report counts for that one.`
  promise(boats: Int)                   | `Members only see your catch as part of a wider area that at least {boats} boats fished. Otherwise it's withheld from them. The office gets totals by day and by species, so it may be able to tell your catch and its area, but never your square.`
  late_promise                          | `Once the day's week is over, its weight is added to that day's late total in the secretary's ledger.`
  send                                  | `Send report`
  sent(day: Text)                       | `Your report for {day} has been sent.`
  sent_late(day: Text)                  | `{day} had been closed, so your catch was taken as late. It won't be in the news.`
  late                                  | `Late`
  correct                               | `Edit`
  sent_for(day: Text)                   | `Your reports for {day}`
  catch_in(species: Text, square: Text) | `{species} in {square}`
}

Say is translated

view ReportScreen() at "/report" in Shell {
  live setup = await Server.reports.setup()

  <title>{say(:title)}</title>
  <header>
    <hgroup>
      <h1>{say(:title)}</h1>
      if @setup.boat is some(boat) { <p>{say(:for_boat(boat))}</p> }
    </hgroup>
    if @setup.boat is not none {
      <a class="button" href="/report/nothing">{say(:nothing)}</a>
    }
  </header>
  if @setup.boat is none {
    <p class="empty">{say(:no_boat)}</p>
  } else {
    <ReportForm setup={@setup}/>
  }
}

// The form's day is in one of these states. A catch can only be sent in the first. In the others
// the field is empty, and an alert says why.
// - `chosen`: it's on today, or on a day that the skipper picked. Picking one always leads here.
// - `just_sent`: a catch has been sent for this earlier day, which wasn't picked for the next one.
// - `date_changed`: midnight found the form filled in, so its catch could be either day's.
type FormDay = chosen(Date) | just_sent(Date) | date_changed

table FormDay.in_field(self) -> Date? {
  :chosen(day) => day
  else         => none
}

// The day whose reports are listed under the form.
table FormDay.in_list(self) -> Date? {
  :chosen(day)    => day
  :just_sent(day) => day
  :date_changed   => none
}

// These two let the picker be tied to the state itself. If a handler set it instead, Back and a
// reload would no longer refill the form.
FormDay is Shown {
  fn text(self) -> Text {
    if self is :chosen(day) { "{day}" } else { "" }
  }
}

FormDay is FromText {
  fn read(text: Str) -> FormDay? { :chosen(try Date.parse(text)) }
}

view ReportForm(setup: Setup) {
  var draft = Draft<Details>.blank()
  var day = FormDay.chosen(setup.today)
  live recent = setup.days.first_where(it => it.day == @day.in_field())
  live listed = setup.days.first_where(it => it.day == @day.in_list())

  // This never changes. It keeps what was typed on an earlier date from being put back as today's.
  var form_key = "{setup.today}"

  // The last `setup.today` that the task has seen, by which it and `send` notice midnight.
  var today = setup.today

  // A phone may be left on overnight.
  task follow_the_date {
    restart on setup.today

    if setup.today == @today { return }
    @today = setup.today
    @day = if form_state.is_dirty("report") { :date_changed } else { :chosen(@today) }
  }

  fn send(details: Details) {
    caught_on = @day.in_field() else panic("the form requires a day")
    terms = Terms { today: @today, promised_boats: setup.agreed_boats }
    receipt = await Server.reports.send(terms, caught_on, details)

    if terms.today != @today {
      // The date changed while this report was on its way.
      @day = :chosen(@today)
    } else if caught_on < @today {
      @day = :just_sent(caught_on)
    }

    confirm(receipt, caught_on)
  }

  <form
    id="report"
    edits={edit @draft}
    key={@form_key}
    on.submit={
      await send(form)
      form.reset()
    }
  >
    <ReportFields form_id="report" draft={edit @draft}>
      <DayPicker setup={setup} day={edit @day}/>
      match @day {
        :chosen(_) => {}
        :just_sent(_) => <p class="alert">{say(:choose_day)}</p>
        :date_changed => <p class="alert warning">{say(:date_changed)}</p>
      }
      if @recent?.is_closed == true { <p class="alert warning">{say(:is_closed)}</p> }
      if @recent?.had_other_boat == true { <p class="alert">{say(:other_boat)}</p> }
      if @recent?.notice is some(kind) {
        <p class="alert">{say(:replaces_notice(words.notice(kind)))}</p>
      }
      <p class="promise">
        <Icon name={icons.shield_check}/>
        {say(if @recent?.is_closed == true { :late_promise } else { :promise(setup.agreed_boats) })}
      </p>
      <button class="primary send">{say(:send)}</button>
    </ReportFields>
  </form>
  if @listed is some(listed) and listed.reports.size + listed.late_catches.size > 0 {
    <SentReports recent={listed}/>
  }
}

fn confirm(receipt: Receipt, caught_on: Date) {
  day = locale.date(caught_on, :full)
  if receipt.is_late {
    toasts.show(say(:sent_late(day)), kind: :warning, duration: 15s)
  } else {
    toasts.show(say(:sent(day)), kind: :success)
  }
}

view DayPicker(setup: Setup, edit day: FormDay) {
  <label>
    {say(:day)}
    <select value={edit @day} required>
      if @day is not :chosen(_) { <option value=""></option> }
      for recent in setup.days {
        name = words.recent_day(recent.day, setup.today)
        <option value="{recent.day}">
          if recent.is_closed { {say(:closed_day(name))} } else { {name} }
        </option>
      }
    </select>
  </label>
}

view SentReports(recent: RecentDay) {
  <section>
    <h2>{say(:sent_for(words.short_day(recent.day)))}</h2>
    <ul class="list sent">
      for report in recent.reports {
        <SentReport report={report} is_late={false} may_change={not recent.is_closed}/>
      }
      for late in recent.late_catches {
        <SentReport report={late} is_late={true} may_change={true}/>
      }
    </ul>
  </section>
}

view SentReport(report: OwnReport, is_late: Bool, may_change: Bool) {
  live details = report.details

  <li>
    <div>{say(:catch_in(words.local_name(@details.species), "{@details.square}"))}</div>
    if is_late { <span class="badge warning">{say(:late)}</span> }
    <strong>{words.kilos(@details.kilos)}</strong>
    if may_change {
      <a href="/logbook/{report.day}/{report.id}">{say(:correct)}</a>
    }
  </li>
}
