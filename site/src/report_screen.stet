// Where a skipper reports a catch.
import editing { Draft }
import form_state
import icons { Icon }
import messages
import time { Date }
import widgets/toasts
import ../../src/reports { Details, OwnReport, Receipt, RecentDay, Setup, Terms }
import ./layout { Shell }
import ./report_fields { ReportFields }
import ./words

table Say                               | text: Literal? {
  title                                 | `Report a catch`
  for_boat(boat: Text)                  | `For {boat}. Send one report for each species and square.`
  no_boat                               | `Only skippers report catches. Ask the secretary to put you on a boat.`
  nothing                               | `Nothing to report?`
  replaces_notice(kind: Text)           | `Sending this removes your notice for that day, “{kind}”.`
  day                                   | `Day of the catch`
  today(day: Text)                      | `Today, {day}`
  closed_day(day: Text)                 | `{day} (closed)`
  choose_day                            | `The date has changed. Choose the day of this catch.`
  is_closed                             | `That day has been closed, so this will be a late catch. It won't be in the news.`
  other_boat                            | `You were on another boat that day, so this report counts for that one.`
  promise(boats: Int)                   | `Your catch is only shared as part of a wider area that at least {boats} boats fished. Otherwise it's withheld.`
  late_promise                          | `Once the day's week is over, its weight is added to that day's late total in the secretary's ledger.`
  send                                  | `Send report`
  sent                                  | `Your report has been sent.`
  sent_late                             | `That day had been closed, so your catch was taken as late. It won't be in the news.`
  late                                  | `Late`
  correct                               | `Edit`
  sent_for(day: Text)                   | `Your reports for {day}`
  catch_in(species: Text, square: Text) | `{species} in {square}`
}

Say is translated

view ReportScreen() at "/report" in Shell {
  live setup = await Server.reports.setup()

  <title>{say(:title)}</title>
  <header>
    <hgroup>
      <h1>{say(:title)}</h1>
      if @setup.boat is some(boat) { <p>{say(:for_boat(boat))}</p> }
    </hgroup>
    if @setup.boat is not none {
      <a class="button" href="/report/nothing">{say(:nothing)}</a>
    }
  </header>
  if @setup.boat is none {
    <p class="empty">{say(:no_boat)}</p>
  } else {
    <ReportForm setup={@setup}/>
  }
}

view ReportForm(setup: Setup) {
  var draft = Draft<Details>.blank()

  // As the form's key, this keeps what was typed on an earlier date from being put back as today's.
  var opened_on = setup.today

  var today = setup.today
  var day: Date? = setup.today
  live recent = setup.days.first_where(it => it.day == @day)

  // A phone may be left on overnight. What's in the form by then could be either day's catch.
  task follow_the_date {
    restart on setup.today

    if setup.today == @today { return }
    @today = setup.today
    @day = if form_state.is_dirty("report") { none } else { some(setup.today) }
  }

  fn send(details: Details) -> Receipt {
    caught_on = @day else panic("the form requires a day")
    terms = Terms { today: @today, promised_boats: setup.agreed_boats }
    receipt = await Server.reports.send(terms, caught_on, details)

    // The date may have changed while this report was on its way.
    if @day is none { @day = @today }
    receipt
  }

  <form
    id="report"
    edits={edit @draft}
    key={"{@opened_on}"}
    on.submit={
      receipt = await send(form)
      form.reset()
      if receipt.is_late {
        toasts.show(say(:sent_late), kind: :warning, duration: 15s)
      } else {
        toasts.show(say(:sent), kind: :success)
      }
    }
  >
    <ReportFields form_id="report" draft={edit @draft}>
      <DayPicker setup={setup} day={edit @day}/>
      if @day is none { <p class="alert warning">{say(:choose_day)}</p> }
      if @recent?.is_closed == true { <p class="alert warning">{say(:is_closed)}</p> }
      if @recent?.had_other_boat == true { <p class="alert">{say(:other_boat)}</p> }
      if @recent?.notice is some(kind) {
        <p class="alert">{say(:replaces_notice(words.notice(kind)))}</p>
      }
      <p class="promise">
        <Icon name={icons.shield_check}/>
        {say(if @recent?.is_closed == true { :late_promise } else { :promise(setup.agreed_boats) })}
      </p>
      <button class="primary send">{say(:send)}</button>
    </ReportFields>
  </form>
  if @recent is some(recent) and recent.reports.size + recent.late_catches.size > 0 {
    <SentReports recent={recent}/>
  }
}

view DayPicker(setup: Setup, edit day: Date?) {
  <label>
    {say(:day)}
    <select value={edit @day} required>
      if @day is none { <option value=""></option> }
      for recent in setup.days {
        date = words.short_day(recent.day)
        name = if recent.day == setup.today { say(:today(date)) } else { date }
        <option value="{recent.day}">
          if recent.is_closed { {say(:closed_day(name))} } else { {name} }
        </option>
      }
    </select>
  </label>
}

view SentReports(recent: RecentDay) {
  <section>
    <h2>{say(:sent_for(words.short_day(recent.day)))}</h2>
    <ul class="list sent">
      for report in recent.reports {
        <SentReport report={report} is_late={false} may_change={not recent.is_closed}/>
      }
      for late in recent.late_catches {
        <SentReport report={late} is_late={true} may_change={true}/>
      }
    </ul>
  </section>
}

view SentReport(report: OwnReport, is_late: Bool, may_change: Bool) {
  live details = report.details

  <li>
    <div>{say(:catch_in(words.local_name(@details.species), "{@details.square}"))}</div>
    if is_late { <span class="badge warning">{say(:late)}</span> }
    <strong>{words.kilos(@details.kilos)}</strong>
    if may_change {
      <a href="/logbook/{report.day}/{report.id}">{say(:correct)}</a>
    }
  </li>
}
