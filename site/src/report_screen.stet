// Where a skipper reports a catch.
import editing { Draft }
import form_state
import icons { Icon }
import locale
import messages
import time { Date }
import widgets/toasts
import ../../src/reports { Details, OwnReport, Receipt, RecentDay, Setup, Terms }
import ./layout { Shell }
import ./report_fields { ReportFields }
import ./words

table Say                               | text: Literal? {
  title                                 | `Report a catch`
  for_boat(boat: Text)                  | `For {boat}. Send one report for each species and square.`
  no_boat                               | `Only skippers report catches. Ask the secretary to put you on a boat.`
  nothing                               | `Nothing to report?`
  replaces_notice(kind: Text)           | `Sending this removes your notice for that day, “{kind}”.`
  day                                   | `Day of the catch`
  today(day: Text)                      | `Today, {day}`
  closed_day(day: Text)                 | `{day} (closed)`
  choose_day                            | `Choose the day of this catch.`
  date_changed                          | `The date has changed. Choose the day of this catch.`
  is_closed                             | `That day has been closed, so this will be a late catch. It won't be in the news.`
  other_boat                            | `You were on another boat that day, so this report counts for that one.`
  promise(boats: Int)                   | `Members only see your catch as part of a wider area that at least {boats} boats fished. Otherwise it's withheld from them. The office gets totals by day and by species, so it may be able to tell your catch and its area, but never your square.`
  late_promise                          | `Once the day's week is over, its weight is added to that day's late total in the secretary's ledger.`
  send                                  | `Send report`
  sent(day: Text)                       | `Your report for {day} has been sent.`
  sent_late(day: Text)                  | `{day} had been closed, so your catch was taken as late. It won't be in the news.`
  late                                  | `Late`
  correct                               | `Edit`
  sent_for(day: Text)                   | `Your reports for {day}`
  catch_in(species: Text, square: Text) | `{species} in {square}`
}

Say is translated

view ReportScreen() at "/report" in Shell {
  live setup = await Server.reports.setup()

  <title>{say(:title)}</title>
  <header>
    <hgroup>
      <h1>{say(:title)}</h1>
      if @setup.boat is some(boat) { <p>{say(:for_boat(boat))}</p> }
    </hgroup>
    if @setup.boat is not none {
      <a class="button" href="/report/nothing">{say(:nothing)}</a>
    }
  </header>
  if @setup.boat is none {
    <p class="empty">{say(:no_boat)}</p>
  } else {
    <ReportForm setup={@setup}/>
  }
}

view ReportForm(setup: Setup) {
  var draft = Draft<Details>.blank()

  // As the form's key, this keeps what was typed on an earlier date from being put back as today's.
  var opened_on = setup.today

  var today = setup.today
  var day: Date? = setup.today
  live recent = setup.days.first_where(it => it.day == @day)

  // The earlier day that a catch was just sent for. It's cleared as soon as another day is chosen,
  // since Back doesn't refill a form while one of its vars has been changed by code.
  var just_sent: Date? = none
  live listed = setup.days.first_where(it => it.day == @day or it.day == @just_sent)

  // A phone may be left on overnight. What's in the form by then could be either day's catch.
  task follow_the_date {
    restart on setup.today

    if setup.today == @today { return }
    @today = setup.today
    @just_sent = none
    @day = if form_state.is_dirty("report") { none } else { some(setup.today) }
  }

  fn send(details: Details) {
    caught_on = @day else panic("the form requires a day")
    terms = Terms { today: @today, promised_boats: setup.agreed_boats }
    receipt = await Server.reports.send(terms, caught_on, details)

    if terms.today != @today {
      // The date changed while this report was on its way.
      @day = @today
    } else if caught_on < @today {
      // That day was chosen for this catch, and not for the next.
      @day = none
      @just_sent = caught_on
    }

    confirm(receipt, caught_on)
  }

  <form
    id="report"
    edits={edit @draft}
    key={"{@opened_on}"}
    on.submit={
      await send(form)
      form.reset()
    }
  >
    <ReportFields form_id="report" draft={edit @draft}>
      <DayPicker setup={setup} day={edit @day} on.choose={@just_sent = none}/>
      if @just_sent is not none {
        <p class="alert">{say(:choose_day)}</p>
      } else if @day is none {
        <p class="alert warning">{say(:date_changed)}</p>
      }
      if @recent?.is_closed == true { <p class="alert warning">{say(:is_closed)}</p> }
      if @recent?.had_other_boat == true { <p class="alert">{say(:other_boat)}</p> }
      if @recent?.notice is some(kind) {
        <p class="alert">{say(:replaces_notice(words.notice(kind)))}</p>
      }
      <p class="promise">
        <Icon name={icons.shield_check}/>
        {say(if @recent?.is_closed == true { :late_promise } else { :promise(setup.agreed_boats) })}
      </p>
      <button class="primary send">{say(:send)}</button>
    </ReportFields>
  </form>
  if @listed is some(listed) and listed.reports.size + listed.late_catches.size > 0 {
    <SentReports recent={listed}/>
  }
}

fn confirm(receipt: Receipt, caught_on: Date) {
  day = locale.date(caught_on, :full)
  if receipt.is_late {
    toasts.show(say(:sent_late(day)), kind: :warning, duration: 15s)
  } else {
    toasts.show(say(:sent(day)), kind: :success)
  }
}

view DayPicker(setup: Setup, edit day: Date?, on.choose) {
  <label>
    {say(:day)}
    <select value={edit @day} on.change={on.choose()} required>
      if @day is none { <option value=""></option> }
      for recent in setup.days {
        date = words.short_day(recent.day)
        name = if recent.day == setup.today { say(:today(date)) } else { date }
        <option value="{recent.day}">
          if recent.is_closed { {say(:closed_day(name))} } else { {name} }
        </option>
      }
    </select>
  </label>
}

view SentReports(recent: RecentDay) {
  <section>
    <h2>{say(:sent_for(words.short_day(recent.day)))}</h2>
    <ul class="list sent">
      for report in recent.reports {
        <SentReport report={report} is_late={false} may_change={not recent.is_closed}/>
      }
      for late in recent.late_catches {
        <SentReport report={late} is_late={true} may_change={true}/>
      }
    </ul>
  </section>
}

view SentReport(report: OwnReport, is_late: Bool, may_change: Bool) {
  live details = report.details

  <li>
    <div>{say(:catch_in(words.local_name(@details.species), "{@details.square}"))}</div>
    if is_late { <span class="badge warning">{say(:late)}</span> }
    <strong>{words.kilos(@details.kilos)}</strong>
    if may_change {
      <a href="/logbook/{report.day}/{report.id}">{say(:correct)}</a>
    }
  </li>
}
