// Where a skipper corrects or withdraws a report, until its day is closed, or a late catch, until
// its day is final.
import calls
import editing { Draft }
import locale
import messages
import router
import time { Date }
import widgets/dialog
import ../../src/reports
import ./layout { Shell }
import ./report_fields { ReportFields }

table Say         | text: Literal? {
  title           | `Correct a report`
  save            | `Save`
  cancel          | `Cancel`
  withdraw        | `Withdraw`
  ask_withdraw    | `Withdraw this report?`
  withdraw_detail | `It's taken out of your logbook and of the day's totals.`
  accept_withdraw | `Withdraw report`
}

Say is translated

view CorrectionScreen(day: Date, id: Text) at "/logbook/{day}/{id}" in Shell {
  live report = await Server.reports.one(day, id)
  live decision = calls.deciding_on(@report)
  var draft = Draft.of(@report.details)

  fn leave() { router.replace("/logbook?month={day.year_month()}") }

  action withdraw() {
    skip if running

    if await dialog.confirm(
      say(:ask_withdraw),
      detail: say(:withdraw_detail),
      accept: say(:accept_withdraw),
      is_destructive: true,
    ) {
      await Server.reports.withdraw(@decision.seen)
      leave()
    }
  }

  <title>{say(:title)}</title>
  <hgroup><h1>{say(:title)}</h1><p>{locale.date(day, :full)}</p></hgroup>
  <form
    id="correction"
    edits={edit @draft}
    key={id}
    on.submit={
      await Server.reports.correct(day, id, form)
      leave()
    }
  >
    <ReportFields form_id="correction" draft={edit @draft}>
      <div class="row">
        <button class="primary">{say(:save)}</button>
        <button type="button" on.click={leave()}>{say(:cancel)}</button>
        <button type="button" class="ghost danger end" on.click={withdraw()}>
          {say(:withdraw)}
        </button>
      </div>
    </ReportFields>
  </form>
}
