// Where a skipper gives, changes or takes back a notice that they have nothing to report.
import messages
import time { Date }
import ../../src/notices { Kind }
import ../../src/reports { RecentDay }
import ./layout { Shell }
import ./words

table Say                          | text: Literal? {
  title                            | `Nothing to report`
  purpose                          | `A notice tells the office that it needn't wait for your boat. Only you can see which kind you gave.`
  no_boat                          | `Only skippers give notice. Ask the secretary to put you on a boat.`
  other_boat                       | `You were on another boat that day.`
  reported                         | `You've reported a catch.`
  take_back                        | `Take back`
  for_day(choice: Text, day: Text) | `{choice}, {day}`
}

Say is translated

view NoticeScreen() at "/report/nothing" in Shell {
  live setup = await Server.reports.setup()

  // Someone who has left their boat can still change the notices that they gave.
  live days = @setup.days.filter(it => @setup.boat is not none or it.notice is not none)

  <title>{say(:title)}</title>
  <hgroup><h1>{say(:title)}</h1><p>{say(:purpose)}</p></hgroup>
  if @days.is_empty() {
    <p class="empty">{say(:no_boat)}</p>
  } else {
    <ul class="list notices">
      for recent in @days { <NoticeRow recent={recent} today={@setup.today}/> }
    </ul>
  }
}

view NoticeRow(recent: RecentDay, today: Date) {
  live date = words.short_day(recent.day)

  <li>
    <div>
      <strong>{words.recent_day(recent.day, today)}</strong>
      if recent.had_other_boat { <small>{say(:other_boat)}</small> }
    </div>
    if recent.notice is not none {
      <button
        class="link"
        aria-label={say(:for_day(say(:take_back), @date))}
        on.click={await Server.notices.take_back(recent.day)}
      >
        {say(:take_back)}
      </button>
    }
    if recent.reports.is_empty() and recent.late_catches.is_empty() {
      <div class="kinds">
        for kind in Kind.all {
          <button
            class.primary={recent.notice == kind}
            aria-pressed={recent.notice == kind}
            aria-label={say(:for_day(words.notice(kind), @date))}
            on.click={await Server.notices.give(today, recent.day, kind)}
          >
            {words.notice(kind)}
          </button>
        }
      </div>
    } else {
      <span class="muted">{say(:reported)}</span>
    }
  </li>
}
