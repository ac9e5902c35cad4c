import icons { Icon }
import locale
import messages
import time { YearMonth }
import ../../src/months { Months }

table Say | text: Literal? {
  earlier | `Earlier month`
  later   | `Later month`
}

Say is translated

pub view MonthPicker(months: Months, on.pick: YearMonth) {
  <div class="month-picker row">
    <Step to={months.earlier} label={say(:earlier)} on.pick={on.pick(value)}>
      <Icon name={icons.chevron_left}/>
    </Step>
    <strong>{locale.date(months.shown.first_day(), :month_and_year)}</strong>
    <Step to={months.later} label={say(:later)} on.pick={on.pick(value)}>
      <Icon name={icons.chevron_right}/>
    </Step>
  </div>
}

view Step(to: YearMonth?, label: Str, on.pick: YearMonth, children: view()) {
  <button
    class="ghost icon"
    aria-label={label}
    disabled={to is none}
    on.click={if to is some(month) { on.pick(month) }}
  >
    children()
  </button>
}
