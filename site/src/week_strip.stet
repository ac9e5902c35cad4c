// A week of small maps, which shows how the fish have moved, and the species to follow in it.
import icons { Icon }
import locale
import messages
import time { Date }
import ../../share/species { Species }
import ../../src/news { Week, WeekDay }
import ./shading { Thumbnail }
import ./words

table Say | text: Literal? {
  days    | `Days`
  earlier | `Earlier days`
  later   | `Later days`
  species | `Species`
  all     | `All species`
}

Say is translated

pub view WeekStrip(week: Week, shown: Date, sought: Species?) {
  <nav class="week" aria-label={say(:days)}>
    <div class="step">
      if week.earlier is some(day) {
        <a href={address(day, sought)} aria-label={say(:earlier)}>
          <Icon name={icons.chevron_left}/>
        </a>
      }
    </div>
    for week_day in week.days {
      <DayTile week_day={week_day} is_shown={week_day.day == shown} sought={sought}/>
    }
    <div class="step">
      if week.later is some(day) {
        <a href={address(day, sought)} aria-label={say(:later)}>
          <Icon name={icons.chevron_right}/>
        </a>
      }
    </div>
  </nav>
}

fn address(day: Date, sought: Species?) -> Href {
  if sought is some(species) { "/days/{day}?species={species.name}" } else { "/days/{day}" }
}

view DayTile(week_day: WeekDay, is_shown: Bool, sought: Species?) {
  day = week_day.day
  caption = "{locale.date(day, :short_weekday)} {day.day}"

  if week_day.areas is some(areas) {
    <a
      class="day"
      href={address(day, sought)}
      aria-label={words.short_day(day)}
      aria-current={if is_shown { "page" }}
    >
      <Thumbnail areas={areas} sought={sought}/>
      {caption}
    </a>
  } else {
    <div class="day"><div class="no-news"></div>{caption}</div>
  }
}

// Offers the species that were named in the week.
pub view SpeciesFilter(week: Week, edit sought: Species?) {
  live named = week.days.flat_map(it => it.areas else []).flat_map(area => area.species)
  live offered = Species.all.filter(it => @named.has(it) or it == @sought)

  if not @offered.is_empty() {
    <div class="species" role="group" aria-label={say(:species)}>
      <button class="small" aria-pressed={@sought is none} on.click={@sought = none}>
        {say(:all)}
      </button>
      for species in @offered key species {
        <button
          class="small"
          aria-pressed={@sought == species}
          data-tip={words.common_name(species)}
          on.click={@sought = species}
        >
          {words.local_name(species)}
        </button>
      }
    </div>
  }
}
