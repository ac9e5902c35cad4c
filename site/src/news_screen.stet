// The news of a closed day: the shaded grid, and its areas from the heaviest down.
import locale
import messages
import time { Date }
import ../../share/merging { Area }
import ../../share/species { Species }
import ../../src/news { News }
import ./chart { Chart }
import ./layout { Shell }
import ./shading { Legend, OnSquare, ShadedArea }
import ./week_strip { SpeciesFilter, WeekStrip }
import ./words

table Say                           | text: Literal? {
  title                             | `Where the fish ran`
  no_news                           | `There's no news yet. It comes when the secretary closes a day.`
  map                               | `Published areas`
  show_mine                         | `Show my squares`
  my_square(square: Text)           | `Your square, {square}`
  published(kilos: Int, areas: Int) | `{kilos, number} kg in {areas, plural, one {# area} other {# areas}}`
  all_withheld                      | `Too few boats fished near each other for any area to be shared.`
  per_boat(boats: Int, kilos: Int)  | `{boats} boats, about {kilos, number} kg each`
  how                               | `How your spot stays yours`
  all_species                       | `The weights are for all species together.`
  mixed                             | `Mixed catch`
  blanks(boats: Int)                | `Each area draws on at least {boats} boats. A blank square may have been fished by fewer, or by nobody.`
}

Say is translated

view LatestNews(edit species: Species? = none) at "/" in Shell {
  live latest = await Server.news.latest()

  if @latest is some(latest) {
    <DayNews news={latest} sought={edit @species}/>
  } else {
    <h1>{say(:title)}</h1>
    <div class="empty"><p>{say(:no_news)}</p><a href="/how">{say(:how)}</a></div>
  }
}

view NewsOfDay(day: Date, edit species: Species? = none) at "/days/{day}" in Shell {
  live day_news = await Server.news.of_day(day)

  <DayNews news={@day_news} sought={edit @species}/>
}

view DayNews(news: News, edit sought: Species?) {
  <title>"{say(:title)}, {words.short_day(news.day)}"</title>
  <header>
    <hgroup><h1>{say(:title)}</h1><p>{locale.date(news.day, :full)}</p></hgroup>
    <WeekStrip week={news.week} shown={news.day} sought={@sought}/>
  </header>
  <div class="beside-chart">
    <ShadedGrid news={news} sought={@sought}/>
    <div class="stack">
      <SpeciesFilter week={news.week} sought={edit @sought}/>
      if news.areas.is_empty() {
        <p class="empty">{say(:all_withheld)}</p>
      } else {
        <h2>{say(:published(news.areas.sum(area => area.kilos), news.areas.size))}</h2>
        if @sought is not none { <p class="muted">{say(:all_species)}</p> }
        <ol class="areas">
          for area in news.areas key area.block.name() { <AreaRow area={area} sought={@sought}/> }
        </ol>
      }
      <p class="muted">"{say(:blanks(news.least_boats))} " <a href="/how">{say(:how)}</a></p>
    </div>
  </div>
}

view ShadedGrid(news: News, sought: Species?) {
  // This starts off, since the news is often read with someone looking on.
  var shows_mine = false

  <div class="stack">
    <Chart label={say(:map)}>
      for area in news.areas key area.block.name() {
        <ShadedArea area={area} is_faded={not shading.is_sought(area, sought)}/>
      }
      for square in news.own_squares if @shows_mine key "{square}" {
        <OnSquare square={square} class="mine" role="img" aria-label={say(:my_square("{square}"))}/>
      }
    </Chart>
    <div class="row">
      <Legend/>
      if not news.own_squares.is_empty() {
        <label class="end">
          <input type="checkbox" role="switch" checked={edit @shows_mine}/>
          {say(:show_mine)}
        </label>
      }
    </div>
  </div>
}

view AreaRow(area: Area, sought: Species?) {
  <li class.faded={not shading.is_sought(area, sought)}>
    <span class="stripe shade-{shading.shade(area.kilos)}"></span>
    <h3>{area.block.name()}</h3>
    <strong>{words.kilos(area.kilos)}</strong>
    <span class="named">
      if area.species.is_empty() {
        {say(:mixed)}
      } else {
        {area.species.map(words.local_name).join(", ")}
      }
    </span>
    <small>{say(:per_boat(area.boats, (area.kilos + area.boats / 2) / area.boats))}</small>
  </li>
}
