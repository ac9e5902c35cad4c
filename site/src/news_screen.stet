// The news of a closed day.
import messages
import ./layout { Shell }

table Say | text: Literal? {
  no_news | `There's no news yet. It comes when the secretary closes a day.`
}

Say is translated

view LatestNews() at "/" in Shell {
  <p class="empty">{say(:no_news)}</p>
}
