// The lettered grid, with the coast along its east side.
import messages
import ../../share/grid { Square, squares_across }

table Say | text: Literal? {
  coast   | `Coast`
}

Say is translated

// Its children are laid out on the squares, in reading order unless they place themselves.
pub view Chart(label: Str, children: view()) {
  <div class="chart" role="group" aria-label={label}>
    <div class="letters" aria-hidden="true">
      for column in 0..squares_across { <span>{grid.column_letter(column)}</span> }
    </div>
    <div class="numbers" aria-hidden="true">
      for row in 1..=squares_across { <span>"{row}"</span> }
    </div>
    <div class="sea">children()</div>
    <div class="coast" aria-hidden="true">
      <svg viewBox="0 0 10 160" preserveAspectRatio="none">
        <path d="M12-2H4C2 10 6 18 4 30S0 44 2 54s4 14 2 26S0 98 2 110s4 16 2 28 0 16-1 24h9z"/>
      </svg>
      <span>{say(:coast)}</span>
    </div>
  </div>
}

// Every square, in reading order.
pub const squares = List.filled_by(squares_across * squares_across, i => {
  Square { column: i % squares_across, row: i / squares_across }
})
