// The fields of a report, for sending one and for correcting one.
import editing { Draft }
import form_state
import messages
import unicode
import ../../share/grid { Square, parts_across }
import ../../share/species { Species }
import ../../src/reports { Details }
import ./chart { Chart }
import ./words

table Say | text: Literal? {
  species | `What did you catch?`
  kilos   | `How many kilograms?`
  square  | `Where? Only you will see this square.`
  squares | `Squares`
  parts   | `Bold lines mark the parts. You can report from at most 3 in a day.`
}

Say is translated

// `children` follow the last field.
pub view ReportFields(form_id: Str, edit draft: Draft<Details>, children: view()) {
  <div class="report-fields">
    <div class="stack">
      <SpeciesPicker species={edit @draft.species}/>
      <div>
        <label>
          {say(:kilos)}
          <input
            class="kilos"
            name="kilos"
            inputmode="numeric"
            autocomplete="off"
            required
            value={edit @draft.kilos}
            on.change={await remove_space(form_id, @draft.kilos.text())}
          />
        </label>
      </div>
    </div>
    <SquarePicker square={edit @draft.square}/>
    <div class="stack">children()</div>
  </div>
}

// The field reads any other spelling by itself. This enters the digits as a person would, since
// Back doesn't refill a form whose draft was edited by code.
fn remove_space(form_id: Text, typed: Text) {
  if spaced_digits(typed) is some(digits) { await form_state.enter(form_id, "kilos", digits) }
}

// Returns the digits of a number that has one space before the last three, as French writes it.
fn spaced_digits(typed: Str) -> Text? {
  number = unicode.trim(typed)
  var plain = ""
  for character in (number.strip_prefix("+") else number).chars {
    is_space = character is ' ' | '\u{a0}' | '\u{202f}'
    if is_space { plain.add(" ") } else { plain.add("{try unicode.digit_value(character)}") }
  }

  (thousands, some(rest)) = plain.cut(' ') else return none
  if thousands.is_empty() or rest.size != 3 or rest.has(' ') { return none }
  "{thousands}{rest}"
}

view SpeciesPicker(edit species: Draft<Species>) {
  <fieldset name="species">
    <legend>{say(:species)}</legend>
    <div class="species">
      for choice in Species.all {
        <label class="chip-choice">
          <input
            type="radio"
            name="species"
            value={choice}
            checked={edit @species}
            aria-label={words.local_name(choice)}
            required
          />
          {words.local_name(choice)}
          if choice is not :other { <small>{words.common_name(choice)}</small> }
        </label>
      }
    </div>
  </fieldset>
}

// The square isn't kept on the device, since phones are often shared.
view SquarePicker(edit square: Draft<Square>) {
  <fieldset name="square" class="where">
    <legend>{say(:square)}</legend>
    <Chart label={say(:squares)}>
      for choice in chart.squares key "{choice}" {
        <label class="square">
          <input
            type="radio"
            name="square"
            value="{choice}"
            checked={edit @square}
            required
            data-never-store=""
          />
          "{choice}"
        </label>
      }
      <div class="parts" aria-hidden="true">
        for _ in 0..parts_across * parts_across { <div></div> }
      </div>
    </Chart>
    <small class="muted">{say(:parts)}</small>
  </fieldset>
}
