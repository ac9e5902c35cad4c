// The cooperative's boats. Only the secretary gets the buttons.
import calls
import editing { Draft }
import icons { Icon }
import messages
import widgets/dialog
import widgets/menus
import ../../src/account
import ../../src/fleet { Boat }
import ./layout { Field, Shell }

table Say                | text: Literal? {
  title                  | `The fleet`
  boat_count(count: Int) | `{count, plural, =0 {No boats} one {# boat} other {# boats}} in the cooperative`
  no_boats               | `No boats are listed yet.`
  new_name               | `New boat's name`
  add                    | `Add boat`
  options(boat: Text)    | `Options for {boat}`
  rename                 | `Rename`
  name                   | `Boat's name`
  save                   | `Save`
  cancel                 | `Cancel`
  remove                 | `Remove`
  ask_remove(boat: Text) | `Remove {boat}?`
  remove_detail          | `Its past reports still count.`
  accept_remove          | `Remove boat`
}

Say is translated

view FleetScreen() at "/fleet" in Shell {
  live boats = await Server.fleet.list()
  live is_secretary = await Server.account.is_staff()

  <title>{say(:title)}</title>
  <header>
    <hgroup><h1>{say(:title)}</h1><p>{say(:boat_count(@boats.size))}</p></hgroup>
    if @is_secretary { <NewBoatForm/> }
  </header>
  if @boats.is_empty() { <p class="empty">{say(:no_boats)}</p> }
  <ul class="boats">
    for boat in @boats { <BoatCard boat={boat} may_change={@is_secretary}/> }
  </ul>
}

view NewBoatForm() {
  <form
    class="row"
    on.submit={
      _ = await Server.fleet.add_boat(form)
      form.reset()
    }
  >
    <div>
      <input
        name="name"
        aria-label={say(:new_name)}
        placeholder={say(:new_name)}
        required
        autocomplete="off"
      />
    </div>
    <button class="primary">{say(:add)}</button>
  </form>
}

view BoatCard(boat: Boat, may_change: Bool) {
  live decision = calls.deciding_on(boat)
  var is_renaming = false

  action remove() {
    skip if running

    if await dialog.confirm(
      say(:ask_remove(boat.name)),
      detail: say(:remove_detail),
      accept: say(:accept_remove),
      is_destructive: true,
    ) {
      await Server.fleet.remove_boat(@decision.seen)
    }
  }

  <li class="boat card stack">
    <header>
      <Icon name={icons.sailboat}/>
      <h2>{boat.name}</h2>
      if may_change {
        <menus.Menu class="ghost icon small" aria-label={say(:options(boat.name))}>
          view label() { <Icon name={icons.ellipsis}/> }
          <menus.MenuItem on.click={@is_renaming = true}>{say(:rename)}</menus.MenuItem>
          <menus.MenuItem on.click={remove()}>{say(:remove)}</menus.MenuItem>
        </menus.Menu>
      }
    </header>
    if @is_renaming {
      <RenameDialog boat={boat} on.close={@is_renaming = false}/>
    }
  </li>
}

view RenameDialog(boat: Boat, on.close) {
  var draft = Draft.of(boat.name)

  <dialog.Dialog aria-label={say(:rename)} on.close={on.close()}>
    <form
      edits={edit @draft}
      key={boat.id}
      on.submit={
        await Server.fleet.rename_boat(boat.id, form)
        on.close()
      }
    >
      <Field label={say(:name)} value={edit @draft} required autofocus/>
      <footer>
        <button type="button" on.click={on.close()}>{say(:cancel)}</button>
        <button class="primary">{say(:save)}</button>
      </footer>
    </form>
  </dialog.Dialog>
}
