// The secretary's two dialogs for a boat.
import editing { Draft }
import messages
import widgets/dialog
import ../../src/fleet { Boat }
import ../../src/people
import ./layout { Field }

table Say                 | text: Literal? {
  rename(boat: Text)      | `Rename {boat}`
  name                    | `Boat's name`
  save                    | `Save`
  cancel                  | `Cancel`
  skipper_for(boat: Text) | `A skipper for {boat}`
  member                  | `Member`
  choose                  | `Choose a member`
  only_free               | `Only members who have no boat are listed.`
  invite                  | `Invite someone new`
  add_skipper             | `Add skipper`
}

Say is translated

pub view RenameDialog(boat: Boat, on.close) {
  var draft = Draft.of(boat.name)

  <dialog.Dialog aria-label={say(:rename(boat.name))} on.close={on.close()}>
    <form
      edits={edit @draft}
      key={boat.id}
      on.submit={
        await Server.fleet.rename_boat(boat.id, form)
        on.close()
      }
    >
      <h2>{say(:rename(boat.name))}</h2>
      <Field label={say(:name)} value={edit @draft} required autofocus/>
      <Buttons accept={say(:save)} on.cancel={on.close()}/>
    </form>
  </dialog.Dialog>
}

pub view SkipperDialog(boat: Boat, on.close) {
  live everyone = Server.people.list()

  <dialog.Dialog aria-label={say(:skipper_for(boat.name))} on.close={on.close()}>
    <form
      on.submit={
        await Server.fleet.add_skipper(boat.id, form)
        on.close()
      }
    >
      <h2>{say(:skipper_for(boat.name))}</h2>
      <label>
        {say(:member)}
        <select name="member_id" required>
          <option value="">{say(:choose)}</option>
          for person in @everyone else [] if person.boat is none and not person.is_disabled {
            <option value={person.id}>{person.name}</option>
          }
        </select>
      </label>
      <p class="muted">"{say(:only_free)} " <a href="/people">{say(:invite)}</a></p>
      <Buttons accept={say(:add_skipper)} on.cancel={on.close()}/>
    </form>
  </dialog.Dialog>
}

view Buttons(accept: Str, on.cancel) {
  <footer>
    <button type="button" on.click={on.cancel()}>{say(:cancel)}</button>
    <button class="primary">{accept}</button>
  </footer>
}
