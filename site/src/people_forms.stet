// Inviting someone, and changing where they work.
import calls
import widgets/dialog { Dialog }
import widgets/toasts
import ../../src/access { Seat }
import ../../src/account { Place, UserName }
import ../../src/people { Person }
import ./layout { Field }

pub view InviteDialog(places: List<Place>, on.close) {
  fn invite(name: UserName, email: Text, place: Text) {
    await Server.people.invite(name, email, seat_with_key(places, place))
    toasts.show("An invitation is on its way to {email}.", kind: :success)
    await on.close()
  }

  <Dialog aria-label="Invitation" on.close={on.close()}>
    // allow(unchecked-edit): An invitation always starts blank.
    <form on.submit={await invite(form)}>
      <h2>"Invite someone"</h2>
      <Field label="Their name" name="name" required autocomplete="off"/>
      <Field label="Their email" name="email" type="email" required autocomplete="off"/>
      <PlaceField places={places} current={:waiting}/>
      <footer>
        <button class="primary">"Invite"</button>
        <button type="button" on.click={on.close()}>"Cancel"</button>
      </footer>
    </form>
  </Dialog>
}

pub view MoveDialog(person: Person, places: List<Place>, on.close) {
  live decision = calls.deciding_on(person.place.seat)

  fn move(place: Text) {
    ended = await Server.people.move(person.id, @decision.seen, seat_with_key(places, place))
    report_ended_invitations(ended)
    await on.close()
  }

  <Dialog aria-label="Change of place" on.close={on.close()}>
    // allow(unchecked-edit): The move is refused if their place has changed since it was shown.
    <form on.submit={await move(form)}>
      <hgroup>
        <h2>"Where does {person.name} work?"</h2>
        <p>{person.email}</p>
      </hgroup>
      <PlaceField places={places} current={person.place.seat}/>
      <footer>
        <button class="primary">"Save"</button>
        <button type="button" on.click={on.close()}>"Cancel"</button>
      </footer>
    </form>
  </Dialog>
}

// The notice stays until it's dismissed, since nothing else has these addresses now.
pub fn report_ended_invitations(addresses: [Text]) {
  if addresses.is_empty() { return }
  text =
    "These invitations have ended, so send any that are still wanted again: {addresses.join(", ")}"
  toasts.show(text, kind: :warning, duration: 0s)
}

view PlaceField(places: List<Place>, current: Seat) {
  <label>
    "Where they work"
    <select name="place" value={key_of(current)}>
      for place in places key key_of(place.seat) {
        <option value={key_of(place.seat)}>{option_text(place)}</option>
      }
    </select>
  </label>
  <small class="muted">"A regional manager can move or disable anyone else, including you."</small>
}

fn option_text(place: Place) -> Text {
  match place.seat {
    :department(_) => "Department: {place.name}"
    :store(_) => "Store: {place.name}"
    :waiting | :regional_manager => place.name
  }
}

fn key_of(seat: Seat) -> Text {
  match seat {
    :waiting => "waiting"
    :regional_manager => "region"
    :department(id) | :store(id) => id
  }
}

fn seat_with_key(places: [Place], key: Str) -> Seat {
  places.first_where(place => key_of(place.seat) == key)?.seat
    else fail calls.invalid("Choose where they work.", field: "place")
}
