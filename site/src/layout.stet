// What the screens share.
import avatar { Avatar }
import drafts
import fields
import icons { Icon }
import router
import extra/data_table
import widgets/dialog
import widgets/menus
import widgets/toasts
import widgets/tooltips
import ../../src/access { Seat }
import ../../src/account
import ./sign_in { SignInAgain }

// Goes around every screen, including the sign-in form.
pub view Layout(children: view()) {
  <title>"What Head Office Asks"</title>
  if Server.session_ended { <SignInAgain/> }

  // An invisible screen keeps its typing and its scroll position.
  <div class.signed-out={Server.session_ended}>
    children()
    <dialog.ConfirmDialog/>
    <toasts.ToastList/>
    <tooltips.Tooltips/>
  </div>

  // The last title wins, and the screen's may be private.
  if Server.session_ended { <title>"Sign in again"</title> }
}

// Goes around the screens that need no account.
pub view Lobby(children: view()) in Layout { <main class="lobby stack">children()</main> }

// Goes around the screens that need an account.
pub view Shell(children: view()) in Layout {
  live me = await Server.account.me()

  task live { await Server.follow_changes() }

  <div class="shell">
    <header>
      <a class="brand" href="/"><Icon name={icons.shopping_basket}/>"What Head Office Asks"</a>
      <Navigation seat={@me.place.seat}/>
      <div class="row">
        <menus.Menu class="ghost" aria-label="Your menu">
          view label() {
            <Avatar name={@me.name}/>
            <span class="who">
              {@me.name}
              if @me.place.name != @me.name { <small>{@me.place.name}</small> }
            </span>
          }
          <menus.MenuLink href="/account">"Your account"</menus.MenuLink>
          <menus.MenuItem on.click={Server.sign_out("/")}>"Sign out"</menus.MenuItem>
        </menus.Menu>
      </div>
    </header>
    <main class="flow">
      <drafts.UnsavedDrafts/>
      children()
    </main>
  </div>
}

// A store manager has just one screen, so needs no links.
view Navigation(seat: Seat) {
  if seat is :store(_) | :waiting { return }
  <nav>
    <NavLink to="week"><Icon name={icons.calendar_days}/>"Week"</NavLink>
    <NavLink to="jobs"><Icon name={icons.clipboard_list}/>"Jobs"</NavLink>
    <NavLink to="outstanding"><Icon name={icons.list_todo}/>"Outstanding"</NavLink>
    <NavLink to="stores"><Icon name={icons.store}/>"Stores"</NavLink>
    if seat is :regional_manager {
      <NavLink to="departments"><Icon name={icons.building_2}/>"Departments"</NavLink>
      <NavLink to="people"><Icon name={icons.users}/>"People"</NavLink>
    }
  </nav>
}

view NavLink(to: Str, children: view()) {
  <a href="/{to}" aria-current={if router.segments().first() == to { "page" }}>
    children()
  </a>
}

// An input and its label. If what's typed is refused, Stet puts the reason after the label, inside
// the div.
pub view Field(label: Str, ...input) {<div><label>{label} <input .../></label></div>}

// A table's footer, for one that's too long for a page.
pub view PageButtons<T: fields.Fields + Owned + Copy>(table: data_table.table<T>) {
  if table.records.size > (data_table.Query {}).page_size { <data_table.Footer table={table}/> }
}
