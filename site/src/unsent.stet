// People share devices, so unsent work is erased when its author signs out or anyone else signs in.
//
// site.Config's `erase_unsent_at_sign_out` would also erase it when a session just ends. `Storage`
// only reaches the present account's, so this goes by the names that Stet gives it in the browser.
// Those aren't documented, so check them after upgrading Stet.
import browser
import calls
import ../../src/account

const signed_out_key = "has signed out"

// The next page finishes this, since another tab may still be saving.
task erase_at_sign_out {
  await calls.at_sign_out(() => {
    _ = Storage.set(:device, signed_out_key, "yes")
    for key in Storage.keys(:unsent) { _ = Storage.set(:unsent, key, none) }
  })
}

// Signing in or out loads the page afresh, which starts this.
task erase_what_was_left {
  if Storage.get(:device, signed_out_key) is not none {
    _ = Storage.set(:device, signed_out_key, none)
    await erase_all_but(none)
  } else if unsent_keys().size > Storage.keys(:unsent).size {
    // A visitor erases nothing, since they may be its author.
    me = await Server.account.me() catch _ { return }
    await erase_all_but(me.id)
  }
}

// Every account's. A browser that allows the page no storage has none.
fn unsent_keys() -> List<Text> {
  stored = window.local_storage catch _ { return [] }
  List.filled_by(stored.length, i => stored.key(i) else "").filter(key => key.contains(":unsent/"))
}

fn erase_all_but(kept_id: Text?) {
  for key in unsent_keys() {
    if not is_kept(key, kept_id) { window.local_storage.remove_item(key) }
  }

  // Stet keeps a copy here, to put back after a crash.
  for copy_of in await window.indexed_db.databases() {
    name = copy_of.name else continue
    if name.starts_with("stet-unsent-files/") and not is_kept(name, kept_id) {
      _ = window.indexed_db.delete_database(name)
    }
  }
}

fn is_kept(name: Str, kept_id: Text?) -> Bool { kept_id is some(id) and name.contains("/{id}") }
