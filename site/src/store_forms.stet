// The regional manager's forms for a store.
import editing { Draft }
import widgets/dialog { Dialog }
import ../../src/stores { ListedStore, StoreDetails }
import ./layout { Field }

pub view NewStoreDialog(on.close) {
  var draft = Draft<StoreDetails>.blank()

  <Dialog aria-label="New store" on.close={on.close()}>
    <form
      edits={edit @draft}
      key={1}
      on.submit={
        _ = await Server.stores.add(form)
        await on.close()
      }
    >
      <h2>"New store"</h2>
      <StoreFields store={edit @draft} on.cancel={on.close()}/>
    </form>
  </Dialog>
}

pub view EditStoreDialog(store: ListedStore, on.close) {
  var draft = Draft.of(store.details)

  <Dialog aria-label="Edit store" on.close={on.close()}>
    <form
      edits={edit @draft}
      key={store.id}
      on.submit={
        await Server.stores.update(store.id, form)
        await on.close()
      }
    >
      <h2>"Edit {store.details.name}"</h2>
      <StoreFields store={edit @draft} on.cancel={on.close()}/>
    </form>
  </Dialog>
}

view StoreFields(edit store: Draft<StoreDetails>, on.cancel) {
  <Field label="Name" value={edit @store.name} required autocomplete="off"/>
  <div class="pair">
    <Field label="Aisles" inputmode="numeric" value={edit @store.aisles} required/>
    <Field
      label="Spare hours in a usual week"
      inputmode="decimal"
      value={edit @store.spare_hours}
      required
    />
  </div>
  <footer>
    <button class="primary">"Save"</button>
    <button type="button" on.click={on.cancel()}>"Cancel"</button>
  </footer>
}
