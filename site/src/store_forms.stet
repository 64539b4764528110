// The regional manager's forms for a store.
import editing { Draft }
import widgets/dialog { Dialog }
import ../../share/store_load { Load }
import ../../src/stores { ListedStore, StoreDetails, WeekHours }
import ./layout { Field }
import ./week_names { dates_text }

pub view NewStoreDialog(on.close) {
  var draft = Draft<StoreDetails>.blank()

  <Dialog aria-label="New store" on.close={on.close()}>
    <form
      edits={edit @draft}
      key={1}
      on.submit={
        _ = await Server.stores.add(form)
        await on.close()
      }
    >
      <h2>"New store"</h2>
      <StoreFields store={edit @draft} on.cancel={on.close()}/>
    </form>
  </Dialog>
}

pub view EditStoreDialog(store: ListedStore, on.close) {
  var draft = Draft.of(store.details)

  <Dialog aria-label="Edit store" on.close={on.close()}>
    <form
      edits={edit @draft}
      key={store.id}
      on.submit={
        await Server.stores.update(store.id, form)
        await on.close()
      }
    >
      <hgroup>
        <h2>"Edit {store.details.name}"</h2><p>"This applies from the present week on."</p>
      </hgroup>
      <StoreFields store={edit @draft} on.cancel={on.close()}/>
    </form>
  </Dialog>
}

view StoreFields(edit store: Draft<StoreDetails>, on.cancel) {
  <Field label="Name" value={edit @store.name} required autocomplete="off"/>
  <div class="pair">
    <Field label="Aisles" inputmode="numeric" value={edit @store.aisles} required/>
    <Field label="Spare hours a week" inputmode="decimal" value={edit @store.spare_hours} required/>
  </div>
  <footer>
    <button class="primary">"Save"</button>
    <button type="button" on.click={on.cancel()}>"Cancel"</button>
  </footer>
}

pub view WeekHoursDialog(load: Load, hours: WeekHours, on.close) {
  var draft = Draft.of(hours)

  <Dialog aria-label="Hours for one week" on.close={on.close()}>
    <form
      edits={edit @draft}
      key={(load.store_id, load.week)}
      on.submit={
        await Server.stores.adjust_week(load.store_id, load.week, form)
        await on.close()
      }
    >
      <hgroup>
        <h2>"{load.name}, {dates_text(load.week)}"</h2>
        <p>
          "For a week with holidays, sickness or extra staff. Leave it blank for the usual hours."
        </p>
      </hgroup>
      <Field label="Spare hours that week" inputmode="decimal" value={edit @draft.hours}/>
      <footer>
        <button class="primary">"Save"</button>
        <button type="button" on.click={on.close()}>"Cancel"</button>
      </footer>
    </form>
  </Dialog>
}
