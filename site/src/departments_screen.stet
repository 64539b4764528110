// The regional manager's list of head office departments.
import editing { Draft }
import ../../share/department_tag { DepartmentTag }
import ../../src/departments
import ../../src/state { PlaceName }
import ./labels { DepartmentLabel }
import ./layout { Shell }

view DepartmentsScreen() at "/departments" in Shell {
  live listed = await Server.departments.list()

  <title>"Departments"</title>
  <hgroup>
    <h1>"Departments"</h1>
    <p>"The head office teams that can propose jobs. Each keeps its color on every screen."</p>
  </hgroup>
  <div class="card stack short-form">
    if @listed.is_empty() { <p class="empty">"There are no departments yet."</p> }
    <ul class="list">
      for department in @listed { <DepartmentRow department={department}/> }
    </ul>
    <form
      class="row"
      on.submit={
        _ = await Server.departments.add(form)
        form.reset()
      }
    >
      <div>
        <input name="name" aria-label="New department" placeholder="New department" required/>
      </div>
      <button class="primary">"Add"</button>
    </form>
  </div>
}

view DepartmentRow(department: DepartmentTag) {
  var is_renaming = false

  <li tabindex="-1">
    if @is_renaming {
      <RenameForm department={department} on.close={@is_renaming = false}/>
    } else {
      <div><DepartmentLabel department={department}/></div>
      <button
        class="ghost small"
        aria-label="Rename {department.name}"
        on.click={@is_renaming = true}
      >
        "Rename"
      </button>
    }
  </li>
}

view RenameForm(department: DepartmentTag, on.close) {
  var draft = Draft<PlaceName>.of(department.name)

  <form
    class="row"
    edits={edit @draft}
    key={department.id}
    on.submit={
      await Server.departments.rename(department.id, form)
      await on.close()
    }
  >
    <div><input aria-label="Name" value={edit @draft} required autofocus/></div>
    <button>"Save"</button>
    <button type="button" class="ghost" on.click={on.close()}>"Cancel"</button>
  </form>
}
