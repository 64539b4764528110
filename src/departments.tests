import test_tabs { css }
import server/scenarios
import ./account { signed_in }
import ./main { play }
import ./region { set_up_region }

test "the regional manager adds departments, and renames one" with scenarios, test_tabs {
  play(() => {
    tab = signed_in("admin").open_tab("/departments")
    for name in ["Pricing", "Safty", "PRICING"] {
      tab.type("New department", name)
      tab.click("Add")
    }

    expect tab.is_visible("There's already a department with that name.")
    tab.click("Rename Safty")
    tab.type("Name", "Safety")
    tab.click("Save")
    expect tab.texts(css(".department")) == ["Pricing", "Safety"]
  })
}

test "a department can't add or rename one, and a store can't list them" with scenarios {
  play(() => {
    region = set_up_region()
    renaming = Server.departments.rename(region.pricing, Edit.of("Pricing", "Boss"))
    expect region.pat.send(renaming) fails e and e.kind is :forbidden
    expect region.pat.send(Server.departments.add("Mine")) fails e and e.kind is :forbidden
    expect region.cora.send(Server.departments.list()) fails e and e.kind is :forbidden
  })
}
