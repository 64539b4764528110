import test_tabs { css }
import server/scenarios
import ./account { joined, signed_in }
import ./main { play }

test "the regional manager adds a store, and then changes it" with scenarios, test_tabs {
  play(() => {
    tab = signed_in("admin").open_tab("/stores")
    tab.click("Add a store")
    tab.type("Name", "Corner")
    tab.type("Aisles", "4")
    tab.type("Spare hours in a usual week", "2.1")
    tab.click("Save")
    expect tab.is_visible("Enter from 0 to 1,000 hours, to the quarter hour, such as 7.5.")
    tab.type("Spare hours in a usual week", "2.25")
    tab.click("Save")
    expect tab.texts(css("tbody td"))[..3] == ["Corner", "4", "2 h 15 min"]

    tab.click("Edit Corner")
    tab.type("Aisles", "5")
    tab.click("Save")
    expect tab.texts(css("tbody td"))[..3] == ["Corner", "5", "2 h 15 min"]
  })
}

test "two stores can't share a name, and nobody else can add one" with scenarios {
  play(() => {
    rita = signed_in("admin")
    _ = rita.send(Server.stores.add(StoreDetails { name: "Corner", aisles: 4, spare_hours: 2 }))
    again = Server.stores.add(StoreDetails { name: " corner", aisles: 9, spare_hours: 3 })
    expect rita.send(again) fails e and e.message == "There's already a store with that name."
    expect joined("mal").send(again) fails e and e.kind is :forbidden
  })
}
