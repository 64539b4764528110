// The small region that most scenes begin with.
import server/scenarios { TestClient }
import ./account { signed_in }
import ./departments
import ./people { invited }
import ./stores { StoreDetails }

pub data Region {
  rita: TestClient,  // the regional manager
  pat: TestClient,   // in Pricing
  sam: TestClient,   // in Safety
  cora: TestClient,  // manages Corner
  pricing: Text,
  safety: Text,
  corner: Text,  // 4 aisles and 120 spare minutes
  mall: Text,    // 20 aisles and 600 spare minutes
}

pub fn set_up_region() -> Region {
  rita = signed_in("admin")
  pricing = rita.send(Server.departments.add("Pricing"))
  safety = rita.send(Server.departments.add("Safety"))
  mall = rita.send(Server.stores.add(StoreDetails { name: "Mall", aisles: 20, spare_hours: 10 }))
  corner = rita.send(Server.stores.add(StoreDetails { name: "Corner", aisles: 4, spare_hours: 2 }))
  Region {
    pat: invited("pat", :department(pricing)).0,
    sam: invited("sam", :department(safety)).0,
    cora: invited("cora", :store(corner)).0,
    rita,
    pricing,
    safety,
    corner,
    mall,
  }
}
