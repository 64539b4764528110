// The small region that most scenes begin with.
import server/scenarios { TestClient }
import ../share/weeks { Week }
import ../share/workload { Effort }
import ./account { signed_in }
import ./departments
import ./job { Terms }
import ./people { invited }
import ./proposals { Proposal }
import ./stores { StoreDetails }

// A scene starts on Monday, March 1, 2027.
pub const this_week: Week = 2_982

pub data Region {
  rita: TestClient,  // the regional manager
  pat: TestClient,   // in Pricing
  sam: TestClient,   // in Safety
  cora: TestClient,  // manages Corner
  pricing: Text,
  safety: Text,
  corner: Text,  // 4 aisles and 120 spare minutes
  mall: Text,    // 20 aisles and 600 spare minutes
}

pub fn set_up_region() -> Region {
  rita = signed_in("admin")
  pricing = rita.send(Server.departments.add("Pricing"))
  safety = rita.send(Server.departments.add("Safety"))
  mall = rita.send(Server.stores.add(StoreDetails { name: "Mall", aisles: 20, spare_hours: 10 }))
  corner = rita.send(Server.stores.add(StoreDetails { name: "Corner", aisles: 4, spare_hours: 2 }))
  Region {
    pat: invited("pat", :department(pricing)).0,
    sam: invited("sam", :department(safety)).0,
    cora: invited("cora", :store(corner)).0,
    rita,
    pricing,
    safety,
    corner,
    mall,
  }
}

// A job for both stores, this week.
pub fn Region.terms(self, title: Str, fixed: Int, per_aisle: Int) -> Terms {
  Terms {
    title,
    instructions: "",
    week: this_week,
    effort: Effort { fixed, per_aisle },
    store_ids: [@corner, @mall],
  }
}

pub fn propose_job(member: TestClient, terms: Terms) -> Text {
  member.send(Server.proposals.propose(terms, 1))
}

pub fn proposal(member: TestClient, id: Str) -> Proposal { member.send(Server.proposals.one(id)) }
