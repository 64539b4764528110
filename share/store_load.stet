// How much of a store's spare time is in use in one week, and by which departments.
import ./department_tag { DepartmentTag }
import ./weeks { Week }
import ./workload { Aisles }

pub data Share { department: DepartmentTag, minutes: Int }

// Its times are in minutes.
pub data Load {
  store_id: Text,
  name: Text,
  week: Week,
  aisles: Aisles,
  spare: Int,
  is_adjusted: Bool,
  used: Int,
  shares: List<Share>,
}
