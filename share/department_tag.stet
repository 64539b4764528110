// How the page shows a department.
pub data DepartmentTag { key id: Text, name: Text, color: Int }
