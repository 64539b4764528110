// The small labels that several screens use.
import ../../src/departments { DepartmentTag }

pub view DepartmentLabel(department: DepartmentTag) {
  <span class="department color-{department.color}">{department.name}</span>
}
