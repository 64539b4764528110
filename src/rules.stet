// The rules that every change has to follow, whichever mutation makes it. If one is broken, nothing
// is saved. Each `proved require` has `stet prove` show that no mutation breaks that rule.
part of state

pub State is saved_state.Stored {
  keeps_members = true
  keeps_jobs = true
  staff_role = Role.regional_manager.rank()

  fn rules(before: State, after: State, edit tx: saved_state.Tx) {
    State { names, posts, departments, stores, time_zone } = after
    is_regional_manager = tx.role >= Role.regional_manager.rank()

    only_own_name = names.all_changes(before.names, (id, _, _) => id == tx.user_id)
    kept_names = tx.keeps_rule(
      "only the regional manager sets someone else's name",
      is_regional_manager or only_own_name,
    )
    proved require kept_names

    same_region = stores.all_changes(before.stores, (_, _, _) => false)
      and departments.all_changes(before.departments, (_, _, _) => false)
      and posts.all_changes(before.posts, (_, _, _) => false)
      and time_zone == before.time_zone
    kept_region = tx.keeps_rule(
      "only the regional manager sets up the region",
      is_regional_manager or same_region,
    )
    proved require kept_region
  }
}
