// Jobs that were deferred before the week that was asked for was recorded.

fn deferred_long_ago(week: Week, happenings: [Happening]) -> Job {
  Job {
    terms: Terms {
      title: "Labels",
      instructions: "",
      week,
      effort: Effort { fixed: 5, per_aisle: 0 },
      store_ids: ["corner"],
    },
    status: :deferred,
    history: happenings.map(what => Event { at: Moment.epoch(), user_id: "rita", what }),
  }
}

fn to(week: Week) -> Happening { :deferred(week, "Busy") }

test "an old deferral's limit is the earliest week in its history since its last edit" {
  expect deferred_long_ago(15, [:proposed, to(15)]).earliest_week() == 15
  expect deferred_long_ago(15, [:proposed, to(12), to(15)]).earliest_week() == 12
  expect deferred_long_ago(15, [:proposed, to(9), :edited, to(11), :edited, to(13), to(15)])
      .earliest_week()
    == 13
  expect deferred_long_ago(14, [:proposed, to(12), to(15), :moved_back(14, "Oops")]).earliest_week()
    == 12
}

test "an old deferral stays deferred, with the same limit, wherever it's moved" {
  moved = deferred_long_ago(15, [:proposed, to(12), to(15)]).moved_to(each(12, 13, 20))
  expect moved.status is :deferred and moved.earliest_week() == 12
}
