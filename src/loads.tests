// The preview under a proposal's fields, which the page works out from the stores' loads.
import test_tabs { css }
import server/scenarios { becomes_true, wait }
import ./main { play }
import ./region { set_up_region, this_week }

with scenarios, test_tabs

test "a repeating job's preview warns of an overload in any of its weeks" {
  play(() => {
    region = set_up_region()
    _ = region.release_new("Stocktaking", 100, 0, week: this_week + 2)
    tab = region.sam.open_tab("/propose")
    tab.type("Fixed minutes", "60")
    tab.type("Repeat", "3 weeks running")
    expect tab.texts(css(".verdict")) == ["This would overload Corner."]
    expect tab.texts(css(".outcome")) == ["40 min over", "7 h 20 min left"]
    expect tab.is_visible("6 h in all")
  })
}

test "minutes that can't be read aren't previewed as no time at all" {
  play(() => {
    tab = set_up_region().sam.open_tab("/propose")
    (field, typed) = each(("Minutes per aisle", "30.5"), ("Fixed minutes", "6001"))
    tab.type(field, typed)
    expect not tab.has_text(css(".verdict"), "stores have time for this")
    expect tab.texts(css(".cost, .outcome, .total")).is_empty()
  })
}

test "one week's loads aren't used to preview another, while that one's are on their way" {
  play(() => {
    region = set_up_region()
    _ = region.release_new("Stocktaking", 100, 0)
    tab = region.sam.open_tab("/propose")
    tab.type("Fixed minutes", "60")
    tab.set_network(:offline)
    tab.type("Which week?", "Mar 1 – Mar 7 · This week")
    wait(10s)
    expect not tab.has_text(css(".verdict"), "stores have time for this")
    expect tab.texts(css(".outcome")).is_empty()

    tab.set_network(:ok)
    expect becomes_true(1m, () => tab.is_visible("This would overload Corner."))
  })
}
