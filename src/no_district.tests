import keys
import server/scenarios
import ./samples { march, since, toys }
import ./scene { add_account, add_flat_district, admin, enter, post_return, sell, with_server }
import ./tax_table { Membership }

with scenarios
with Keys, keys.KeyChecks = scene.secrets()

fn report(first: Int, last: Int) -> Text {
  "/reports/no-district?from={march(first)}&through={march(last)}"
}

fn rows_of(path: Str) -> List<Text> {
  json.decode<List<UntaxedArea>>(admin().get(path).json_at("items"))
    .map(area => "{area.postal_code} {area.sales} {area.sold_cents}")
}

test "each sale with no district counts once, on its own day, whatever happens later" {
  with_server(() => {
    _ = add_flat_district("FR", 0)
    sell("zero-rated", "03-10", [toys(700)])
    for day in [9, 10, 20, 21] {
      sell("A-{day}", march(day), [toys(100, 3), toys(100, 3)], "7870")
    }

    sell("A-10", "03-10", [toys(100, 3), toys(100, 3)], "7870")  // a retry
    sell("free", "03-15", [toys(0)], "100011234")
    expect rows_of(report(10, 20)) == ["100011234 1 0", "7870 2 1200"]
    expect rows_of(report(9, 9)) == ["7870 1 600"] and rows_of(report(1, 8)).is_empty()

    _ = post_return("A-10", "R", "03-10", [(0, 3), (1, 3)])
    _ = enter("FR", "memberships", Membership { postal_code: "7870", period: since("03-01") })
    sell("afterward", "03-15", [toys(100)], "7870")
    expect rows_of(report(10, 20)) == ["100011234 1 0", "7870 2 1200"]
  })
}

test "postal codes are paged in order as text, each with all of its sales" {
  with_server(() => {
    for at, code in ["A1", "9", "10", "9", "09", "10", "A1"] {
      sell("{at}", march(10 + at), [toys(100)], code)
    }

    expect rows_of("{report(1, 31)}&limit=2") == ["09 1 100", "10 2 200"]
    next = admin().get("{report(1, 31)}&limit=2").text_at("next")
    expect rows_of("{report(1, 31)}&after={next}") == ["9 2 200", "A1 2 200"]
  })
}

test "the report is for accountants, and refuses dates as the totals owed do" {
  with_server(() => {
    expect add_account("ann", "accountant").get(report(1, 31)).status() == 200
    expect add_account("shop", "checkout").get(report(1, 31)).status() == 403
    scene.expect_bad_dates_refused("/reports/no-district")
  })
}
