import keys
import tasks
import server/scenarios
import ./office { bill, partner, with_server }

with scenarios
with keys.Keys, KeyChecks = office.secrets()

fn late(query: Str = "") -> List<Text> {
  items = json.decode<List<LateDocument>>(partner().get("/late-documents{query}").json_at("items"))
  items.map(each => "{each.client_name} {each.document.number}: {each.document.late_for}")
}

test "a document is late for each closed month that it was issued in or covers" {
  with_server(() => {
    (bakery, garage) = (office.add_client("Bakery"), office.add_client("Garage"))
    on_time = bill("1", "2026-12-05")
    _ = bakery.submit([on_time])
    for month in ["2026-11", "2026-12"] { expect bakery.close(month).status() == 204 }

    _ = garage.submit([on_time])
    _ = bakery.submit([
      on_time,
      bill("2", "2026-12-31").covering("2027-01", "2027-01"),
      bill("3", "2027-02-01").covering("2026-11", "2027-01"),
      bill("4", "2027-01-01"),
    ])
    expect late() == ["Bakery 2: [2026-12]", "Bakery 3: [2026-11, 2026-12]"]
    expect late("?month=2026-11").size == 1 and late("?client_id=2").is_empty()
    expect bakery.owner.get("/late-documents").status() == 403
  })
}

test "a late document stays listed until it's reviewed, which is done once" {
  with_server(() => {
    bakery = office.add_client("Bakery")
    _ = bakery.close("2026-12")
    _ = bakery.submit([bill("1", "2026-12-05"), bill("2", "2027-01-05")])

    (path, note) = ("{bakery.path}/documents", `{"note":"Correction filed"}`)
    expect bakery.owner.post("{path}/1/review", note).status() == 403
    expect [1, 1, 2, 3].map(id => partner().post("{path}/{id}/review", note).status())
      == [204, 409, 409, 404]
    expect late().is_empty()
    expect partner().get("/late-documents?reviewed=true").text_at("items.0.review_note")
      == "Correction filed"
  })
}

test "a batch that races a closing either blocks it or is late" {
  set_time_limit(120s)
  with_server(() => {
    bakery = office.add_client("Bakery")
    statuses = simulate(only: [:lost_reply], () => tasks.map_index(2, i => {
      if i == 0 { return bakery.close("2027-01").end }
      bakery.submit([bill("Z/1", "2027-01-05").as_advance()]).end
    }))

    is_on_file = bakery.read("/documents").int_at("items.size") == 1
    is_closed = bakery.list("2027-01").state == :closed
    expect is_on_file or statuses[1] is not :status(200)
    expect late().size == if is_on_file and is_closed { 1 } else { 0 }
  })
}
