import keys
import tasks
import server/scenarios
import ./office { bill, partner, with_server }

with scenarios
with keys.Keys, KeyChecks = office.secrets()

fn late(query: Str = "") -> List<Text> {
  items = json.decode<List<LateDocument>>(partner().get("/late-documents{query}").json_at("items"))
  items.map(each => "{each.client_name} {each.document.number}: {each.document.late_for}")
}

test "a document is late for each closed month that it was issued in or covers" {
  with_server(() => {
    (bakery, garage) = (office.add_client("Bakery"), office.add_client("Garage"))
    on_time = bill("1", "2026-12-05")
    _ = bakery.submit([on_time])
    for month in ["2026-11", "2026-12"] { expect bakery.close(month).status() == 204 }

    _ = garage.submit([on_time])
    _ = bakery.submit([
      on_time,
      bill("2", "2026-12-31").covering("2027-01", "2027-01"),
      bill("3", "2027-02-01").covering("2026-11", "2027-01"),
      bill("4", "2027-01-01"),
    ])
    expect late() == ["Bakery 2: [2026-12]", "Bakery 3: [2026-11, 2026-12]"]
    expect late("?month=2026-11").size == 1 and late("?client_id=2").is_empty()
    expect bakery.owner.get("/late-documents").status() == 403
  })
}

test "a late document stays listed until it's reviewed, which is done once" {
  with_server(() => {
    bakery = office.add_client("Bakery")
    _ = bakery.close("2026-12")
    _ = bakery.submit([bill("1", "2026-12-05"), bill("2", "2027-01-05")])

    (path, note) = ("{bakery.path}/documents", `{"note":"Correction filed"}`)
    expect bakery.owner.post("{path}/1/review", note).status() == 403
    expect [1, 1, 2, 3].map(id => partner().post("{path}/{id}/review", note).status())
      == [204, 409, 409, 404]
    expect late().is_empty()
    expect partner().get("/late-documents?reviewed=true").text_at("items.0.review_note")
      == "Correction filed"
  })
}

fn late_amendments(query: Str = "") -> List<Text> {
  reply = partner().get("/late-amendments{query}")
  json.decode<List<LateAmendment>>(reply.json_at("items")).map(each => {
    Amendment { before, after, late_for, .. } = each.amendment
    dates = [before, after].map(version => version.value.details.value.issued_on)
    "{each.client_name} {dates[0]} to {dates[1]}: {late_for}"
  })
}

test "an amendment is late for each closed month of either version" {
  with_server(() => {
    (bakery, garage) = (office.add_client("Bakery"), office.add_client("Garage"))
    for business in [bakery, garage] { _ = business.submit([bill("1", "2026-12-05")]) }
    for month in ["2026-11", "2026-12"] { expect bakery.close(month).status() == 204 }

    expect garage.amend(2, bill("1", "2026-11-05")).status() == 201
    for version in [
      bill("1", "2027-01-05"),
      bill("1", "2027-01-06"),
      bill("1", "2027-01-07").covering("2026-10", "2026-11"),
      bill("1", "2026-12-08"),
    ] {
      expect bakery.amend(1, version).status() == 201
    }

    expect late_amendments() == [
      "Bakery 2026-12-05 to 2027-01-05: [2026-12]",
      "Bakery 2027-01-06 to 2027-01-07: [2026-11]",
      "Bakery 2027-01-07 to 2026-12-08: [2026-11, 2026-12]",
    ]
    expect ["month=2026-11", "client_id=1", "client_id=2", "limit=1"].map(
      query => late_amendments("?{query}").size
    ) == [2, 3, 0, 1]
    expect late().is_empty() and bakery.owner.get("/late-amendments").status() == 403

    overview = partner().get("/overview")
    expect [0, 1].map(at => overview.int_at("items.{at}.late_amendments")) == [3, 0]
  })
}

test "a late amendment stays listed until it's reviewed, and keeps its document on file" {
  with_server(() => {
    (bakery, garage) = (office.add_client("Bakery"), office.add_client("Garage"))
    _ = bakery.close("2026-12")
    _ = bakery.submit([bill("1", "2026-12-05"), bill("2", "2027-01-05")])
    for id in [1, 2] { _ = bakery.amend(id, bill("{id}", "2027-01-06")) }
    expect bakery.withdraw(1).text_at("code") == "month_closed"
    expect bakery.withdraw(2).status() == 204

    (path, note) = ("{bakery.path}/amendments", `{"note":"Correction filed"}`)
    expect bakery.owner.post("{path}/1/review", note).status() == 403
    expect partner().post("{garage.path}/amendments/1/review", note).status() == 404
    expect [1, 1, 2, 3].map(id => partner().post("{path}/{id}/review", note).status())
      == [204, 409, 409, 404]
    expect late_amendments().is_empty()
    expect partner().get("/late-amendments?reviewed=true").text_at("items.0.review_note")
      == "Correction filed"
    expect not bakery.read("/amendments").contains("Correction filed")

    // The document's own lateness is another matter.
    expect late() == ["Bakery 1: [2026-12]"]
  })
}

// Follows `next` through the first client's late documents or amendments, one to a page. Returns
// each in brief, as in "2", or "2 Seen by 3" once it's reviewed.
fn page_by_page(kind: Str, query: Str) -> List<Text> {
  var found = List<Text>(), after = ""
  loop {
    reply = partner().get("/late-{kind}s?client_id=1&limit=1&{query}&after={after}")
    page = json.parse(reply.body)
    for item in page.at("items").items() {
      id = item.at(kind).at("id").int()
      review = item.at("review_note").opt_text()
      found.push(
        if review is some(note) { "{id} {note} by {item.at("reviewed_by").int()}" } else { "{id}" }
      )
    }

    after = page.at("next").opt_text() else return found
  }
}

test "both late lists are filtered and paged alike, and show who reviewed what" {
  with_server(() => {
    bakery = office.add_client("Bakery", first_month: "2026-10")
    for month in ["2026-10", "2026-11"] { expect bakery.close(month).status() == 204 }
    papers = [bill("X/1", "2026-10-10"), bill("X/2", "2026-11-10"), bill("X/3", "2026-11-10")]
    _ = bakery.submit(papers[..1])
    _ = bakery.submit(papers[1..])
    for at, paper in papers {
      expect bakery.amend(at + 1, office.Paper { ..paper, gross: 7 }).status() == 201
    }

    for kind in ["document", "amendment"] {
      for id in [1, 2] {
        path = "{bakery.path}/{kind}s/{id}/review"
        expect bakery.bookkeeper.post(path, `{"note":"Seen"}`).status() == 204
      }

      expect page_by_page(kind, "reviewed=true") == ["1 Seen by 3", "2 Seen by 3"]
      expect page_by_page(kind, "reviewed=true&month=2026-11") == ["2 Seen by 3"]
      expect page_by_page(kind, "month=2026-11") == ["3"]
      expect page_by_page(kind, "month=2026-10").is_empty()
      expect partner().get("/overview").int_at("items.0.late_{kind}s") == 1
    }
  })
}

test "a batch that races a closing either blocks it or is late" {
  set_time_limit(120s)
  with_server(() => {
    bakery = office.add_client("Bakery")
    statuses = simulate(only: [:lost_reply], () => tasks.map_index(2, i => {
      if i == 0 { return bakery.close("2027-01").end }
      bakery.submit([bill("Z/1", "2027-01-05").as_advance()]).end
    }))

    is_on_file = bakery.read("/documents").int_at("items.size") == 1
    is_closed = bakery.list("2027-01").state == :closed
    expect is_on_file or statuses[1] is not :status(200)
    expect late().size == if is_on_file and is_closed { 1 } else { 0 }
  })
}
