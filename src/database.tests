// The database keeps these rules itself, whatever a route does.
import keys
import sql
import server/scenarios
import server/test_db
import ./main
import ./office { bill, with_server }

with scenarios
with keys.Keys, KeyChecks = office.secrets()

fn is_refused(statement: sql.Statement) -> Bool {
  with db.Pool = db.new_pool(), db.Db = test_db.of_scene() {
    _ = db.execute(statement) catch _ { return true }
  }

  false
}

test "the database refuses a decision that isn't a bookkeeper's" {
  with_server(() => {
    _ = office.add_with_supplier("Bakery")
    (partner, client, bookkeeper) = (1, 2, 3)
    for account in [partner, client, bookkeeper] {
      expect is_refused("""
        insert into decision (client_id, supplier_id, month, verdict, reason, decided_by)
        values (1, 1, '2027-01', 'excused', 'Shut', {account})
        """)
        == (account != bookkeeper)
    }
  })
}

test "the database has each decision be about one thing, and a conflict's be an excuse" {
  with_server(() => {
    bakery = office.add_with_supplier("Bakery")
    _ = bakery.submit([bill("1", "2027-01-05"), bill("1", "2027-01-06")])
    _ = bakery.excuse("2027-01", "conflict-1")

    expect is_refused("update decision set supplier_id = 1")
    expect is_refused("update decision set conflict_id = null")
    expect is_refused("update decision set verdict = 'matched', document_id = 1")
    expect not is_refused("update decision set conflict_id = null, supplier_id = 1")
    expect is_refused("update decision set first_number = 1")
  })
}

test "the database refuses a second copy of a document" {
  with_server(() => {
    _ = office.add_client("Bakery").submit([bill("1", "2027-01-05"), bill("2", "2027-01-05")])
    for key in ["1", "3"] {
      expect is_refused("update document set number_key = {key} where id = 2") == (key == "1")
    }
  })
}

test "the database refuses a second invoice with one count" {
  with_server(() => {
    office.add_seller("Bakery").sell([(1, "2027-01-05"), (2, "2027-01-05")])
    for count in [1, 3] {
      expect is_refused("update document set position = {count} where id = 2") == (count == 1)
    }
  })
}

test "the database refuses to take back a closing, what it rests on, or a document's lateness" {
  with_server(() => {
    bakery = office.add_with_supplier("Bakery")
    for month in ["2026-12", "2027-01"] { _ = bakery.excuse(month, "supplier-1") }
    _ = bakery.close("2026-12")
    _ = bakery.submit([bill("1", "2026-12-05"), bill("2", "2027-01-05")])

    // Each statement is fine on the second row or month, which the closing didn't touch.
    for (id, month) in [(1, "2026-12"), (2, "2027-01")] {
      expect is_refused("delete from closing where month = {month}") == (id == 1)
      expect is_refused("update closing set month = '2026-11' where month = {month}") == (id == 1)
      expect is_refused("update decision set undone_at = now() where id = {id}") == (id == 1)
      expect is_refused("update document set late_for = default where id = {id}") == (id == 1)
    }
  })
}

test "the database lets an invoice end only an excuse for several numbers" {
  with_server(() => {
    bakery = office.add_seller("Bakery")
    _ = bakery.add_supplier("Power")
    bakery.sell([(1, "2027-01-04"), (3, "2027-01-05"), (6, "2027-01-06")])
    for at, line in ["supplier-1", office.gap(2, 2), office.gap(4, 5)] {
      id = office.created(bakery.excuse("2027-01", line))
      expect is_refused(
        "update decision set undone_at = now(), ended_by_document_id = 1 where id = {id}"
      ) == (at < 2)
    }
  })
}

test "the database refuses to lose an amendment, or to change a document without one" {
  with_server(() => {
    bakery = office.add_client("Bakery")
    _ = bakery.submit([bill("1", "2027-01-05"), bill("2", "2027-01-05")])
    expect bakery.amend(1, bill("1", "2027-01-06")).status() == 201

    expect is_refused("delete from amendment")
    expect is_refused("update amendment set before = after")
    expect is_refused("update amendment set late_for = array['2027-01']")
    expect not is_refused("update amendment set reason = reason")
    for id in [1, 2] {
      expect is_refused("update document set gross = 7 where id = {id}")
      expect is_refused("update document set issued_on = '2027-01-07' where id = {id}")
      expect not is_refused("update document set fills_gap = true where id = {id}")
    }
  })
}

test "the database refuses to end a conflict whose version isn't on file, or to keep it twice" {
  with_server(() => {
    bakery = office.add_client("Bakery")
    _ = bakery.submit(["2027-01-05", "2027-01-06", "2027-01-07"].map(day => bill("1", day)))
    expect bakery.amend(1, bill("1", "2027-01-06")).status() == 201

    expect is_refused("delete from conflict")
    expect is_refused("update conflict set ended_at = null where id = 1")
    for id in [1, 2] {
      expect is_refused("update conflict set ended_at = now() where id = {id}") == (id == 2)
      expect is_refused("""
        insert into conflict
        select 10 + id, client_id, version_key, seller_tax_id, number, number_key, kind, settles,
          issued_on, covers_from, covers_to, gross, currency, document_id, filed_issued_on,
          filed_covers_from, filed_covers_to, null
        from conflict where id = {id}
        """)
        == (id == 2)
    }
  })
}

test "the database refuses a client's last month that's before its first" {
  with_server(() => {
    _ = office.add_client("Bakery")
    expect is_refused("update client set last_month = '2026-10'")
    expect not is_refused("update client set last_month = '2026-11'")
  })
}

test "the database refuses a closed month that's outside its client's first and last" {
  with_server(() => {
    _ = office.add_client("Bakery").close("2026-12")
    for (month, is_inside) in [("2026-11", false), ("2026-12", true)] {
      expect is_refused("update client set last_month = {month}") != is_inside
    }

    for (month, is_inside) in [("2026-10", false), ("2026-11", true), ("2027-01", false)] {
      expect is_refused("insert into closing values (1, {month}, 1)") != is_inside
    }
  })
}

// December was closed an hour ago. Each decision is about the advance that has its id.
const closed_by_an_older_build: Sql = """
  insert into client (name, tax_id, first_month) values ('Bakery', 'DE123', '2026-11');
  insert into account (name, role) values ('Basia', 'bookkeeper');
  insert into closing (client_id, month, closed_by) values (1, '2026-12', 2);
  insert into document (client_id, seller_tax_id, number, number_key, kind, issued_on,
      covers_from, covers_to, gross, currency, submitted_by)
    select 1, 'DE456', n, n, case n when 7 then 'final' else 'advance' end,
      case n when 6 then date '2027-01-05' else date '2026-11-05' end,
      '2026-11', '2026-11', 1, 'PLN', 2
    from generate_series(1, 7) n;
  insert into decision (client_id, month, reason, decided_by,
      advance_id, verdict, document_id, is_for_good, decided_at)
    select 1, '2026-11', 'Canceled', 2, * from (values
      (1, 'matched', 7, false, now() - interval '1 day'),
      (2, 'excused', null, true, now() - interval '1 day'),
      (3, 'excused', null, false, now() - interval '1 day'),
      (4, 'rejected', 7, false, now() - interval '1 day'),
      (5, 'matched', 7, false, now() + interval '1 minute'),
      (6, 'matched', 7, false, now() - interval '1 day')) made
  """

test "an upgrade keeps the decisions that months have already closed on, and no others" {
  test_db.run(main.main, Migrations.steps[..15], inserts: [closed_by_an_older_build], () => {
    final = test_db.rows("select id from decision where is_final order by id")
    expect final.filter_map(row => row[0]) == ["1", "2"]
  })
}

test "an upgrade ends a token that was stored for the admin, and no other" {
  with_tokens: Sql = """
    insert into account (name, role) values ('Piotr', 'partner');
    update account set token_hash = sha256(name::bytea)
    """
  test_db.run(main.main, Migrations.steps[..20], inserts: [with_tokens], () => {
    expect ["admin", "Piotr"].map(
      token => office.with_token(token, token).get("/accounts").status()
    ) == [401, 200]
  })
}

test "an upgrade has each numbering restart as it did" {
  numbered: Sql = """
    insert into client (name, tax_id, first_month) values ('Bakery', 'DE123', '2026-11');
    insert into numbering (client_id, pattern) values
      (1, '\{n}/\{MM}/\{YYYY}'), (1, '\{n}/\{MM}'), (1, '\{n}/\{YYYY}'), (1, 'MM/\{n}/\{YY}'),
      (1, 'YYYY/\{n}')
    """
  test_db.run(main.main, Migrations.steps[..21], inserts: [numbered], () => {
    listed = office.partner().get("/clients/1/numberings")
    expect List.filled_by(5, at => listed.text_at("items.{at}.restarts"))
      == ["monthly", "monthly", "yearly", "yearly", "never"]
  })
}

// Documents 3 and up came after the excuses, and 8 was withdrawn. 9 is another client's.
const excused_by_an_older_build: Sql = """
  insert into client (name, tax_id, first_month)
    values ('Bakery', 'DE123', '2026-11'), ('Garage', 'DE456', '2026-11');
  insert into account (name, role) values ('Basia', 'bookkeeper');
  insert into numbering (client_id, pattern) values (1, '\{n}'), (2, '\{n}');
  insert into document (client_id, numbering_id, seller_tax_id, number, number_key, series,
      position, issued_on, covers_from, covers_to, gross, currency, submitted_by, withdrawn_at)
    select client, client, 'DE123', n, n, '\{n}', n, '2026-11-05', '2026-11', '2026-11', 1, 'PLN', 2,
      case n when 20 then now() end
    from (values (1, 1), (1, 30), (1, 7), (1, 4), (1, 10), (1, 11), (1, 12), (1, 20), (2, 21))
      sent (client, n);
  insert into decision (client_id, month, verdict, reason, decided_by, is_final, series,
      first_number, last_number)
    select 1, '2026-11', 'excused', 'Canceled', 2, true, '\{n}', *
    from (values (2, 9), (10, 10), (11, 12), (13, 29)) run
  """

test "an upgrade ends each excuse that's already hiding a gap beside an invoice, and no other" {
  test_db.run(main.main, Migrations.steps[..21], inserts: [excused_by_an_older_build], () => {
    ended =
      test_db.rows("select id, ended_by_document_id from decision where undone_at is not null")
    expect ended.map(row => row.filter_map(cell => cell).join(" by ")) == ["1 by 3"]
    expect office.partner().get("/clients/1/months/2026-11").text_at("lines.0.id")
      == `numbers-2-3-{n}`
  })
}

test "a client whose tax id was stored with a label can still submit its sales" {
  labeled: Sql =
    "insert into client (name, tax_id, first_month) values ('Bakery', 'NIP1234563218', '2026-11')"
  test_db.run(main.main, Migrations.steps, inserts: [labeled], () => {
    basia = office.add_bookkeeper("Basia")
    bakery = office.Business {
      path: "/clients/1",
      tax_id: "NIP 1234563218",
      owner: basia,
      bookkeeper: basia,
    }

    _ = bakery.add_numbering(`FV/{n}`)
    bakery.sell([(1, "2027-01-04"), (3, "2027-01-05")])
    expect bakery.lines("2027-01") == ["Sales invoice FV/2: missing"]
  })
}

test "a document that an older build stored can be amended, even with a label in its seller" {
  stored: Sql = """
    insert into client (name, tax_id, first_month) values ('Bakery', 'DE123', '2026-11');
    insert into document (client_id, seller_tax_id, number, number_key, issued_on, covers_from,
        covers_to, gross, currency, submitted_by)
      values (1, 'NIP5260250995', 'E/1', 'E/1', '2027-01-05', '2027-01', '2027-01', 7.5, 'PLN', 1)
    """
  test_db.run(main.main, Migrations.steps[..25], inserts: [stored], () => {
    basia = office.add_bookkeeper("Basia")
    bakery = office.Business {
      path: "/clients/1",
      tax_id: "DE123",
      owner: basia,
      bookkeeper: basia,
    }

    expect bakery.amend(1, bill("E/1", "2027-01-05")).status() == 201
    expect bakery.read("/amendments").text_at("items.0.before.seller_tax_id") == "NIP5260250995"
    expect bakery.send([bill("E/1", "2027-01-05")]) == ["duplicate 1"]
  })
}

// Each client's last month is November. The bakery's X/1 came again after its December had closed.
const ended_by_an_older_build: Sql = """
  insert into client (name, tax_id, first_month, last_month)
    select name, 'DE' || upper(name), '2026-10', case when name <> 'Dentist' then '2026-11' end
    from unnest(array['Bakery', 'Garage', 'Florist', 'Dentist']) name;
  insert into closing (client_id, month, closed_by)
    values (1, '2026-12', 1), (2, '2026-10', 1), (3, '2027-01', 1), (3, '2026-12', 1),
      (4, '2026-12', 1);
  insert into document (client_id, seller_tax_id, number, number_key, issued_on, covers_from,
      covers_to, gross, currency, submitted_by)
    values (1, 'DE456', 'X/1', 'X/1', '2026-12-10', '2026-12', '2026-12', 100, 'PLN', 1);
  insert into conflict (client_id, version_key, seller_tax_id, number, number_key, kind, settles,
      issued_on, covers_from, covers_to, gross, currency, document_id, filed_issued_on,
      filed_covers_from, filed_covers_to)
    select 1, 'key', seller_tax_id, number, number_key, kind, settles, issued_on, covers_from,
      covers_to, 9000, currency, id, issued_on, covers_from, covers_to
    from document
  """

test "an upgrade moves a last month that's before a closed one to the latest closed, and no other" {
  test_db.run(main.main, Migrations.steps[..35], inserts: [ended_by_an_older_build], () => {
    clients = office.partner().get("/clients")
    expect [0, 1, 2].map(at => clients.text_at("items.{at}.last_month"))
      == ["2026-12", "2026-11", "2027-01"]
    expect not clients.json_at("items.3").contains("last_month")

    overview = office.partner().get("/overview")
    expect ["month", "state", "blocker_count", "blockers.0.id"].map(
      name => overview.text_at("items.0.months.2.{name}")
    ) == ["2026-12", "closed", "1", "conflict-1"]
  })
}
