// The tables. `stet test` checks every statement in the program against them.
import server/db
import server/db_rules
import server/idempotency_sql

pub type Migrations {}

// At startup the server runs any of these that it hasn't run before. To change a table, add a step
// at the end, and never edit one that has run.
pub Migrations is db.Schema {
  steps = [
    db.app_id("e53b51c997ad2b5d"),
    idempotency_sql.create_table,
    db.step(
      "create_account",
      """
        create table account (
          id bigserial primary key,
          name text not null,
          role text not null,
          token_hash bytea unique);
        insert into account (name, role) values ('admin', 'partner')
        """,
    ),
    db.step(
      "create_client",
      """
        create table client (
          id bigserial primary key,
          name text not null,
          tax_id text not null unique,
          first_month text not null);
        alter table account
          add client_id bigint references client,
          add check ((role = 'client') = (client_id is not null))
        """,
    ),
    db.step(
      "create_document",
      """
        create table document (
          id bigserial primary key,
          client_id bigint not null references client,
          seller_tax_id text not null,
          number text not null,
          number_key text not null,
          issued_on date not null,
          covers_from text not null,
          covers_to text not null check (covers_to >= covers_from),
          gross numeric(14, 2) not null,
          currency text not null,
          submitted_by bigint not null references account,
          received_at timestamptz not null default now(),
          unique (client_id, id));
        create unique index counted_once on document (client_id, seller_tax_id, number_key)
        """,
    ),
    db.step(
      "create_numbering",
      """
        create table numbering (
          id bigserial primary key,
          client_id bigint not null references client,
          pattern text not null,
          unique (client_id, id),
          unique (client_id, pattern));
        alter table document
          add numbering_id bigint,
          add series text,
          add position bigint,
          add foreign key (client_id, numbering_id) references numbering (client_id, id),
          add check ((series is null) = (position is null))
        """,
    ),
    db.step(
      "create_supplier",
      """
        create table supplier (
          id bigserial primary key,
          client_id bigint not null references client,
          name text not null,
          tax_id text not null,
          first_month text not null,
          last_month text,
          every_months int not null,
          is_required boolean not null,
          unique (client_id, id))
        """,
    ),
    db.step(
      "create_decision",
      """
        create table decision (
          id bigserial primary key,
          client_id bigint not null references client,
          supplier_id bigint,
          month text not null,
          verdict text not null,
          document_id bigint check ((verdict = 'excused') = (document_id is null)),
          reason text check (verdict <> 'excused' or reason is not null),
          decided_by bigint not null references account,
          decided_at timestamptz not null default now(),
          foreign key (client_id, supplier_id) references supplier (client_id, id),
          foreign key (client_id, document_id) references document (client_id, id));
        create index decision_by_client on decision (client_id, id);
        create unique index bill_matched_once on decision (client_id, document_id)
          where verdict = 'matched' and supplier_id is not null
        """,
    ),
    db_rules.on_insert(
      "decided_by_bookkeeper",
      "decision",
      "exists (select 1 from account where id = new.decided_by and role = 'bookkeeper')",
    ),
    db.step(
      "track_gaps",
      """
        alter table document add fills_gap boolean not null default false;
        create index document_by_series on document (client_id, series, position);
        alter table decision
          add series text,
          add first_number bigint,
          add last_number bigint check (last_number >= first_number),
          add check (num_nulls(series, first_number, last_number) in (0, 3));
        create unique index gap_filled_once on decision (client_id, document_id)
          where verdict = 'matched' and series is not null
        """,
    ),
    db.step(
      "track_advances",
      """
        alter table document
          add kind text not null default 'invoice',
          add settles text[] not null default array[]::text[];
        alter table decision
          add advance_id bigint,
          add is_for_good boolean not null default false,
          add foreign key (client_id, advance_id) references document (client_id, id),
          add check (num_nonnulls(supplier_id, series, advance_id) = 1);
        create unique index advance_settled_once on decision (client_id, advance_id)
          where verdict = 'matched'
        """,
    ),
    db.step(
      "create_closing",
      """
        create table closing (
          client_id bigint not null references client,
          month text not null,
          closed_by bigint not null references account,
          closed_at timestamptz not null default now(),
          primary key (client_id, month))
        """,
    ),
    db.step(
      "track_late_documents",
      """
        alter table document
          add late_for text[] not null default array[]::text[],
          add review_note text,
          add reviewed_by bigint references account,
          add reviewed_at timestamptz;
        create index late_documents on document (id) where cardinality(late_for) > 0
        """,
    ),
    db.step(
      "undo_decisions",
      """
        alter table decision
          add is_final boolean not null default false,
          add undone_by bigint references account,
          add undone_at timestamptz;
        drop index bill_matched_once, gap_filled_once, advance_settled_once;
        create unique index bill_matched_once on decision (client_id, document_id)
          where verdict = 'matched' and supplier_id is not null and undone_at is null;
        create unique index gap_filled_once on decision (client_id, document_id)
          where verdict = 'matched' and series is not null and undone_at is null;
        create unique index advance_settled_once on decision (client_id, advance_id)
          where verdict = 'matched' and undone_at is null
        """,
    ),
    db.step(
      "withdraw_documents",
      """
        alter table document
          add withdrawn_by bigint references account,
          add withdrawn_at timestamptz,
          add withdrawal_reason text;
        drop index counted_once;
        create unique index counted_once on document (client_id, seller_tax_id, number_key)
          where withdrawn_at is null
        """,
    ),
    // Closings used to overlook a decision that had ended an advance in an earlier month.
    db.step(
      "keep_ended_advances",
      """
        update decision set is_final = true
        where not is_final and undone_at is null and (verdict = 'matched' or is_for_good)
          and exists (
            select 1 from document advance join closing using (client_id)
            where advance.id = decision.advance_id
              and closing.month >= to_char(advance.issued_on, 'YYYY-MM')
              and closing.closed_at >= decision.decided_at)
        """,
    ),
    // A gap's excuse is let off, since a withdrawal or a new invoice may undo it.
    db.step(
      "keep_final_decisions",
      """
        alter table decision add constraint final_decision_stands check (
          not is_final or undone_at is null or (verdict = 'excused' and series is not null))
        """,
    ),
    db_rules.on_update("closing_never_changes", "closing", "false"),
    db_rules.on_delete("closing_never_ends", "closing", "false"),
    db_rules.on_update("late_document_stays_late", "document", "new.late_for = old.late_for"),
    db.step(
      "admin_has_no_stored_token",
      """
        update account set token_hash = null where id = 1;
        alter table account add constraint admin_has_no_stored_token
          check (id <> 1 or token_hash is null)
        """,
    ),
    // An older build would put an invoice in a series of its own, where no gap is found.
    db.step(
      "restart_counts",
      """
        alter table numbering add restarts text;
        update numbering set restarts = case
          when pattern like '%\{MM}%' then 'monthly'
          when pattern like '%\{YYYY}%' or pattern like '%\{YY}%' then 'yearly'
          else 'never' end;
        alter table numbering alter restarts set not null
        """,
    ).block_rollback(),
    db.step(
      "one_invoice_per_count",
      """
        create unique index one_invoice_per_count on document (client_id, series, position)
          where withdrawn_at is null and series is not null;
        drop index document_by_series
        """,
    ),
    db.step(
      "end_excuses",
      """
        alter table decision
          add ended_by_document_id bigint,
          add foreign key (client_id, ended_by_document_id) references document (client_id, id),
          add constraint only_a_run_is_ended check (
            ended_by_document_id is null or (
              verdict = 'excused' and series is not null and first_number < last_number
                and undone_at is not null))
        """,
    ),
    // Excuses used to outlast the invoices that turned up among their numbers.
    db.step(
      "end_excuses_that_hide_gaps",
      """
        update decision set undone_at = now(), ended_by_document_id = hiding.document_id
        from (
          select excuse.id, min(invoice.id) as document_id
          from decision excuse join document invoice using (client_id, series)
          where excuse.verdict = 'excused' and excuse.undone_at is null
            and invoice.withdrawn_at is null
            and invoice.position between excuse.first_number and excuse.last_number
          group by excuse.id
          having count(*) < excuse.last_number - excuse.first_number + 1) hiding
        where decision.id = hiding.id
        """,
    ),
    db.step(
      "create_amendment",
      """
        create table amendment (
          id bigserial primary key,
          client_id bigint not null references client,
          document_id bigint not null,
          before jsonb not null,
          before_key text not null,
          after jsonb not null,
          reason text not null,
          amended_by bigint not null references account,
          amended_at timestamptz not null default now(),
          late_for text[] not null,
          unique (client_id, id),
          foreign key (client_id, document_id) references document (client_id, id));
        create index amendment_by_document on amendment (document_id, id);
        create index earlier_versions on amendment (client_id, before_key, document_id)
        """,
    ).block_rollback(),
    db_rules.on_delete("amendment_is_never_lost", "amendment", "false"),
    db_rules.on_update(
      "amendment_never_changes",
      "amendment",
      """
        (new.document_id, new.before, new.before_key, new.after, new.reason, new.amended_by,
            new.amended_at, new.late_for)
          = (old.document_id, old.before, old.before_key, old.after, old.reason, old.amended_by,
            old.amended_at, old.late_for)
        """,
    ),
    // A step from db_rules would run for every update, and slow the regrouping of a full file.
    db.step(
      "document_changes_by_amendment",
      """
        create function check_amended() returns trigger language plpgsql as $$
        begin
          if (
            select before = jsonb_build_object(
                'seller_tax_id', old.seller_tax_id, 'number', old.number, 'kind', old.kind,
                'settles', old.settles, 'issued_on', old.issued_on, 'covers_from', old.covers_from,
                'covers_to', old.covers_to, 'gross', old.gross, 'currency', old.currency)
              and after = jsonb_build_object(
                'seller_tax_id', new.seller_tax_id, 'number', new.number, 'kind', new.kind,
                'settles', new.settles, 'issued_on', new.issued_on, 'covers_from', new.covers_from,
                'covers_to', new.covers_to, 'gross', new.gross, 'currency', new.currency)
            from amendment where document_id = new.id order by id desc limit 1) is not true
          then raise 'a document only changes as its latest amendment says';
          end if;
          return null;
        end $$;
        create trigger document_changes_by_amendment
          after update of seller_tax_id, number, kind, settles, issued_on, covers_from, covers_to,
            gross, currency
          on document for each row execute function check_amended()
        """,
    ),
    db.step(
      "review_amendments",
      """
        alter table amendment
          add review_note text,
          add reviewed_by bigint references account,
          add reviewed_at timestamptz;
        create index late_amendments on amendment (id) where cardinality(late_for) > 0
        """,
    ),
    // An older build would close a month over a conflict.
    db.step(
      "create_conflict",
      """
        create table conflict (
          id bigserial primary key,
          client_id bigint not null references client,
          version_key text not null,
          seller_tax_id text not null,
          number text not null,
          number_key text not null,
          kind text not null,
          settles text[] not null,
          issued_on date not null,
          covers_from text not null,
          covers_to text not null,
          gross numeric(14, 2) not null,
          currency text not null,
          document_id bigint not null,
          filed_issued_on date not null,
          filed_covers_from text not null,
          filed_covers_to text not null,
          ended_at timestamptz,
          unique (client_id, id),
          foreign key (client_id, document_id) references document (client_id, id));
        create unique index one_conflict_per_version on conflict (client_id, version_key)
          where ended_at is null
        """,
    ).block_rollback(),
    db_rules.on_delete("conflict_is_never_lost", "conflict", "false"),
    db_rules.on_update(
      "conflict_ends_once_on_file",
      "conflict",
      """
        new.ended_at is not null and exists (
          select 1 from document
          where withdrawn_at is null
            and (client_id, seller_tax_id, number_key, kind, settles, issued_on, covers_from,
                covers_to, gross, currency)
              = (old.client_id, old.seller_tax_id, old.number_key, old.kind, old.settles,
                old.issued_on, old.covers_from, old.covers_to, old.gross, old.currency))
        """,
    ),
    // decision_check4 is the name that Postgres gave to the check in track_advances.
    db.step(
      "excuse_conflicts",
      """
        alter table decision
          add conflict_id bigint,
          add constraint conflict_is_only_excused check (conflict_id is null or verdict = 'excused'),
          add foreign key (client_id, conflict_id) references conflict (client_id, id),
          drop constraint decision_check4,
          add constraint decision_check4
            check (num_nonnulls(supplier_id, series, advance_id, conflict_id) = 1)
        """,
    ),
    db.step(
      "end_clients",
      """
        alter table client
          add last_month text constraint ends_after_it_begins check (last_month >= first_month)
        """,
    ),
    // A last month could once be set before a closed one.
    db.step(
      "end_clients_after_their_closings",
      """
        update client set last_month = latest.month
        from (select client_id, max(month) as month from closing group by client_id) latest
        where latest.client_id = client.id and latest.month > client.last_month
        """,
    ),
    db_rules.always(
      "closed_month_has_a_list",
      "client",
      """
        not exists (
          select 1 from closing
          where closing.client_id = client.id
            and (closing.month < client.first_month or closing.month > client.last_month))
        """,
    ),
  ]
}
