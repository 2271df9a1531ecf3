// An accounting office's service for chasing its clients' paperwork. Any number of copies can share
// the database. database.stet has the tables, and access.stet says who may do what.

import cores
import keys
import settings
import system
import server/config
import server/db { Db, Tx }
import server/http
import ./access { Credential, Role }
import ./accounts
import ./amendments
import ./batches
import ./clients
import ./closings
import ./conflicts
import ./database
import ./decisions
import ./documents
import ./late
import ./lists
import ./numberings
import ./overview
import ./suppliers
import ./withdrawals

// No other route can close a month, so the claims on that one cover every closing.
claim never uses access.OfficeStaff.closings except [closings.record_closing]
claim never uses closings.record_closing except [closings.close]

// Nor can a client write documents in any other way than by a batch. Only that or an amendment has
// an invoice end an excuse.
claim never uses access.Viewer.documents_to_add except [batches.save]
claim never uses batches.save except [batches.submit]
claim never uses access.Viewer.end_excuse except [batches.submit, amendments.amend]

// The claims on an amendment cover every one, and only it or a batch can end a conflict.
claim never uses access.Bookkeeper.amendments except [amendments.record]
claim never uses amendments.record except [amendments.amend]
claim never uses amendments.put_on_file except [amendments.amend]
claim never uses access.Viewer.conflicts except [conflicts.keep, conflicts.end]
claim never uses conflicts.keep except [batches.submit]
claim never uses conflicts.end except [batches.submit, amendments.amend]

// A closing follows the lock on its client's file, in the same transaction. So does each write that
// could open a line or bring a document, which therefore comes wholly before it or wholly after.
claim before closings.close(staff, _, _) inside db.change {
  any access.open_file(_, _) returned file { identical(file, staff.file) }
}

claim before batches.submit(viewer, _, _) inside db.change {
  any access.open_file(_, _) returned file { identical(file, viewer.file) }
}

claim before amendments.amend(bookkeeper, _, _, _) inside db.change {
  any access.open_file(_, _) returned file { identical(file, bookkeeper.file) }
}

claim before access.Bookkeeper.decisions(bookkeeper) inside db.change {
  any access.open_file(_, _) returned file { identical(file, bookkeeper.file) }
}

claim before access.Bookkeeper.documents(bookkeeper) inside db.change {
  any access.open_file(_, _) returned file { identical(file, bookkeeper.file) }
}

claim before access.Bookkeeper.numberings(bookkeeper) inside db.change {
  any access.open_file(_, _) returned file { identical(file, bookkeeper.file) }
}

claim before access.Bookkeeper.suppliers(bookkeeper) inside db.change {
  any access.open_file(_, _) returned file { identical(file, bookkeeper.file) }
}

claim before access.PartnerAtFile.set_term(partner, _) inside db.change {
  any access.open_file(_, _) returned file { identical(file, partner.file) }
}

fn add_routes(edit router: http.Router<Credential>) {
  accounts.add_routes(edit router)
  clients.add_routes(edit router)
  batches.add_routes(edit router)
  documents.add_routes(edit router)
  numberings.add_routes(edit router)
  suppliers.add_routes(edit router)
  lists.add_routes(edit router)
  decisions.add_routes(edit router)
  closings.add_routes(edit router)
  late.add_routes(edit router)
  overview.add_routes(edit router)
  withdrawals.add_routes(edit router)
  amendments.add_routes(edit router)
  router.health("/healthz", () => true)
}

// HOSTS lists the names that the server answers to, and DATABASE_URL names the database.
fn main() {
  system.private_file_modes()  // so that this machine's other users can't read what it saves
  host = settings.host("HOST") else "127.0.0.1"
  port = settings.port("PORT") else 8080
  admin_token = Keys.get("ADMIN_TOKEN") else fail config.invalid("ADMIN_TOKEN", "it isn't set")
  if not keys.has_min_size(admin_token, 16) {
    fail config.invalid("ADMIN_TOKEN", "it's under 16 bytes, so it could be guessed")
  }

  http_config = http.Config { max_body: 65_536, staff_role: Int(Role.bookkeeper) }

  // Check the settings first, since a migration can't be undone.
  http_config.validate(host)

  // Every write to a client's file begins by locking it, in access.stet. So what a handler has
  // checked is still true when it commits, and one client's large batch can't hold up another's.
  var opened = db.open_from_settings(db.all_read_committed())
  opened.migrate<database.Migrations>()

  // Up to four cores serve requests. They share what's created above, and the database's
  // connections. Each has its own copy of anything that's created inside this call
  // (`stet doc SERVICE.cores`).
  cores.each(config.core_count(port), _ => {
    with Db = opened {
      http.serve(
        host,
        port,
        http_config,
        request => access.sign_in(request, admin_token),
        http.json_errors,
        add_routes,
      )
    }
  })
}
