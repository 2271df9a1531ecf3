# Clients' Missing Paperwork

An accounting office's HTTP service, on Postgres. SPEC.md says what it's for.
