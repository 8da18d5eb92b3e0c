# gradebook

A weighted course gradebook: an HTTP service that keeps its data in Postgres. See SPEC.md.
