// Who is calling, and which rows they may reach. A statement takes each table from one of these
// functions, so a handler can't forget the rule. The files in access/ are parts of this one module,
// so they can use the tables and build the callers, and no other code can.
//
// Postgres takes a course that's newer than its statistics for a tiny one, and may then join its
// rows by trying every pair. So where both sides can be large, a rule says `(x in (…)) is true`.
// That's never made into a join: the subquery is read once, into a hash table.

part access/sign_in, access/callers, access/locks, access/lifecycle
part access/school_rows, access/course_rows, access/score_rows

import error
import json { Json }
import keys
import sql { Row }
import server/auth
import server/db { Tx }
import server/http { SignedIn, Staff }
import server/row
import server/row_ids
import server/tables
import server/verbs
import ./grading/marks { Percent }
import ./grading/report { View }
import ./grading/scale { Scale }
