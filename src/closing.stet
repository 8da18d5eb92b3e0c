// At the end of a term the teacher closes the course, which makes its grades final.
import json { Json }
import sql { Row }
import server/db { Tx }
import server/http
import server/verbs { Verbs }
import ./access { Participant, Teacher }

pub fn add_routes(edit router: http.Router<Text>) {
  router.query("GET /courses/:course/closing", show_closing)
}

data Unmarked is Json, Row { assignment_id: Int, students: Int }

data Closing is Json { open_categories: List<Int>, unreleased: List<Int>, unmarked: List<Unmarked> }

fn show_closing(teacher: Teacher, edit tx: Tx) -> Closing {
  caller = teacher.participant
  Closing {
    open_categories: open_categories(caller, edit tx),
    unreleased: unreleased(caller, edit tx),
    unmarked: unmarked(caller, edit tx),
  }
}

fn open_categories(caller: Participant, edit tx: Tx) -> List<Int> {
  tx.all<Int>("""
    select id from {caller.categories()}
    where more_to_come
      or not exists (select 1 from {caller.assignments()} where assignment.category_id = category.id)
    order by id
    """)
}

fn unreleased(caller: Participant, edit tx: Tx) -> List<Int> {
  tx.all<Int>("select id from {caller.assignments()} where not is_released order by id")
}

fn unmarked(caller: Participant, edit tx: Tx) -> List<Unmarked> {
  tx.all<Unmarked>("""
    select assignment.id as assignment_id, enrolled.students - coalesce(marked.students, 0) as students
    from {caller.assignments()}
      cross join (select count(*) as students from {caller.enrollments()}) enrolled
      left join (select score.assignment_id, count(*) as students from {caller.scores()}
        group by score.assignment_id) marked on marked.assignment_id = assignment.id
    where enrolled.students > coalesce(marked.students, 0)
    order by assignment.id
    """)
}
