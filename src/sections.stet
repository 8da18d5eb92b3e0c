// A course's sections, and the assistants who grade each.
import error
import json { Json }
import sql { Row }
import server/db { Tx }
import server/http { Created }
import server/row_ids { Id }
import server/verbs { Verbs }
import ./access { Participant, Sections, Teacher }
import ./accounts { Name }

pub fn add_routes(edit router: http.Router<Text>) {
  router.query("GET /courses/:course/sections", list_sections)
  router.change("POST /courses/:course/sections", add_section)
  router.change("DELETE /courses/:course/sections/:section", remove_section)
  router.change("PUT /courses/:course/sections/:section/assistants/:assistant", add_assistant)
  router.change("DELETE /courses/:course/sections/:section/assistants/:assistant", remove_assistant)
}

pub data Section is Json, Row { id: Id<Sections>, name: Text, assistant_ids: List<Int> }
pub data Listed is Json { sections: List<Section> }

pub fn list_sections(caller: Participant, edit tx: Tx) -> Listed {
  Listed {
    sections: tx.all<Section>("""
      select id, name,
        array(select assistant.account_id from {caller.assistants()}
          where assistant.section_id = section.id order by assistant.account_id) as assistant_ids
      from {caller.sections()} order by id
      """),
  }
}

data NewSection is Json { name: Name }

fn add_section(teacher: Teacher, edit tx: Tx, new: NewSection) -> Created<Section> {
  id = tx.execute_one<Id<Sections>>("""
    insert into {teacher.sections()} (course_id, name) values ({teacher.course_id()}, {new.name})
    on conflict (course_id, name) do nothing returning id
    """)
    else fail error.conflict(code: "name_taken")

  Created(Section { id, name: new.name, assistant_ids: [] })
}

fn remove_section(teacher: Teacher, edit tx: Tx, section: Int) {
  enrolled = teacher.enrollments().where("section_id = {section}")
  if tx.one<Int>("select student_id from {enrolled} limit 1") is not none {
    fail error.conflict("That section has students.", code: "has_students")
  }

  tx.execute("delete from {teacher.assistants()} where section_id = {section}")
  tx.must_change("delete from {teacher.sections()} where id = {section}")
}

fn add_assistant(teacher: Teacher, edit tx: Tx, section: Int, assistant: Int) {
  listed = teacher.participant.sections()
  _ = error.found(tx.one<Int>("select id from {listed} where id = {section}"))
  _ = error.found(tx.one<Int>("select id from {teacher.accounts()} where id = {assistant}"))
  tx.execute("""
    insert into {teacher.assistants()} (course_id, section_id, account_id)
    values ({teacher.course_id()}, {section}, {assistant})
    on conflict (section_id, account_id) do nothing
    """)
}

fn remove_assistant(teacher: Teacher, edit tx: Tx, section: Int, assistant: Int) {
  tx.must_change(
    "delete from {teacher.assistants()} where section_id = {section} and account_id = {assistant}"
  )
}
