// Helpers for the scenes, which run the real server beside an empty database.
import json
import keys { FakeKeys }
import sql
import server/db { Schema }
import server/scenarios { Reply, TestClient, as_user }
import server/test_db
import ./database
import ./main

const admin_token: Str = "the admin's token for tests"

// The test database accepts any client, so its password is empty.
pub fn test_keys() -> FakeKeys {
  FakeKeys.with_keys([("DATABASE_URL", "".bytes), ("ADMIN_TOKEN", admin_token.bytes)])
}

pub fn with_server(scene: fn()) { test_db.run(main.main, database.Migrations.steps, scene) }

// A course and its categories go in by one statement, since its weights always have to add up.
const old_course: Sql = """
  insert into department (name) values ('Math');
  with added as (
    insert into course (department_id, teacher_id, title, target_grade) values (1, 1, 'Algebra', 60))
  insert into category (course_id, name, weight, drops_one, late_penalty_per_day)
    values (1, 'All', 100, true, 0)
  """

// The server upgrades a database that has had that many migrations, and has the admin's course 1.
pub fn with_old_course(migrations: Size, scene: fn()) {
  test_db.run(main.main, database.Migrations.steps[..migrations], inserts: [old_course], scene)
}

pub fn with_token(name: Str, token: Str) -> TestClient {
  as_user(name).with_header("authorization", "Bearer {token}")
}

pub fn admin() -> TestClient { with_token("admin", admin_token) }

pub fn is_conflict(reply: Reply, code: Str) -> Bool {
  reply.status() == 409 and reply.text_at("code") == code
}

// Returns each item of a list in the reply, as a reply of its own.
pub fn items_in(reply: Reply, list: Str = "items") -> List<Reply> {
  List.filled_by(reply.int_at("{list}.size"), at => Reply {
    ..reply,
    body: reply.json_at("{list}.{at}"),
  })
}

pub data Person { id: Int, client: TestClient }

pub fn add_person(name: Str, role: Str = "member") -> Person {
  body = json.object().put("name", name).put("role", role).finish()
  id = admin().post("/accounts", body).int_at("id")
  token = admin().post("/accounts/{id}/token", "").text_at("token")
  Person { id, client: with_token(name, token) }
}

// Hana heads the department, and Tess teaches the course at `path`.
pub data Course { path: Text, hana: Person, tess: Person, homework: Int, quizzes: Int, exams: Int }

const usual_categories: List<Text> = [
  `{"name":"Homework","weight":30,"drops_one":true,"late_penalty_per_day":10}`,
  `{"name":"Quizzes","weight":20,"more_to_come":false}`,
  `{"name":"Exams","weight":50}`,
]

pub const usual_letters: Text = `[{"letter":"A","from":90.00},{"letter":"B","from":80.00},`
  + `{"letter":"C","from":70.00},{"letter":"D","from":60.00},{"letter":"F","from":0.00}]`

// The fields that a new course needs. A scene may add others.
pub fn new_course(
  department_id: Int,
  title: Str,
  categories: [Text] = usual_categories,
) -> json.Writer {
  json.object()
    .put("department_id", department_id)
    .put("title", title)
    .raw_list("categories", categories)
}

pub fn Person.create(self, take course: json.Writer) -> Reply {
  @client.post("/courses", course.finish())
}

pub fn open_course(name: Str = "Algebra") -> Course {
  (hana, tess) = (add_person("{name} Hana"), add_person("{name} Tess", "teacher"))
  department = json.object().put("name", "{name} department").put("head_id", hana.id).finish()
  department_id = admin().post("/departments", department).int_at("id")
  path = "/courses/{tess.create(new_course(department_id, name)).int_at("id")}"
  listed = tess.client.get("{path}/categories")
  Course {
    path,
    hana,
    tess,
    homework: listed.int_at("categories.0.id"),
    quizzes: listed.int_at("categories.1.id"),
    exams: listed.int_at("categories.2.id"),
  }
}

// Each category is its JSON.
pub fn Course.put_categories(self, categories: [Text]) -> Reply {
  @tess.client.put("{@path}/categories", json.object().raw_list("categories", categories).finish())
}

// The admin fills the post of the course's head, or clears it.
pub fn Course.name_head(self, head_id: Int?) {
  department_id = @tess.client.get(@path).int_at("department_id")
  body = "\{\"head_id\":{head_id.map(id => "{id}") else "null"}}"
  expect admin().patch("/departments/{department_id}", body).status() == 200
}

// Sends a statement straight to the scene's database, as no route would.
pub fn database_refuses(statement: sql.Statement) -> Bool {
  with db.Pool = db.new_pool(), db.Db = test_db.of_scene() {
    db.transaction(tx => tx.execute(statement)) catch _ { return true }
  }

  false
}

pub data Section { id: Int, assistant: Person }

pub fn Course.open_section(self, name: Str) -> Section {
  id = @tess.client.post("{@path}/sections", json.object().put("name", name).finish()).int_at("id")
  assistant = add_person("{name} assistant")
  section = Section { id, assistant }
  expect @appoint(assistant, section).status() == 204
  section
}

pub fn Course.appoint(self, assistant: Person, section: Section) -> Reply {
  @tess.client.put("{@path}/sections/{section.id}/assistants/{assistant.id}", "")
}

pub fn Course.dismiss(self, assistant: Person, section: Section) -> Reply {
  @tess.client.delete("{@path}/sections/{section.id}/assistants/{assistant.id}")
}

pub fn Course.place(self, student: Person, section: Section) -> Reply {
  body = json.object().put("section_id", section.id).finish()
  @tess.client.put("{@path}/students/{student.id}", body)
}

pub fn Course.withdraw(self, student: Person) -> Reply {
  @tess.client.delete("{@path}/students/{student.id}")
}

pub fn Course.add_student(self, name: Str, section: Section) -> Person {
  student = add_person(name)
  expect @place(student, section).status() == 204
  student
}

pub fn assignment_body(category_id: Int, possible: Int, is_final: Bool = false) -> Text {
  json.object()
    .put("category_id", category_id)
    .put("title", "Task")
    .put("points_possible", possible)
    .put("is_final", is_final)
    .finish()
}

// Returns the assignment's path.
pub fn Course.assign(self, category_id: Int, possible: Int, is_final: Bool = false) -> Text {
  body = assignment_body(category_id, possible, is_final)
  "{@path}/assignments/{@tess.client.post("{@path}/assignments", body).int_at("id")}"
}

pub fn Course.release(self, assignment: Str) {
  expect @tess.client.put("{assignment}/release", "").status() == 204
}

pub fn Person.enter(self, assignment: Str, student: Person, mark: Str) -> Reply {
  @client.put("{assignment}/scores/{student.id}", mark)
}

// The students in a list that they ask for, as in "Sam, Sue". With a field, it's "Sam 8.00, Sue
// 4.00".
pub fn Person.sees(self, path: Str, field: Str? = none) -> Text {
  shown = items_in(@client.get(path)).map(item => {
    name = item.text_at("name")
    if field is some(wanted) { "{name} {item.json_at(wanted)}" } else { name }
  })

  shown.join(", ")
}

pub fn graded(points: Int) -> Text {
  json.object().put("status", "graded").put("points", points).finish()
}

pub fn late(points: Int, days_late: Int) -> Text {
  json.object().put("status", "late").put("points", points).put("days_late", days_late).finish()
}

pub const missing: Str = `{"status":"missing"}`
pub const excused: Str = `{"status":"excused"}`
