// A course's categories, and each one's share of the grade. They're saved all at once, since their
// weights have to add up.
import error
import format
import json { Json }
import sql { Row }
import server/db { Tx }
import server/http
import server/row_ids { Id }
import server/verbs { Verbs }
import ./access { Categories, Participant, Teacher }
import ./accounts { Name }
import ./grading/category { Weight }
import ./grading/marks { Percent }

pub fn add_routes(edit router: http.Router<Text>) {
  router.query("GET /courses/:course/categories", list_categories)
  router.change("PUT /courses/:course/categories", replace_categories)
}

pub data Stored is Json, Row {
  id: Id<Categories>,
  name: Text,
  weight: Weight,
  drops_one: Bool,
  more_to_come: Bool,
  late_penalty_per_day: Percent,
}

pub data Listed is Json { categories: List<Stored> }

pub fn list_categories(caller: Participant, edit tx: Tx) -> Listed {
  Listed { categories: tx.all<Stored>("select * from {caller.categories()} order by id") }
}

// A category keeps any of these that's left out. In a new one, it's off.
pub data Settings {
  drops_one: Bool? = none,
  more_to_come: Bool? = none,
  late_penalty_per_day: Percent? = none,
}

pub Settings is Json { null_is_none = false }

// One that has an id is a change to that category, and one that hasn't is new.
pub data Wanted is Json {
  id: Int? = none,
  name: Name,
  weight: Weight,
  settings: format.Flat<Settings> = format.Flat(Settings {}),
}

pub type Scheme = List<Wanted> where 1 <= it.size <= 50

data Replacement is Json { categories: Scheme }

fn replace_categories(teacher: Teacher, edit tx: Tx, new: Replacement) -> Listed {
  save(teacher, edit tx, new.categories)
  list_categories(teacher.participant, edit tx)
}

fn refusal(scheme: Scheme) -> error.Error? {
  if scheme.sum(each => each.weight.units) != marks.whole {
    return error.bad_request("The weights have to add up to 100.", code: "weights_not_100")
  }

  ids = scheme.filter_map(each => each.id)
  if Set.of(scheme.map(each => each.name)).size < scheme.size or Set.of(ids).size < ids.size {
    return error.bad_request("A category is listed twice.", code: "repeated_category")
  }

  none
}

// Removes any category that the scheme leaves out.
pub fn save(teacher: Teacher, edit tx: Tx, scheme: Scheme) {
  rows = teacher.categories()
  if refusal(scheme) is some(why) { fail why }

  kept = scheme.filter_map(each => each.id)
  stranded = teacher.assignments().where("category_id <> all({kept})")
  if tx.one<Int>("select id from {stranded} limit 1") is not none {
    fail error.conflict("A category that has assignments is left out.", code: "has_assignments")
  }

  tx.execute("delete from {rows} where id <> all({kept})")

  // Changes come before additions, so that an id can only name a category that was already there.
  for each in scheme {
    id = each.id else continue
    Settings { drops_one, more_to_come, late_penalty_per_day } = each.settings.value
    tx.must_change("""
      update {rows} set name = {each.name}, weight = {each.weight},
        drops_one = coalesce({drops_one}, drops_one),
        more_to_come = coalesce({more_to_come}, more_to_come),
        late_penalty_per_day = coalesce({late_penalty_per_day}, late_penalty_per_day)
      where id = {id}
      """)
  }

  for each in scheme.filter(wanted => wanted.id is none) {
    Settings { drops_one, more_to_come, late_penalty_per_day } = each.settings.value
    tx.execute("""
      insert into {rows} (course_id, name, weight, drops_one, more_to_come, late_penalty_per_day)
      values ({teacher.course_id()}, {each.name}, {each.weight}, {drops_one else false},
        {more_to_come else false}, {late_penalty_per_day else 0})
      """)
  }
}
