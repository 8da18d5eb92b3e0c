// A course's letters, the one that a student is told, and what they need for another.
import json
import keys
import server/scenarios
import ./school { new_course, open_course, usual_letters, with_server }
import ./small_class { open_class }

with scenarios
with keys.Keys, KeyChecks = school.test_keys()

// ## Setting the letters

const pass_or_fail: Str = `[{"letter":"Pass","from":60.00},{"letter":"Fail","from":0.00}]`

// Each has eight characters, most of which take several bytes.
fn long_letters(count: Size) -> Text {
  cutoffs = List.filled_by(
    count,
    at => json.object().put("letter", "優優優優優優{at.zero_pad(2)}").put("from", at).finish(),
  )
  "[{cutoffs.reversed().join(",")}]"
}

test "a course has the usual letters until its teacher gives others" {
  with_server(() => {
    course = open_course()
    tess = course.tess.client
    expect course.tess.create(new_course(1, "New").raw("letters", pass_or_fail)).json_at("letters")
      == pass_or_fail
    expect tess.get("/courses").json_at("items.0.letters") == usual_letters
    expect tess.get("/courses").json_at("items.1.letters") == pass_or_fail

    for count in [1, 20] {
      changed = tess.patch(course.path, "\{\"letters\":{long_letters(count)}}")
      expect changed.int_at("letters.size") == count
      expect tess.patch(course.path, `{"title":"Sums"}`).json_at("letters")
        == changed.json_at("letters")
    }
  })
}

test "letters are refused unless they're distinct, fall strictly and end at 0" {
  with_server(() => {
    course = open_course()
    tess = course.tess.client
    for letters in [
      "[]",
      "null",
      long_letters(21),
      `[{"letter":"Pass","from":60},{"letter":"Fail","from":50}]`,
      `[{"letter":"A","from":60},{"letter":"B","from":60},{"letter":"F","from":0}]`,
      `[{"letter":"B","from":60},{"letter":"A","from":70},{"letter":"F","from":0}]`,
      `[{"letter":"Pass","from":60},{"letter":"Fail","from":50},{"letter":"Pass","from":0}]`,
      `[{"letter":"A","from":100.01},{"letter":"F","from":0}]`,
      `[{"letter":"A","from":89.999},{"letter":"F","from":0}]`,
      `[{"letter":"","from":0}]`,
      `[{"letter":"Excellent","from":0}]`,
      `[{"letter":"\u0000","from":0}]`,
      `[{"letter":"F"}]`,
    ] {
      expect course.tess.create(new_course(1, "New").raw("letters", letters)).status() == 400
      expect tess.patch(course.path, "\{\"letters\":{letters}}").status() == 400
    }

    expect tess.get(course.path).json_at("letters") == usual_letters
  })
}

test "a course from before the upgrade has the usual letters, and is open" {
  school.with_old_course(migrations: 18, () => {
    expect school.admin().get("/courses/1").json_at("letters") == usual_letters
    expect school.admin().get("/courses/1/closing").json_at("is_closed") == "false"
  })
}

// ## What a student is told

test "a grade comes with its letter, and a letter can be the target" {
  with_server(() => {
    class = open_class()
    expect class.grades() == ["90.13 A running", "81.00 B running", "80.00 B running"]

    report = class.report(class.cal, "?target_letter=A")
    expect report.json_at("target") == "90.00"
    expect report.json_at("final_exam")
      == `{"status":"needed","points":96.67,"points_possible":100.00}`

    for route in ["/grades", "/grades/{class.cal.id}"] {
      for query in ["target_letter=E", "target_letter=a", "target_letter=A&target=90"] {
        expect class.get("{route}?{query}").status() == 400
      }
    }
  })
}

test "a letter is from released scores, unless staff ask for all" {
  with_server(() => {
    class = open_class()
    expect class.withhold(class.exam).status() == 204
    expect class.grade(class.bea) == "90.00 A running"

    all = class.get("/grades/{class.bea.id}?scores=all")
    expect all.json_at("grade") == "81.00" and all.text_at("letter") == "B"
    expect class.get("/grades?scores=all").text_at("items.1.letter") == "B"

    for homework in [class.h1, class.h2, class.h3] {
      expect class.withhold(homework).status() == 204
    }

    expect class.grade(class.bea) == "null null running"
  })
}

fn with_a_minus_from(start: Str) -> Text {
  """
    \{"letters":[\{"letter":"A","from":93},\{"letter":"A-","from":{start}},\{"letter":"B+","from":87},
      \{"letter":"Pass","from":60},\{"letter":"Fail","from":0}]}
    """
}

test "a course's own letters are used, to the hundredth" {
  with_server(() => {
    class = open_class()
    (tess, path) = (class.course.tess.client, class.course.path)
    expect tess.patch(path, with_a_minus_from("90.13")).status() == 200
    expect class.grade(class.ann) == "90.13 A- running"
    expect class.grade(class.bea) == "81.00 Pass running"
    expect class.report(class.cal, "?target_letter=B%2B").json_at("final_exam")
      == `{"status":"needed","points":91.67,"points_possible":100.00}`

    expect tess.patch(path, with_a_minus_from("90.14")).status() == 200
    expect class.grade(class.ann) == "90.13 B+ running"
  })
}
