// The letter that a student is told, and what they need for another.
import keys
import server/scenarios
import ./school { with_server }
import ./small_class { open_class }

with scenarios
with keys.Keys, KeyChecks = school.test_keys()

test "a grade comes with its letter, and a letter can be the target" {
  with_server(() => {
    class = open_class()
    expect class.grades() == ["90.13 A running", "81.00 B running", "80.00 B running"]

    report = class.report(class.cal, "?target_letter=A")
    expect report.json_at("target") == "90.00"
    expect report.json_at("final_exam")
      == `{"status":"needed","points":96.67,"points_possible":100.00}`

    for route in ["/grades", "/grades/{class.cal.id}"] {
      for query in ["target_letter=E", "target_letter=a", "target_letter=A&target=90"] {
        expect class.get("{route}?{query}").status() == 400
      }
    }
  })
}

test "a letter is from released scores, unless staff ask for all" {
  with_server(() => {
    class = open_class()
    expect class.withhold(class.exam).status() == 204
    expect class.grade(class.bea) == "90.00 A running"

    all = class.get("/grades/{class.bea.id}?scores=all")
    expect all.json_at("grade") == "81.00" and all.text_at("letter") == "B"
    expect class.get("/grades?scores=all").text_at("items.1.letter") == "B"

    for homework in [class.h1, class.h2, class.h3] {
      expect class.withhold(homework).status() == 204
    }

    expect class.grade(class.bea) == "null null running"
  })
}

fn with_a_minus_from(start: Str) -> Text {
  """
    \{"letters":[\{"letter":"A","from":93},\{"letter":"A-","from":{start}},\{"letter":"B+","from":87},
      \{"letter":"Pass","from":60},\{"letter":"Fail","from":0}]}
    """
}

test "a course's own letters are used, to the hundredth" {
  with_server(() => {
    class = open_class()
    (tess, path) = (class.course.tess.client, class.course.path)
    expect tess.patch(path, with_a_minus_from("90.13")).status() == 200
    expect class.grade(class.ann) == "90.13 A- running"
    expect class.grade(class.bea) == "81.00 Pass running"
    expect class.report(class.cal, "?target_letter=B%2B").json_at("final_exam")
      == `{"status":"needed","points":91.67,"points_possible":100.00}`

    expect tess.patch(path, with_a_minus_from("90.14")).status() == 200
    expect class.grade(class.ann) == "90.13 B+ running"
  })
}
