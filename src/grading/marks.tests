import json

fn late_by(days_late: DaysLate, points: Points, possible: PointsPossible, rate: Percent) -> Points {
  after_penalty(Late { points, days_late }, possible, rate)
}

test late_by {
  1, 80, 100, 10                => 70
  3, 18, 20, 10                 => 12
  2, 18, 20, 0                  => 18
  1, 0.99, 0.99, 1              => 0.99  // The penalty is less than a hundredth.
  9, 80, 100, 10                => 0
  10_000, 100_000, 100_000, 100 => 0
}

test "missing work earns nothing, and excused work doesn't count" {
  expect Mark.missing.earned(10, 5) is some(points) and points == 0
  expect Mark.excused.earned(10, 5) is none
}

test "a mark's JSON has just the fields that its status needs" {
  late = json.decode_strict<Mark>(`{"status":"late","points":7.5,"days_late":2}`)
  expect late == :late(Late { points: 7.5, days_late: 2 })
  expect json.encode(Mark.excused) == `{"status":"excused"}`
  expect json.decode_strict<Mark>(`{"status":"late","points":7.5}`) fails
  expect json.decode_strict<Mark>(`{"status":"graded","points":-1}`) fails
  expect json.decode_strict<Mark>(`{"status":"missing","points":3}`) fails
}
