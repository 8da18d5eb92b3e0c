test "a distribution has the grades' mean, median, ends and bands" {
  grades: List<Percent?> = [100, none, 89.99, 0, 90]
  spread = summarize(grades)
  expect spread.students == 5 and spread.without_grade == 1
  expect spread.mean?.text() == "69.99" and spread.median?.text() == "89.99"
  expect spread.lowest?.text() == "0.00" and spread.highest?.text() == "100.00"
  expect spread.bands.map(band => band.students) == [1, 0, 0, 0, 0, 0, 0, 0, 1, 2]
  expect summarize(grades[..4]).median?.text() == "89.99"
}

test "a group that has no grades has no figures" {
  spread = summarize([none])
  expect spread.mean is none and spread.median is none and spread.lowest is none
}

test "each student is counted once" (grades: List<Percent?>) {
  spread = summarize(grades)
  expect spread.without_grade + spread.bands.sum(band => band.students) == grades.size
}
