test "a wider stride covers more cofactors" {
  expect Class.all.map(class => cofactor_limit(class, 4)) == [5, 3]
  expect Class.all.map(class => cofactor_limit(class, 420)) == [9, 11]
  expect Class.all.map(class => cofactor_limit(class, 13_860)) == [13, 19]
}
