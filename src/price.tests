test "a grader can change a value that's theirs alone" {
  var price = Price("ann", 2)
  price.propose("ann", 3)
  expect price == Price("ann", 3)
}

test "another grader's value competes, and the old one stays in force" {
  var price = Price("ann", 2)
  price.propose("bo", 3)
  expect price.points == 2 and price.is_disputed()

  // Ann can't overrule Bo either.
  price.propose("ann", 4)
  expect price.points == 2 and price.is_disputed()
}

test "a dispute ends when everyone names the same value" (ann_gives_way: Bool) {
  var price = Price("ann", 2)
  price.propose("bo", 3)
  if ann_gives_way { price.propose("ann", 3) } else { price.propose("bo", 2) }
  expect not price.is_disputed()
  expect price.points == if ann_gives_way { 3 } else { 2 }
}
