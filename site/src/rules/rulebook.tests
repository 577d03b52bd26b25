fn numbered(ids: [Int]) -> Rulebook { Rulebook(ids.map(id => Clause { id, rule: :priority })) }

fn ids_of(book: Rulebook) -> List<Int> { book.clauses.map(clause => clause.id) }

test "a changed clause keeps its place, and a new one goes last" {
  var book = numbered([3, 1])
  book.put(Clause { id: 3, rule: :cap(2) })
  book.put(Clause { id: book.unused_id(), rule: :gap(5) })
  expect ids_of(book) == [3, 1, 2]
  expect book.get(3)?.rule == some(:cap(2))
}

test "a clause moves up, down and out" {
  var book = numbered([1, 2, 3])
  book.move(3, 1)
  expect ids_of(book) == [3, 1, 2]
  book.move(3, 2)
  expect ids_of(book) == [1, 3, 2]
  book.move(1, none)
  book.remove(2)
  book.remove(2)
  expect ids_of(book) == [3, 1]
}

// Another tab may remove either clause during a drag.
test "moving a clause that has gone changes nothing, and moving before one goes to the end" {
  var book = numbered([1, 2, 3, 4])
  book.move(9, 2)
  expect ids_of(book) == [1, 2, 3, 4]
  book.move(1, 9)
  expect ids_of(book) == [2, 3, 4, 1]
}

test "a rulebook reads back as it was saved" (clauses: List<Clause>) {
  expect json.try_decode<Rulebook>(json.encode(Rulebook(clauses))) == Rulebook(clauses)
}

test "saved text with a repeated id or an impossible number is refused" {
  saved = json.encode(Rulebook([Clause { id: 1, rule: :gap(5) }, Clause { id: 2, rule: :cap(3) }]))
  (good, bad) = each(("2", "1"), ("5", "0"), ("3", "-1"))
  expect json.try_decode<Rulebook>(saved.replace(good, bad)) is none
}
