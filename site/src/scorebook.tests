// A bare wall that got every marble home, for `points` that are a multiple of ten.
pub fn card_of(points: Size, bag: Bag = :single, material: Material? = :glass) -> Scorecard {
  Scorecard {
    wall: Layout.of([]),
    bag,
    material,
    home: bag.count,
    spilled: 0,
    stuck: 0,
    ride: points / 10,
  }
}

pub fn book_of(cards: [Scorecard]) -> Scorebook {
  var book = Scorebook()
  for card in cards { _ = book.add(card) }
  book
}

fn names(entries: [Entry]) -> List<Text> { entries.map(entry => entry.name()) }

test "a group has one bag and one material, with most points first and the earlier first on a tie" {
  book = book_of([
    card_of(250),
    card_of(250),
    card_of(1_390),
    card_of(2_000, material: :steel),
    card_of(2_000, material: none),
    card_of(2_000, bag: :jar),
  ])
  expect names(book.group(:single, :glass)) == ["Test 3", "Test 1", "Test 2"]
  expect names(book.group(:single, none)) == ["Test 5"] and book.group(:jar, none).is_empty()
  expect book.latest(:single, :glass)?.number == 3 and book.latest(:single, :wood) is none
}

test "a full book pushes out the oldest entry that it can spare, and reuses no number" {
  var book = book_of(List.filled(30, card_of(250)))
  book.rename(1, "Keep me")
  expect book.add(card_of(250))?.entry.name() == "Test 31"
  expect names(book.entries[..2]) == ["Keep me", "Test 3"] and book.entries.size == 30

  book.delete(31)
  expect book.add(card_of(250))?.entry.name() == "Test 32" and book.get(3) is not none

  for number in 1..=32 { book.rename(number, "Mine") }
  before = copy book
  expect book.add(card_of(250)) is none and book == before
}

test "a full book keeps the first of each group, as the book stood before the new entry" {
  (first, second, gone) = each(
    (card_of(1_000), card_of(250), 2),
    (card_of(250), card_of(250), 2),
    (card_of(1_000), card_of(250, bag: :handful, material: none), 3),
    (card_of(250), card_of(1_000), 1),
  )
  var book = book_of([first, second] + List.filled(28, card_of(250)))
  expect book.add(card_of(each(250, 2_000)))?.pushed_out?.name() == "Test {gone}"
  expect book.entries.map(entry => Int(entry.number))
    == List.filled_by(31, k => k + 1).filter(number => number != gone)
}

test "a full book takes no more if the only entry that was never renamed is its best" {
  var book = book_of([card_of(1_000)] + List.filled(29, card_of(250)))
  for number in 2..=30 { book.rename(number, "Mine") }
  before = copy book
  expect book.add(card_of(each(250, 2_000))) is none and book == before
}

test "a name is trimmed, and may have 40 characters however many bytes they take" {
  var book = book_of([card_of(250)])
  (typed, kept) = each(
    (" Sam's slide ", "Sam's slide"),
    ("\u{3000}Zoë\u{a0}", "Zoë"),
    (" {"é".repeat(40)} ", "é".repeat(40)),
  )
  book.rename(1, typed)
  expect names(book.entries) == [kept]
}

test "a name that's blank, too long or the same changes nothing" {
  var book = book_of([card_of(250)])
  before = copy book
  book.rename(1, each("", "  ", "\u{a0}\t", "x".repeat(41), " Test 1"))
  expect book == before
}

test "an entry that gets its first name back has still been renamed" {
  var book = book_of(List.filled(30, card_of(250)))
  for name in ["Mine", "Test 1"] { book.rename(1, name) }
  _ = book.add(card_of(250))
  expect names(book.entries[..2]) == ["Test 1", "Test 3"]
}

test "a saved book is read back whole, and not at all if its figures don't add up to the bag" {
  var book = book_of([card_of(250), card_of(900, bag: :jar, material: none)])
  book.rename(1, "Sam's slide")
  book.delete(2)
  saved = json.encode(book)
  expect json.try_decode<Scorebook>(saved) == book
  expect json.try_decode<Scorebook>(saved.replace(`"stuck":0`, `"stuck":1`)) is none
}

test "an entry is lost if it was written over, and not if it was renamed or deleted" {
  var book = book_of([card_of(250), card_of(250)])
  entry = book.get(2) else panic("it was added")
  expect book_of([card_of(250)]).has_lost(entry)
    and book_of([card_of(250), card_of(900)]).has_lost(entry)

  book.rename(2, "Mine")
  expect not book.has_lost(entry)
  book.delete(2)
  expect not book.has_lost(entry)
}
