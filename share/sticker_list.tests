import ./stickers { holding }

fn problem_with(text: Str) -> Text {
  _ = parse(:add, text, 20) catch error { return error.message }
  "none"
}

test "numbers, ranges and copies add up" {
  expect parse(:add, "1-3, 5x3 2 2", 5) == holding([1, 3, 1, 0, 3])
  expect parse(:add, "2-3x2", 5) == holding([0, 2, 2])
  expect parse(:add, " , ", 5) == holding([])
}

test "a pasted list may be spaced and punctuated in other ways" {
  text = each("1 - 2, 4 x 3", "#1–#2; #4×3", "01\r\n02\r\n4X3", "1\t2\u{a0}4 (3)", "4 (x3) 1 2")
  expect parse(:add, text, 5) == holding([1, 1, 0, 3])
}

test "a comma or a tab separates stickers, and a sticker comes before its count" {
  expect write(parse(:add, each("1,050", "1\t50"), 1_200)) == "1, 50"
  expect write(parse(:add, "2x 15", 1_200)) == "2x15"
}

test "a mistake is explained" {
  expect problem_with("3, 21") == "There's no sticker 21. This album runs from 1 to 20."
  expect problem_with("0-4") == "There's no sticker 0. This album runs from 1 to 20."
  expect problem_with("9-4") == "“9-4” runs backward. Write it as 4-9."
  expect problem_with(each("4x100", "4x99 4")) == "That would be more than 99 copies of sticker 4."
  item = each("ten", "-5", "5-", "1-2-3", "4x", "1.5", "99999999999999999999")
  expect problem_with("1, {item}").starts_with("“{item}” isn't a sticker number.")
}

test "a bracket that isn't round one count is refused" {
  text = each("1, 2 (3, 4)", "1 2 (3 4)", "7 (8", "1) 12\n2) 15")
  expect parse(:add, text, 20) fails ListError { .. }
}

test "a list is written in order, with ranges" {
  expect write(holding([1, 1, 1, 2, 1, 1, 0, 1])) == "1-3, 4x2, 5, 6, 8"
  expect write_numbers([9, 2, 8, 7]) == "2, 7-9"
}

test "a list that's written reads back the same" (counts: List<Copies>) {
  // The second has long rows of single copies.
  listed = holding(each(counts, counts.map(copies => Copies(min(copies % 4, 1)))))
  expect parse(each(:add, :set), write(listed), stickers.max_sticker) == listed
}

type Small = Int where 1 <= it <= 6

// Each item is a run's two ends and its copies. With so few numbers, runs often overlap.
test "overlapping runs add up, and are refused just when that's over 99 copies" (
  items: List<(Small, Small, Copies)>,
) {
  runs = items.map(((a, b, copies)) => (min(a, b), max(a, b), copies))
  text = runs.map(((first, last, copies)) => "{first}-{last}x{copies}").join(each(", ", " ", "\n"))
  totals = List.filled_by(6, index => {
    runs.sum(((first, last, copies)) => if first <= index + 1 <= last { Int(copies) } else { 0 })
  })

  if totals.any(total => total > 99) {
    expect problem_with(text).starts_with("That would be more than 99 copies")
  } else {
    listed = parse(:add, text, 6)
    expect List.filled_by(6, index => Int(listed.count(index + 1))) == totals
  }
}

test "a list can't go over the album again and again for no copies" {
  expect parse(each(:add, :set), "1-2000x0 ".repeat(3_333), 2_000) fails error
    and error.message.contains("too long")
}

test "a list may name 200,000 stickers, whether that's the whole album or just one, but no more" {
  longest = each("1-2000x0 ".repeat(100), "1x0 ".repeat(200_000))
  entry = each(Entry.add, :set)
  expect parse(entry, longest, 2_000) succeeds
  expect parse(entry, "{longest} 1", 2_000) fails error and error.message.contains("too long")
}

test "the most that a collector can have may be listed a copy at a time" {
  expect parse(:add, "1-2000x0 " + "1-2000 ".repeat(99), 2_000) == holding(List.filled(2_000, 99))
}

test "a recount can only name a sticker over 99 times if it also has a count for it" {
  pile = "2 ".repeat(100)
  expect parse(:set, each("{pile} 2x3", "2x3 {pile}"), 5) == holding([0, 3])
  expect parse(:set, "2 ".repeat(99), 5) == holding([0, 99])
  expect parse(:set, "{pile} 1x3", 5) fails error and error == too_many(2)
}

test "no text makes the parser panic" (text: Text) { _ = problem_with(text) }

// ## A plain reader, which goes a symbol at a time

type Symbol = number(Small) | dash | times | open | close | comma

// Returns the copies of stickers 1 to 6, or none if the symbols aren't a list.
fn read_plainly(symbols: [Symbol]) -> List<Int>? {
  var totals = List.filled(6, 0), at = 0
  while at < symbols.size {
    if symbols[at] is :comma {
      at += 1
      continue
    }

    (first, last, run_size) = match symbols[at..] {
      [:number(from), :dash, :number(to), ..] => (from, to, 3)
      [:number(only), ..] => (only, only, 1)
      else => return none
    }

    (copies, count_size) = match symbols[at + run_size..] {
      [:times, :number(count), ..] => (Int(count), 2)
      [:open, :number(count), :close, ..] => (Int(count), 3)
      [:open, :times, :number(count), :close, ..] => (Int(count), 4)
      else => (1, 0)
    }

    if last < first { return none }
    for sticker in first..=last { totals[sticker - 1] += copies }
    at += run_size + count_size
  }

  if totals.any(total => total > 99) { none } else { totals }
}

// Symbols that are drawn one by one rarely make a list, so most come in groups.
type Phrase =
  | one(Small)
  | run(Small, Small)
  | counted(Small, Small)
  | bracketed(Small, Small, has_times: Bool)
  | stray(Symbol)

fn Phrase.symbols(self) -> List<Symbol> {
  match self {
    :one(sticker) => [:number(sticker)]
    :run(a, b) => [:number(min(a, b)), :dash, :number(max(a, b))]
    :counted(sticker, copies) => [:number(sticker), :times, :number(copies)]
    :bracketed(sticker, copies, false) => [:number(sticker), :open, :number(copies), :close]
    :bracketed(sticker, copies, true) => [:number(sticker), :open, :times, :number(copies), :close]
    :stray(symbol) => [symbol]
  }
}

fn Symbol.spelling(self) -> Text {
  match self {
    :number(number) => " {number}"
    :dash => "-"
    :times => "x"
    :open => "("
    :close => ")"
    :comma => ","
  }
}

test "a list with a symbol missing or astray is read as it's written, or else refused" (
  phrases: List<Phrase>,
  missing: u8,
) {
  var symbols = phrases.flat_map(phrase => phrase.symbols())
  if missing < symbols.size { _ = symbols.remove(missing) }

  text = symbols.map(symbol => symbol.spelling()).join(each("", " "))
  if read_plainly(symbols) is some(totals) {
    expect parse(:add, text, 6) == holding(totals.map(total => Copies(total)))
  } else {
    expect parse(:add, text, 6) fails ListError { .. }
  }
}
