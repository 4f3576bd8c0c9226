// Lists of stickers as collectors write them, such as "1-12, 20, 31x3".
import ./stickers { Collection, Copies, Sticker, max_copies, max_sticker }

// `message` is for the person who typed the list.
pub data ListError { message: Text }

// What a typed list does to the counts of the stickers that it names.
pub type Entry = add | remove | set

// Returns how many copies of each listed sticker to add, to remove or to end up with.
pub fn parse(entry: Entry, text: Str, album_size: Sticker) -> Collection fails ListError {
  claim if succeeds {
    every sticker, _ in result.copies { sticker <= album_size }
  }

  runs = runs_in(text, album_size)
  match entry {
    :add | :remove => add_up(runs)
    :set => recount(runs)
  }
}

pub fn runs_in(text: Str, album_size: Sticker) -> List<Run> fails ListError {
  var runs = List<Run>()
  for item in items_in(text) {
    invariant every run in runs { run.last <= album_size }

    runs.push(parse_run(item, album_size))
  }

  runs
}

fn add_up(runs: [Run]) -> Collection fails ListError {
  claim if succeeds {
    every sticker, _ in result.copies {
      any run in runs { run.first <= sticker <= run.last }
    }
  }

  claim if succeeds {
    every sticker: Sticker { has_added(result, runs, sticker) }
  }

  claim Collection.count.calls.size <= max_lookups

  var listed = Collection {}, mentions: Mentions = 0
  for done, run in runs {
    invariant Collection.count.calls.size == mentions
    invariant every sticker: Sticker { has_added(listed, runs[..done], sticker) }

    for sticker in run.first..=run.last {
      invariant every other: Sticker {
        has_added(listed, runs[..if run.first <= other < sticker { done + 1 } else { done }], other)
      }

      listed.copies[sticker] =
        Copies.of(listed.count(sticker) + (run.count else 1)) else fail too_many(sticker)
    }

    mentions = mentions_after(run, mentions)
  }

  listed
}

spec fn has_added(listed: Collection, runs: [Run], sticker: Sticker) -> Bool {
  listed.copies.has(sticker) == (mentions_of(runs, sticker) > 0)
    and listed.count(sticker) == total_of(runs, sticker)
}

fn recount(runs: [Run]) -> Collection fails ListError {
  claim if succeeds {
    every sticker: Sticker {
      result.copies.has(sticker) == (mentions_of(runs, sticker) > 0)
        and result.count(sticker) == recount_of(runs, sticker)
    }
  }

  claim Tally.after.calls.size <= max_lookups

  var tallies = Map<Sticker, Tally>(), mentions: Mentions = 0
  for done, run in runs {
    invariant Tally.after.calls.size == mentions
    invariant every sticker: Sticker { has_tallied(tallies, runs[..done], sticker) }

    for sticker in run.first..=run.last {
      invariant every other: Sticker {
        has_tallied(
          tallies,
          runs[..if run.first <= other < sticker { done + 1 } else { done }],
          other,
        )
      }

      tallies[sticker] = (tallies.get(sticker) else Tally {}).after(run)
    }

    mentions = mentions_after(run, mentions)
  }

  // Only now can a sticker have too many mentions, since a later count would have replaced them.
  var listed = Collection {}
  for sticker, tally in tallies {
    listed.copies[sticker] = tally.last_count else tally.one_per_mention else fail too_many(sticker)
  }

  listed
}

// What a recount has said of one sticker so far. `one_per_mention` is what it gets if no count is
// written, and is none once that would be too many copies.
data Tally { one_per_mention: Copies? = 0, last_count: Copies? = none }

fn Tally.after(self, run: Run) -> Tally {
  Tally {
    one_per_mention: if @one_per_mention is some(copies) { Copies.of(copies + 1) } else { none },
    last_count: run.count else @last_count,
  }
}

spec fn has_tallied(tallies: Map<Sticker, Tally>, runs: [Run], sticker: Sticker) -> Bool {
  (tally, mentions) = (tallies.get(sticker) else Tally {}, mentions_of(runs, sticker))
  tallies.has(sticker) == (mentions > 0)
    and tally.last_count == last_count_of(runs, sticker)
    and if tally.one_per_mention is some(copies) {
      copies == mentions
    } else {
      mentions > max_copies
    }
}

// Every other save waits while a list is worked out, so it can only name so many stickers. Only one
// that keeps repeating itself can get past this without having too many copies.
const max_mentions = max_sticker * (max_copies + 1)

// A run is counted after it's worked out, so the one that's refused can add a whole album.
const max_lookups = max_mentions + max_sticker

claim max_lookups == 202_000  // README.md promises this figure.

type Mentions = Int where 0 <= it <= max_mentions

fn mentions_after(run: Run, earlier: Mentions) -> Mentions fails ListError {
  Mentions.of(earlier + run.last - run.first + 1)
    else fail ListError { message: "That list is too long. Enter it in parts." }
}

pub fn too_many(sticker: Int) -> ListError {
  ListError { message: "That would be more than {max_copies} copies of sticker {sticker}." }
}

// Lists are pasted from chats and other sites, which each have their own punctuation.
const other_spellings: [(Str, Str)] = [
  ("\n", ","), (";", ","), ("#", " "), ("\u{a0}", " "), ("–", "-"), ("—", "-"),
  ("×", "x"), ("X", "x"), ("*", "x"), (")", "),"),
]

// A space separates two items, unless it's beside a dash, an x or a bracket.
fn items_in(text: Str) -> List<Text> {
  var plain = Text(text)
  for (spelling, usual) in other_spellings { plain = plain.replace(spelling, usual) }

  var items = List<Text>()
  for part in plain.split(',') {
    var joined = part.words().list().join(" ")
    for sign in ["-", "x", "(", ")"] {
      joined = joined.replace(" {sign}", sign).replace("{sign} ", sign)
    }

    for word in joined.words() { items.push(word) }
  }

  items
}

// "3-7x2" is two copies each of stickers 3 to 7. A plain "3-7" has no `count`.
pub data Run { first: Sticker, last: Sticker, count: Copies? } where first <= last

fn parse_run(item: Str, album_size: Sticker) -> Run fails ListError {
  claim if succeeds { result.last <= album_size }

  (numbers, times) = cut_count(item)
  (start, end) = numbers.cut('-')
  first = parse_sticker(start, item, album_size)
  last = parse_sticker(end else start, item, album_size)
  if last < first {
    fail ListError { message: "“{item}” runs backward. Write it as {last}-{first}." }
  }

  digits = times else return Run { first, last, count: none }
  count = Copies.of(parse_number(digits, item)) else fail too_many(first)
  Run { first, last, count }
}

// A count is written as in 7x2, 7(2) or 7(x2). Any other bracket is left in, and so is refused.
fn cut_count(item: Str) -> (Str, Str?) {
  (numbers, bracketed) = item.cut('(')
  count = bracketed?.strip_suffix(")") else return item.cut('x')
  (numbers, count.strip_prefix("x") else count)
}

fn parse_sticker(digits: Str, item: Str, album_size: Sticker) -> Sticker fails ListError {
  number = parse_number(digits, item)
  if 1 <= number <= album_size { return number }
  fail not_in_album(number, album_size)
}

pub fn not_in_album(number: Int, album_size: Int) -> ListError {
  ListError { message: "There's no sticker {number}. This album runs from 1 to {album_size}." }
}

fn parse_number(digits: Str, item: Str) -> Int fails ListError {
  digits.parse_digits(10) else fail ListError {
    message: "“{item.first_bytes(20)}” isn't a sticker number. Write them like this: 7, 12-15, 20x3.",
  }
}

// Writes a list that `parse` reads back. Three or more single copies in a row become a range.
pub fn write(listed: Collection) -> Text {
  var runs = List<Run>()
  for sticker in listed.copies.keys().sorted() {
    copies = listed.count(sticker)
    if copies == 1 and runs.last() is some(run) and run.count is none and run.last + 1 == sticker {
      runs[runs.size - 1].last = sticker
    } else if copies > 0 {
      runs.push(Run {
        first: sticker,
        last: sticker,
        count: if copies > 1 { some(copies) } else { none },
      })
    }
  }

  runs.map(write_run).join(", ")
}

pub fn write_numbers(numbers: [Sticker]) -> Text {
  write(Collection { copies: Map.of(numbers, sticker => (sticker, 1)) })
}

fn write_run(run: Run) -> Text {
  if run.count is some(count) { return "{run.first}x{count}" }
  match run.last - run.first {
    0 => "{run.first}"
    1 => "{run.first}, {run.last}"
    else => "{run.first}-{run.last}"
  }
}

// ## What a list says of one sticker

pub spec fn mentions_of(runs: [Run], sticker: Sticker) -> Int {
  runs.count(run => run.first <= sticker <= run.last)
}

pub spec fn total_of(runs: [Run], sticker: Sticker) -> Int {
  runs.sum(run => if run.first <= sticker <= run.last { Int(run.count else 1) } else { 0 })
}

pub spec fn recount_of(runs: [Run], sticker: Sticker) -> Int {
  if last_count_of(runs, sticker) is some(count) { Int(count) } else { mentions_of(runs, sticker) }
}

spec fn last_count_of(runs: [Run], sticker: Sticker) -> Copies? {
  run = try runs.last()
  if run.first <= sticker <= run.last and run.count is not none { return run.count }
  last_count_of(runs[..runs.size - 1], sticker)
}
