// Takes generated steps on the server and on a plain model, and compares what everyone then sees.
// The model is written from SPEC.md and NOTES.md, and calls none of the server's code.
import calls { Seen }
import extra/data_table { Query }
import server/scenarios { TestClient, kill, start, wait }
import ../share/sticker_list { Entry }
import ../share/stickers { Sticker }
import ./account { signed_in }
import ./collecting { Change }
import ./main { play }
import ./partner_screen { Match }
import ./partners { Partner }
import ./scenes { Club, club, disable, enable, partner_id, renaming }
import ./sides { Sides }
import ./state { Status }
import ./swaps { Outcome, Terms }

type Who = ann | bo | cy
type Number = Int where 1 <= it <= 6
type Few = Int where 0 <= it <= 3
type Items = List<(Number, Few?)> where 1 <= it.size <= 3
type Days = Int where 1 <= it <= 7
type Name = ann | bo | cy | di
type Answer = accept | decline | withdraw

type Step =
  | enter(Who, Entry, Items)
  | tap(Who, Number, was: Few, now: Few)
  | propose(Who, Who)
  | answer(Who, Answer, swaps_ago: Few)
  | accept_all(Who, unlisted: Few)
  | leave_or_join(Who)
  | remove(Who)
  | rename(Who, Name, is_shouted: Bool)
  | disable_or_enable(Who)
  | restart
  | wait_days(Days)

type Steps = List<Step> where it.size <= 20

// This is none if the step isn't a collector's.
fn Step.caller(self) -> Who? {
  match self {
    :enter(who, _, _) | :tap(who, _, _, _) | :propose(who, _) | :answer(who, _, _) => who
    :accept_all(who, _) | :leave_or_join(who) | :rename(who, _, _) => who
    :remove(_) => :ann
    :disable_or_enable(_) | :restart | :wait_days(_) => none
  }
}

// ## The model

data ModelSwap {
  proposer: Who,
  partner: Who,
  terms: Terms,
  status: Status = :open,
  days_old: Int = 0,
}

// Someone is in the album for as long as they have `counts`. Those are by sticker number.
data Model {
  counts: Map<Who, List<Int>>,
  swaps: List<ModelSwap> = [],
  names: List<Name> = [:ann, :bo, :cy],
  disabled: Set<Who> = Set(),
  went_through: List<(Int, Bool)> = [],  // whether the last `accept_all` accepted each of its swaps
}

fn ModelSwap.has(self, who: Who) -> Bool { who == @proposer or who == @partner }

fn Model.is_taken(self, name: Name, asker: Who) -> Bool {
  @counts.keys().any(who => who != asker and @names[Int(who)] == name)
}

fn Model.spares(self, sticker: Int) -> Int {
  @counts.values().sum(counts => max(0, counts[sticker] - 1))
}

fn Model.could_pass(self, giver: Who, taker: Who) -> List<Sticker> {
  numbers: List<Sticker> = [1, 2, 3, 4, 5, 6]
  numbers
    .filter(it => @counts[giver][it] > 1 and @counts[taker][it] == 0)
    .sorted_by(it => @spares(it))
}

// How many open swaps have `who` giving the sticker, or getting it, apart from one with `other`.
fn Model.holds(self, who: Who, other: Who, sticker: Sticker, is_giver: Bool) -> Int {
  @swaps.count(swap => {
    side = if (who == swap.proposer) == is_giver { swap.terms.gives } else { swap.terms.gets }
    swap.status == :open and swap.has(who) and not swap.has(other) and side.has(sticker)
  })
}

fn Model.free_to_pass(self, giver: Who, taker: Who) -> List<Sticker> {
  @could_pass(giver, taker).filter(it => {
    @counts[giver][it] - 1 > @holds(giver, taker, it, true) and @holds(taker, giver, it, false) == 0
  })
}

fn Model.best(self, who: Who, other: Who) -> Terms {
  if not @counts.has(who) or not @counts.has(other) { return Terms { gives: [], gets: [] } }
  (gives, gets) = (@free_to_pass(who, other), @free_to_pass(other, who))
  size = min(gives.size, gets.size)
  Terms { gives: gives[..size].sorted(), gets: gets[..size].sorted() }
}

fn Model.still_works(self, swap: ModelSwap) -> Bool {
  swap.terms.gives.all(it => @could_pass(swap.proposer, swap.partner).has(it))
    and swap.terms.gets.all(it => @could_pass(swap.partner, swap.proposer).has(it))
}

// What `who` is shown for `other`: their open swap while it works, and otherwise the best new one.
fn Model.shown(self, who: Who, other: Who) -> Terms {
  swap = @swaps.first_where(
    it => it.status == :open and it.has(who) and it.has(other) and @still_works(it)
  ) else return @best(who, other)
  if who == swap.proposer {
    swap.terms
  } else {
    Terms { gives: swap.terms.gets, gets: swap.terms.gives }
  }
}

fn Model.held_back(self, giver: Who, taker: Who) -> Set<Sticker> {
  working =
    @swaps.filter(it => it.status == :open and it.has(giver) and it.has(taker) and @still_works(it))
  passing = @free_to_pass(giver, taker) + working.flat_map(it => it.terms.gives + it.terms.gets)
  Set.of(@could_pass(giver, taker).filter(it => not passing.has(it)))
}

// The names of those whose swaps are affected by what `who` has just done to the counts `earlier`.
fn Model.affected(self, who: Who, earlier: [Int]) -> Set<Text> {
  open = @swaps.filter(it => it.status == :open and it.has(who))
  sides = open.map(it => if it.proposer == who {
    (it.partner, it.terms.gives, it.terms.gets)
  } else {
    (it.proposer, it.terms.gets, it.terms.gives)
  })

  var names = Set<Text>()
  for (other, gives, gets) in sides {
    for sticker in stickers.up_to(6) {
      (was, now) = (earlier[sticker], @counts[who][sticker])
      is_short = max(0, now - 1) < sides.count(side => side.1.has(sticker))
      if now != was and ((gets.has(sticker) and was == 0) or (gives.has(sticker) and is_short)) {
        names.add(@names[Int(other)].name)
      }
    }
  }

  names
}

// This and those below return false if the step is refused.
fn Model.take_step(edit self, step: Step) -> Bool {
  if step.caller() is some(caller) and @disabled.has(caller) { return false }
  match step {
    :enter(who, entry, items) => return @enter(who, entry, items)
    :tap(who, sticker, was, now) => {
      if not @counts.has(who) or @counts[who][sticker] != was { return false }
      @counts[who][sticker] = now
    }
    :propose(who, other) => return @propose(who, other)
    :answer(who, answer, swaps_ago) =>
      return @answer(who, answer, max(0, @swaps.size - 1 - swaps_ago))
    :accept_all(who, unlisted) => {
      if not @counts.has(who) { return false }
      @went_through.clear()
      for at in @listed(who, unlisted) {
        is_accepted = @answer(who, :accept, at)
        @went_through.push((at, is_accepted))
      }
    }
    :leave_or_join(who) if not @counts.has(who) => {
      if @disabled.has(:ann) or @is_taken(@names[Int(who)], who) { return false }
      @counts[who] = List.filled(9, 0)
    }
    :leave_or_join(who) | :remove(who) => {
      if who == :ann or @counts.swap_remove(who) is none { return false }
      for edit swap in @swaps {
        if swap.status == :open and swap.has(who) { swap.status = :lapsed }
      }
    }
    :rename(who, name, _) => {
      if @counts.has(who) and @is_taken(name, who) { return false }
      @names[Int(who)] = name
    }
    :disable_or_enable(who) if @disabled.has(who) => _ = @disabled.swap_remove(who)
    :disable_or_enable(who) => _ = @disabled.add(who)
    :restart => {}
    :wait_days(days) => {
      for edit swap in @swaps {
        swap.days_old += days
        if swap.status == :open and swap.days_old >= 7 { swap.status = :expired }
      }
    }
  }

  true
}

fn Model.enter(edit self, who: Who, entry: Entry, items: Items) -> Bool {
  if not @counts.has(who) { return false }
  var wanted = copy @counts[who]
  for (sticker, count) in items {
    match entry {
      :add => wanted[sticker] += count else 1
      :remove => wanted[sticker] -= count else 1
      :set => wanted[sticker] = items.count(item => item.0 == sticker)
    }
  }

  for (sticker, count) in items {
    if entry == :set and count is some(written) { wanted[sticker] = written }
  }

  if wanted.any(copies => copies < 0 or copies > 99) { return false }
  @counts[who] = wanted
  true
}

fn Model.propose(edit self, proposer: Who, partner: Who) -> Bool {
  terms = @best(proposer, partner)
  if terms.gives.is_empty() or @disabled.has(partner) { return false }
  if @swaps.find_where(it => it.status == :open and it.has(proposer) and it.has(partner))
      is some(at) {
    if @still_works(@swaps[at]) { return false }
    @swaps[at].status = :lapsed
  }

  @swaps.push(ModelSwap { proposer, partner, terms })
  true
}

fn Model.answer(edit self, who: Who, answer: Answer, at: Int) -> Bool {
  swap = copy @swaps[at]
  rightful = if answer == :withdraw { swap.proposer } else { swap.partner }
  if swap.status != :open or who != rightful { return false }
  if answer == :accept {
    if not @still_works(swap) or @disabled.has(swap.proposer) { return false }
    @pass(swap.terms.gives, swap.proposer, swap.partner)
    @pass(swap.terms.gets, swap.partner, swap.proposer)
  }

  @swaps[at].status = match answer {
    :accept => :accepted
    :decline => :declined
    :withdraw => :withdrawn
  }

  true
}

// Every swap that `who` has been in, whether or not they can accept it, apart from the newest few.
fn Model.listed(self, who: Who, unlisted: Few) -> List<Int> {
  List.filled_by(max(0, @swaps.size - unlisted), at => at).filter(at => @swaps[at].has(who))
}

fn Model.pass(edit self, numbers: [Sticker], giver: Who, taker: Who) {
  for sticker in numbers {
    @counts[giver][sticker] -= 1
    @counts[taker][sticker] += 1
  }
}

// ## The server

// `clients` and `ids` are in the order of Who, and `swap_ids` in that of the model's swaps.
data Scene {
  album_id: Text,
  code: Text,
  clients: List<TestClient>,
  ids: List<Text>,
  swap_ids: List<Text> = [],
  warned_of: List<Text> = [],   // the partners that the last list or tap was said to affect
  told_of: List<Outcome> = [],  // the reply to the last `accept_all`
}

// Fails if the step is refused. A proposal is of the terms that the model has worked out.
fn Scene.take_step(edit self, step: Step, model: Model) {
  organizer = @clients[Int(Who.ann)]
  match step {
    :enter(who, entry, items) => {
      parts = items.map(((sticker, count)) => count.map(it => "{sticker}x{it}") else "{sticker}")
      entering = Server.collecting.enter(@album_id, entry, parts.join(" "))
      @warned_of = @clients[Int(who)].send(entering).affected
    }
    :tap(who, sticker, was, now) => {
      tapping = Server.collecting.adjust(@album_id, [Change { sticker, was, now }])
      @warned_of = @clients[Int(who)].send(tapping)
    }
    :propose(who, other) => {
      proposing =
        Server.swaps.propose(@album_id, @ids[Int(other)], Seen.of(model.best(who, other)), "")
      @swap_ids.push(@clients[Int(who)].send(proposing))
    }
    :answer(who, answer, swaps_ago) => {
      id = @swap_ids[max(0, @swap_ids.size - 1 - swaps_ago)]
      @clients[Int(who)].send(match answer {
        :accept => Server.swaps.accept(@album_id, id)
        :decline => Server.swaps.decline(@album_id, id)
        :withdraw => Server.swaps.withdraw(@album_id, id)
      })
    }
    :accept_all(who, unlisted) => {
      ids = Set.of(model.listed(who, unlisted).reversed().map(at => @swap_ids[at]))
      @told_of = @clients[Int(who)].send(Server.swaps.accept_all(@album_id, ids))
    }
    :leave_or_join(who) if model.counts.has(who) =>
      @clients[Int(who)].send(Server.albums.leave(@album_id))
    :leave_or_join(who) => _ = @clients[Int(who)].send(Server.albums.join(@code))
    :remove(who) => {
      organizer.send(Server.organizing.remove_collector(@album_id, @ids[Int(who)]))
      @code = organizer.send(Server.albums.summary(@album_id)).invite_code else never
    }
    :rename(who, name, is_shouted) => {
      was = @clients[Int(who)].send(Server.account.my_name())
      typed = if is_shouted { " {name.name.upper_ascii()} " } else { "{name.name}" }
      _ = @clients[Int(who)].send(renaming(was, typed))
    }
    :disable_or_enable(who) if model.disabled.has(who) => {
      enable(who.name)
      @clients[Int(who)] = signed_in(who.name)
    }
    :disable_or_enable(who) => disable(who.name)
    :restart => {
      kill()
      start([])
    }
    :wait_days(days) => {
      wait(days * 24h + 1m)

      // A session only lasts 30 days.
      for who in Who.all {
        if not model.disabled.has(who) { @clients[Int(who)] = signed_in(who.name) }
      }
    }
  }
}

fn Scene.allows(edit self, step: Step, model: Model) -> Bool {
  @take_step(step, model) catch refusal {
    if step.caller() is some(caller) and model.disabled.has(caller) {
      expect refusal.kind is :signed_out
    } else {
      expect refusal.kind is :invalid | :forbidden | :not_found
    }

    return false
  }

  true
}

fn numbers_in(sides: Sides) -> Terms {
  Terms {
    gives: sides.gives.map(it => it.number).sorted(),
    gets: sides.gets.map(it => it.number).sorted(),
  }
}

// No swap here is long enough to be cut short on its card.
fn expect_to_open(card: Partner, screen: Match) {
  working = if screen.open_offer?.works == true { screen.open_offer } else { none }
  sides = working?.sides else screen.sides
  expect card.preview == sides and card.size == sides.gets.size
  expect card.rare_count == sides.gets.count(it => it.group_spares == 1)
  expect (card.open_swap == :waiting_for_you) == (working?.is_incoming == true)
  expect (card.open_swap == :waiting_for_them) == (working?.is_incoming == false)
  expect (card.open_swap is none) == (screen.open_offer is none)
}

fn Scene.compare(self, who: Who, model: Model) {
  client = @clients[Int(who)]
  for slot in client.send(Server.collecting.slots(@album_id)) {
    expect slot.copies == model.counts[who][slot.sticker]
    expect slot.group_spares == model.spares(slot.sticker)
  }

  listed = client.send(Server.partners.list(@album_id))
  others = model.counts.keys().filter(other => other != who)
  expect Map.of(listed, partner => (copy partner.id, numbers_in(partner.preview)))
    == Map.of(others, other => (copy @ids[Int(other)], model.shown(who, other)))
  expect listed == listed.sorted_by(it => (-it.size, -it.rare_count))

  for other in others {
    shown = client.send(Server.partners.best_swap(@album_id, @ids[Int(other)]))
    expect shown.terms == model.best(who, other)
    expect_to_open(listed.first_where(it => it.id == @ids[Int(other)]) else never, shown)
    expect Set.of(shown.held.flat_map(it => it.sides.gives.map(sticker => sticker.number)))
      == model.held_back(who, other)
    expect Set.of(shown.held.flat_map(it => it.sides.gets.map(sticker => sticker.number)))
      == model.held_back(other, who)
  }

  var open = Map<Text, (Terms, Bool)>(), ended = Map<Text, Status>()
  for at, swap in model.swaps {
    if not swap.has(who) { continue }
    Terms { gives, gets } = swap.terms
    my_side = if who == swap.proposer { swap.terms } else { Terms { gives: gets, gets: gives } }
    if swap.status == :open {
      open[@swap_ids[at]] = (my_side, model.still_works(swap))
    } else {
      ended[@swap_ids[at]] = swap.status
    }
  }

  waiting = client.send(Server.offers.open(@album_id))
  expect Map.of(waiting, it => (copy it.id, (numbers_in(it.sides), it.works))) == open
  expect waiting.all(it => it.works == it.obstacles.is_empty())
  expect client.send(Server.offers.holds(@album_id)).map(it => it.terms)
    == waiting.map(it => numbers_in(it.sides))
  past = client.send(Server.history.page(@album_id, Query { page_size: 25 }))
  expect Map.of(past.rows, it => (copy it.id, it.outcome)) == ended
}

test "the server allows and shows just what a plain model does" (
  steps: Steps,
  is_ann_asked_twice: Bool,
) with scenarios {
  set_time_limit(5m)
  play(() => {
    Club { album, ann, bo, cy } = club()
    ids = [partner_id(bo, album, "ann"), partner_id(ann, album, "bo"), partner_id(ann, album, "cy")]
    var scene = Scene { album_id: album.id, code: album.code, clients: [ann, bo, cy], ids }
    var model = Model { counts: Map() }
    model.counts[:ann] = [0, 2, 3, 2, 0, 0, 0, 0, 0]
    model.counts[:bo] = [0, 0, 0, 0, 3, 2, 1, 0, 0]
    model.counts[:cy] = [0, 3, 0, 0, 0, 0, 2, 0, 0]

    // Each pair starts with an open swap, so that a few steps can reach a clash.
    first: Step = if is_ann_asked_twice { :propose(:bo, :ann) } else { :propose(:ann, :bo) }
    opening: List<Step> = [first, :propose(:bo, :cy), :propose(:cy, :ann)]
    for step in opening + steps {
      is_allowed = scene.allows(step, model)
      earlier = copy model.counts
      expect is_allowed == model.take_step(step)
      if is_allowed and step is :enter(who, _, _) | :tap(who, _, _, _) {
        expect Set.of(scene.warned_of.map(name => name.trim().lower_ascii()))
          == model.affected(who, earlier[who])
      }

      expect scene.told_of.map(it => (copy it.id, it.refusal is none))
        == model.went_through.map(((at, is_accepted)) => (copy scene.swap_ids[at], is_accepted))

      for who, _ in model.counts {
        if not model.disabled.has(who) { scene.compare(who, model) }
      }
    }
  })
}
