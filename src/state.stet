// What the server saves, and the rules that it follows. Rows are held in memory, and each change is
// synced to a log on disk before the reply is sent.
import server/members
import server/private_rows { Private }
import server/saved_state
import server/store
import ../share/stickers { Collection, Sticker, max_sticker }
import ./acceptance_rules
import ./disabled
import ./invariants
import ./names { adds_no_namesake }
import ./proposal_rules
import ./quotas
import ./roles { Role }
import ./rules
import ./swap_rules
import ./trade { Trade }
import ./valid_state { is_valid }

// A form shows the message that follows each `where`.
pub type UserName = Text
  where not it.is_blank() and it.char_count() <= 100, "Enter a name of up to 100 characters."

pub type Title = Text
  where not it.is_blank() and it.char_count() <= 60, "Enter a title of up to 60 characters."

pub type Note = Text where it.char_count() <= 300, "Keep it to 300 characters."
pub type AlbumSize = Int where 1 <= it <= max_sticker, "An album can have 1 to 2,000 stickers."

pub data NameIndexes { key: store.Index<Text> }

pub NameIndexes is store.Indexes<Text, UserName> {
  fn add_keys(edit self, _id: Text, name: UserName) { @key.add(names.key_of(name)) }
}

// `note` is the organizer's word to the group, such as where they meet.
pub data Album { title: Title, size: AlbumSize, note: Note, organizer_id: Text, invite_code: Text }

pub data AlbumIndexes { invite_code: store.Index<Text> }

pub AlbumIndexes is store.Indexes<Text, Album> {
  fn add_keys(edit self, _id: Text, album: Album) { @invite_code.add_unique(album.invite_code) }
}

// An album's id, and then the id of a collector or a swap in it.
pub type AlbumKey = (Text, Text)

pub type Collections = store.Table<AlbumKey, Private<Collection>, store.InMemory, CollectionIndexes>

pub data CollectionIndexes { collector: store.Index<Text> }

pub CollectionIndexes is store.Indexes<AlbumKey, Private<Collection>> {
  fn add_keys(edit self, key: AlbumKey, _stored: Private<Collection>) { @collector.add(key.1) }
}

// A swap lapses if it has become impossible, and then a new one replaces it or one of the two
// leaves. It expires if it's still open after a week.
pub type Status = open | accepted | declined | withdrawn | lapsed | expired

pub data Swap {
  proposer_id: Text,
  partner_id: Text,
  trade: Trade,  // as the proposer sees it
  message: Note,
  status: Status,
  changed_at: Moment,  // when it was proposed, or once it has ended, when that was
} where proposer_id != partner_id and trade.gives.size > 0

pub fn Swap.involves(self, collector_id: Str) -> Bool {
  // The rules and the code both call this, so only this claim would notice a mistake in it.
  claim result == (@proposer_id == collector_id or @partner_id == collector_id)

  collector_id == @proposer_id or collector_id == @partner_id
}

pub fn Swap.other_than(self, collector_id: Str) -> Text {
  if collector_id == @proposer_id { @partner_id } else { @proposer_id }
}

pub fn Swap.trade_for(self, collector_id: Str) -> Trade {
  if collector_id == @proposer_id { @trade } else { @trade.reversed() }
}

// This only means anything while the swap is open.
pub fn Swap.expires_at(self) -> Moment { @changed_at + 168h }

pub data SwapIndexes {
  // These list a swap under its album and each of its two collectors.
  open: store.Index<AlbumKey>,
  ended: store.Index<(Text, Text, Moment)>,

  // This adds up the room that each account's proposals take.
  proposer: store.Index<Text>,
  expires: store.Due,
}

pub SwapIndexes is store.Indexes<AlbumKey, Private<Swap>> {
  fn add_keys(edit self, key: AlbumKey, stored: Private<Swap>) {
    swap = stored.read_for_index(@open)
    @proposer.add_amount(swap.proposer_id, quotas.room_taken_by(swap))
    if swap.status == :open {
      @open.add((key.0, swap.proposer_id))
      @open.add((key.0, swap.partner_id))
      @expires.add(swap.expires_at())
    } else {
      @ended.add((key.0, swap.proposer_id, swap.changed_at))
      @ended.add((key.0, swap.partner_id, swap.changed_at))
    }
  }
}

pub type State {
  // By user id. Show these to others, and not email addresses.
  pub names: store.Table<Text, UserName, store.InMemory, NameIndexes> = store.Table(),
  pub albums: store.Table<Text, Album, store.InMemory, AlbumIndexes> = store.Table(),  // by id

  // By album and collector. Someone is in an album for as long as they have a row here.
  pub collections: Collections = store.Table(),

  // By album and id.
  pub swaps: store.Table<AlbumKey, Private<Swap>, store.InMemory, SwapIndexes> = store.Table(),
}

pub State is store.Tables

// A private row is owned by its album, so only that album's collectors can read it.
fn owned_by<T: Copy>(album_id: Str, row: T) -> Private<T> {
  claim result.owner == album_id and identical(rules.inside(result), row)

  Private(album_id, row)
}

pub fn State.put_collection(edit self, album_id: Str, collector_id: Str, collection: Collection) {
  @collections.put((album_id, collector_id), owned_by(album_id, collection))
}

pub fn State.add_swap(edit self, album_id: Str, id: Str, swap: Swap) {
  @swaps.insert((album_id, id), owned_by(album_id, swap))
}

pub fn State.put_swap(edit self, album_id: Str, id: Str, swap: Swap) {
  @swaps.put((album_id, id), owned_by(album_id, swap))
}

// These are in the order of `group_in`, so that a sum over one is a sum over the other.
pub fn State.collection_keys(self, album_id: Str) -> List<AlbumKey> {
  spec expected =
    @collections.entries().filter(entry => entry.0.0 == album_id).map(entry => entry.0)
  claim every key: AlbumKey {
    result.has(key) == (key.0 == album_id and @collections.row(key) is not none)
  }

  claim result.all_distinct(key => key)
  claim identical(result, expected)

  keys = @collections.keys_in(:under(album_id))
  prove keys.strictly_sorted((a, b) => a < b)
  prove @collections.entries().strictly_sorted((a, b) => a.0 < b.0)
  prove every key in keys { key.0 == album_id }
  prove every key in keys {
    any entry in @collections.entries() { entry.0 == key }
  }

  prove every key in expected { keys.has(key) }
  proof same_members_sorted(keys, expected, (a, b) => a < b)
  keys
}

// The oldest comes first.
pub fn State.open_swap_keys(self, album_id: Str, collector_id: Str) -> List<AlbumKey> {
  // The index has all of this collector's open swaps, and nothing else.
  claim every key: AlbumKey {
    result.has(key)
      == (key.0 == album_id and @open_swap_at(key) is some(swap) and swap.involves(collector_id))
  }

  claim identical(result, @open_keys_of(album_id, collector_id))

  keys = @swaps.all_with_key(it => it.open, (album_id, collector_id)).keys()
  prove every key: AlbumKey {
    keys.has(key)
      == (key.0 == album_id and @open_swap_at(key) is some(swap) and swap.involves(collector_id))
  }

  prove every key in keys { @open_keys_of(album_id, collector_id).has(key) }
  prove every key in @open_keys_of(album_id, collector_id) { keys.has(key) }
  proof same_members_sorted(keys, @open_keys_of(album_id, collector_id), (a, b) => a < b)
  keys
}

// Claims read the rows through this and the next four, which no running code can call.
pub spec fn State.collection_at(self, key: AlbumKey) -> Collection? {
  rules.inside(try @collections.row(key))
}

// The collections of everyone in the album.
pub spec fn State.group_in(self, album_id: Str) -> [Collection] {
  @collections.entries().filter(entry => entry.0.0 == album_id).map(entry => rules.inside(entry.1))
}

pub spec fn State.copies_at(self, key: AlbumKey, sticker: Sticker) -> Int {
  @collection_at(key)?.count(sticker) else 0
}

pub spec fn State.open_swap_at(self, key: AlbumKey) -> Swap? {
  row = try @swaps.row(key)
  if rules.inside(row).status == :open { some(rules.inside(row)) } else { none }
}

pub spec fn State.open_keys_of(self, album_id: Str, collector_id: Str) -> [AlbumKey] {
  claim every key: AlbumKey {
    result.has(key)
      == (key.0 == album_id and @open_swap_at(key) is some(swap) and swap.involves(collector_id))
  }

  claim result.strictly_sorted((a, b) => a < b)

  @swaps.entries()
    .map(entry => entry.0)
    .filter(
      key => key.0 == album_id and @open_swap_at(key) is some(swap) and swap.involves(collector_id)
    )
}

// Whether one collection has been removed since `before`, and every other is as it was.
pub spec fn State.has_lost_only(self, before: State, key: AlbumKey) -> Bool {
  @collections.row(key) is none and @collections.differs_only_at(before.collections, key)
}

pub const database = saved_state.Database<State>.new()

// Users sign in with an email address that they've shown is theirs. Their session is in a cookie.
pub const store_options: saved_state.Options = saved_state.Options {
  members: members.Options {
    token_transport: :cookie,
    names: :confirmed_emails,
    // So that an admin who leaves can be removed by another.
    top_role: Role.admin.rank(),
  },
}

pub State is saved_state.Stored {
  keeps_members = true
  keeps_jobs = true
  staff_role = Role.staff.rank()  // The lowest rank for an export that takes `Staff`.

  // This runs after every change, whichever mutation, job or sign-up made it. If a rule is broken,
  // nothing is saved. The tests beside the functions below break each one on purpose.
  fn rules(before: State, after: State, edit tx: saved_state.Tx) {
    // A new table won't compile until it's listed here. The functions below read the others.
    State { names, albums: _, collections: _, swaps: _ } = after

    only_own_name = names.all_changes(before.names, (member_id, _, _) => member_id == tx.user_id)
    tx.guard_rule(
      "only staff can set someone else's name",
      only_own_name or tx.role >= Role.staff.rank(),
    )

    kept_albums = tx.keeps_rule(
      "only its organizer changes an album",
      rules.only_organizers_change_albums(before, after, tx.user_id),
    )
    proved require kept_albums

    kept_steps = tx.keeps_rule(
      "a swap is proposed and ended by the right people, and never altered",
      swap_rules.steps_are_allowed(before, after, tx.user_id),
    )
    proved require kept_steps

    kept_weeks = tx.keeps_rule(
      "a swap can be accepted for a week, and expires no sooner",
      swap_rules.weeks_are_kept(before, after, tx.now),
    )
    proved require kept_weeks

    kept_proposals = tx.keeps_rule(
      "a new swap only lists spares that the other collector needs",
      proposal_rules.proposals_are_possible(before, after),
    )
    proved require kept_proposals

    kept_holds = tx.keeps_rule(
      "a new swap takes no spare or gap that another holds",
      proposal_rules.proposals_respect_holds(before, after),
    )
    proved require kept_holds

    kept_moves = tx.keeps_rule(
      "accepting a swap fills both collectors' gaps from their spares",
      acceptance_rules.acceptance_updates_both(before, after),
    )
    proved require kept_moves

    kept_sums = tx.keeps_rule(
      "accepting moves just what's listed, with no last copy and nothing twice",
      acceptance_rules.acceptances_add_up(before, after),
    )
    proved require kept_sums

    kept_collections = tx.keeps_rule(
      "a collection only changes with its owner's consent",
      rules.only_owners_change_collections(before, after, tx.user_id),
    )
    proved require kept_collections

    kept_quotas =
      tx.keeps_rule("nobody stores more than their quota", quotas.new_rows_fit(before, after))
    proved require kept_quotas

    kept_names = tx.keeps_rule(
      "no two collectors in an album come to share a name",
      adds_no_namesake(before, after),
    )
    proved require kept_names

    kept_partners = tx.keeps_rule(
      "no swap is proposed or accepted while a collector is disabled",
      disabled.swaps_with_nobody(before, after, tx.members),
    )
    proved require kept_partners

    kept_links = tx.keeps_rule(
      "nobody joins an album while its organizer is disabled",
      disabled.lets_nobody_in(before, after, tx.members),
    )
    proved require kept_links

    // These are only proved, since checking them would read far more than the changed rows.
    if not tx.skips_proof {
      proved require proposal_rules.proposals_are_best(before, after)
      proved require acceptance_rules.acceptance_keeps_totals(before, after)
      proved require if is_valid(before) { is_valid(after) }
    }
  }

  // These are tested after every change too, and on all the rows when a new release starts.
  fn invariants(before: State, after: State, edit checks: saved_state.Checks) {
    checks.guard_rule(
      "every sticker is in its album",
      invariants.stickers_are_in_albums(before, after),
    )
    checks.guard_rule(
      "a collection is in an album",
      invariants.collections_have_albums(before, after),
    )
    checks.guard_rule(
      "an organizer is one of the album's collectors",
      invariants.organizers_are_collectors(before, after),
    )
    checks.guard_rule("a swap is in an album", invariants.swaps_have_albums(before, after))
    checks.guard_rule(
      "both collectors of an open swap are in its album",
      invariants.open_swaps_have_collectors(before, after),
    )
    checks.guard_rule(
      "two collectors have at most one open swap",
      invariants.open_swaps_have_no_twins(before, after),
    )

    // At a start the guards above have seen every row, but a proof only knows that of a plain walk.
    is_start = before.albums.size() == 0
    checks.guard_rule("a store starts out valid", not is_start or invariants.all_rows_pass(after))
    proved require if is_valid(before) and checks.have_passed() { is_valid(after) }
  }
}
