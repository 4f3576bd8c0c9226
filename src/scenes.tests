// What the scenes share. A helper goes here once two files need it. Only the starter's stay where
// Stet's guide says that they are: `play` in main.tests, and signing up in account.tests and
// people.tests.
import calls { Edit, ExportCall, Seen }
import tasks
import test_tabs { BrowserTab, css }
import extra/data_table { Query }
import server/scenarios { Reply, TestClient }
import ../share/sticker_list { Entry }
import ../share/stickers { holding }
import ./account { joined, signed_in }
import ./albums { Details }
import ./collecting
import ./history
import ./partners
import ./people { id_of }
import ./state { AlbumSize, Note, Status, UserName }
import ./swaps

// ## Setting up a group

// An album in a scene.
pub data TestAlbum { id: Text, code: Text }

pub fn set_up_album(organizer: TestClient, size: AlbumSize = 20) -> TestAlbum {
  id = organizer.send(Server.albums.create(Details { title: "World Cup", size }))
  code = organizer.send(Server.albums.summary(id)).invite_code else panic("organizers get the code")
  TestAlbum { id, code }
}

// Has someone join the album, with these stickers.
pub fn collector(name: Str, album: TestAlbum, list: Str) -> TestClient {
  client = joined(name)
  _ = client.send(Server.albums.join(album.code))
  type_in(client, album, :add, list)
  client
}

pub data Four { album: TestAlbum, ann: TestClient, bo: TestClient, cy: TestClient, di: TestClient }

// Ann organizes an album of 30 stickers, and each has just those that are listed.
pub fn four(anns: Str, bos: Str, cys: Str = "", dis: Str = "") -> Four {
  ann = joined("ann")
  album = set_up_album(ann, size: 30)
  (bo, cy, di) = (joined("bo"), joined("cy"), joined("di"))
  for (client, list) in [(ann, anns), (bo, bos), (cy, cys), (di, dis)] {
    _ = client.send(Server.albums.join(album.code))
    if not list.is_empty() { type_in(client, album, :add, list) }
  }

  Four { album, ann, bo, cy, di }
}

pub data Club { album: TestAlbum, ann: TestClient, bo: TestClient, cy: TestClient }

// Ann is the organizer. The group's spares, and the swaps that follow from them, are:
//
//   sticker  1  2  3  4  5  6      Ann gives Bo 3 and 2, for 5 and 4.
//   spares   3  2  1  2  1  1      Ann gives Cy 3, for 6.
pub fn club() -> Club {
  ann = joined("ann")
  album = set_up_album(ann, size: 8)
  type_in(ann, album, :add, "1x2, 2x3, 3x2")
  (bo, cy) = (collector("bo", album, "4x3, 5x2, 6"), collector("cy", album, "1x3, 6x2"))
  Club { album, ann, bo, cy }
}

// In `club()`, has Ann offer her one spare of 3 to both Bo and Cy, and returns those swaps' ids.
pub fn clashing_offers(ann: TestClient, album: TestAlbum) -> (Text, Text) {
  to_cy = offer(ann, album, "cy")
  type_in(ann, album, :add, "3")
  to_bo = offer(ann, album, "bo")
  type_in(ann, album, :remove, "3")
  (to_bo, to_cy)
}

// Ann has three spares to give, and each of the others has one.
pub fn three_for_ann() -> Four { four("1-3x2", "10x2", "11x2", "12x2") }

// In `three_for_ann()`, has Bo offer her 10 for 1, Cy 11 for 2 and Di 12 for 3, and returns the
// ids.
pub fn all_three_propose(group: Four) -> List<Text> {
  [group.bo, group.cy, group.di].map(client => offer(client, group.album, "ann"))
}

// What `everyones_stickers` gives in that group, before and after she accepts.
pub const before_any: List<Text> = ["1x2, 2x2, 3x2", "10x2", "11x2", "12x2"]
pub const after_all_three: List<Text> = ["1-3, 10-12", "1, 10", "2, 11", "3, 12"]

// ## Taking a step

pub fn type_in(client: TestClient, album: TestAlbum, entry: Entry, list: Str) {
  _ = client.send(Server.collecting.enter(album.id, entry, list))
}

// Proposes the best swap to the collector called `name`, and returns its id.
pub fn offer(client: TestClient, album: TestAlbum, name: Str, message: Note = "") -> Text {
  client.send(proposal(client, album, name, message))
}

// The call that `offer` sends, with the stickers as they are now.
pub fn proposal(
  client: TestClient,
  album: TestAlbum,
  name: Str,
  message: Note = "",
) -> ExportCall<Text> {
  partner = partner_id(client, album, name)
  best = client.send(Server.partners.best_swap(album.id, partner))
  Server.swaps.propose(album.id, partner, Seen.of(best.terms), message)
}

// For a name that's taken, or that can't be part of an email address.
pub fn joined_as(mailbox: Str, name: UserName) -> TestClient {
  client = joined(mailbox)
  _ = client.send(renaming(mailbox, name))
  client
}

pub fn renaming(was: UserName, name: UserName) -> ExportCall<UserName> {
  Server.account.rename(Edit.of(was, name))
}

pub fn disable(name: Str) { switch_account(name, true) }
pub fn enable(name: Str) { switch_account(name, false) }

fn switch_account(name: Str, is_disabled: Bool) {
  admin = signed_in("admin")
  admin.send(Server.people.set_disabled(id_of(admin, name), is_disabled))
}

// Sends the calls at the same moment. The test is run again for each order in which the server
// might take them.
pub fn race(racers: [scenarios.Call]) -> List<Reply> {
  simulate(only: [], () => tasks.map_index(racers.size, i => racers[i].send()))
}

// Races the calls, and returns whether each one went through.
pub fn winners(racers: [scenarios.Call]) -> List<Bool> {
  race(racers).map(reply => reply.status() == 200)
}

// ## The page

// An album's screens, by what the page calls them.
pub type Screen =
  | invitation
  | my_stickers
  | find_a_swap
  | swap_with(name: Text)
  | my_swaps
  | group
  | settings

pub fn open_screen(client: TestClient, album: TestAlbum, screen: Screen) -> BrowserTab {
  client.open_tab(match screen {
    :invitation => "/join/{album.code}"
    :my_stickers => "/albums/{album.id}"
    :find_a_swap => "/albums/{album.id}/partners"
    :swap_with(name) => "/albums/{album.id}/partners/{partner_id(client, album, name)}"
    :my_swaps => "/albums/{album.id}/swaps"
    :group => "/albums/{album.id}/group"
    :settings => "/albums/{album.id}/settings"
  })
}

pub fn is_above_the_navigation(tab: BrowserTab, button: Str) -> Bool {
  box = tab.bounding_box(button)
  0.0 < box.y and box.y + box.height < tab.bounding_box(css("nav")).y
}

// Each partner in the confirmation of "Accept all", followed by the size of their offer.
pub fn confirmation(tab: BrowserTab) -> List<Text> { tab.texts(css(".accept-all li > *")) }

// Each line of the reports of "Accept all".
pub fn reports(tab: BrowserTab) -> List<Text> {
  tab.texts(css(".report :is(h2, h3, b, strong, p)"))
}

pub const not_accepted = "Not accepted this time"

// What `reports` gives if these partners' offers were accepted, and each was 1 for 1.
pub fn swapped_with(partners: [Text], refused: (Text, Text)? = none) -> List<Text> {
  gained = if partners.size == 1 { "1 new sticker" } else { "{partners.size} new stickers" }
  var lines: List<Text> = ["Swapped! You have {gained}."]
  if refused is some((partner, reason)) { lines += [not_accepted, partner, reason] }
  lines.push("Accepted")
  lines + partners.flat_map(partner => [partner, "1 for 1"])
}

// ## Asking the server

pub fn partner_id(client: TestClient, album: TestAlbum, name: Str) -> Text {
  others = client.send(Server.partners.list(album.id))
  others.first_where(partner => partner.name == name)?.id else panic("not in the album")
}

pub fn stickers_of(client: TestClient, album: TestAlbum) -> Text {
  slots = client.send(Server.collecting.slots(album.id))
  sticker_list.write(holding(slots.map(slot => slot.copies)))
}

pub fn everyones_stickers(group: Four) -> List<Text> {
  [group.ann, group.bo, group.cy, group.di].map(client => stickers_of(client, group.album))
}

// How each of the client's past swaps ended, starting with the last.
pub fn outcomes(client: TestClient, album: TestAlbum) -> List<Status> {
  client.send(Server.history.page(album.id, Query { page_size: 25 })).rows.map(row => row.outcome)
}
