import test_tabs { css }
import server/scenarios
import ../share/stickers { holding }
import ./account { joined }
import ./albums { Details }
import ./main { play }
import ./roles { Role }
import ./rules { sample_state, verdict, verdict_from }
import ./scenes { Club, Four, club, four, joined_as, open_screen, race, renaming, set_up_album }

const new_namesake = "no two collectors in an album come to share a name"

test "capitals and extra spaces don't tell two names apart" {
  name = each("ZOË K", "  zoë   k ", "Zoë\tK\n", "Zoë\u{a0}K", "Zoe\u{308} K")
  expect key_of(name) == key_of("Zoë K")
}

test "a missing space, an accent or a letter that only looks alike does" {
  expect key_of(each("ZoëK", "Zoe K", "Z\u{43e}ë K", "Z0ë K", "Zo\u{200b}ë K")) != key_of("Zoë K")
}

test "every letter is the same in either case" {
  set_time_limit(120s)
  for code in 0..=0x1ffff {
    letter = Char.of(code) else continue
    if not unicode.is_letter(letter) { continue }
    for other in [unicode.upper_char(letter), unicode.lower_char(letter)] {
      if other != letter {
        expect (letter, key_of("{other}")) == (letter, key_of("{letter}"))
      }
    }
  }
}

table LetterI     | spelling: Str {
  small           | "i"
  capital         | "I"
  small_dotless   | "ı"
  capital_dotted  | "İ"
  dot_typed_apart | "I\u{307}"
}

table Follower | spelling: Str {
  nothing      | ""
  letter       | "z"
  dotted       | "ż"
  accent_above | "\u{301}"
  accent_below | "\u{328}"
}

test "one i is as good as another, and whatever else is in a name still counts" (
  parts: List<(LetterI, Follower, Follower)>,
) {
  name = parts.map(((i, after, _)) => "{i.spelling}{after.spelling}").join("")
  plain = parts.map(((_, after, _)) => "i{after.spelling}").join("")
  other = parts.map(((_, _, after)) => "i{after.spelling}").join("")
  expect key_of(name) == key_of(plain)
  expect (key_of(name) == key_of(other)) == (plain == other)
}

test "no change gives two collectors in an album one name, not even one by staff" {
  expect verdict("cy", db => db.names.put("cy", " BO")) == new_namesake
  expect verdict("clerk", Role.staff.rank(), db => db.names.put("cy", "bo")) == new_namesake
  expect verdict("di", db => db.names.put("di", "bo")) == "allowed"

  var before = sample_state()
  before.names.put("di", "bo")
  expect verdict_from(before, "di", db => db.put_collection("cup", "di", holding([])))
    == new_namesake
}

test "namesakes who are already saved may stay, but nobody else joins them" {
  var before = sample_state()
  before.names.put("cy", "bo")
  expect verdict_from(before, "cy", db => db.names.put("cy", each("BO", "Cy"))) == "allowed"
  expect verdict_from(before, "cy", db => db.put_collection("cup", "cy", holding([9]))) == "allowed"
  expect verdict_from(before, "cy", db => db.names.put("cy", "ann")) == new_namesake
  expect verdict_from(before, "ed", db => db.names.put("ed", "bo")) == new_namesake
}

test "someone who already has a namesake can still change their capitals" {
  var db = sample_state()
  db.names.put("cy", "bo")
  set(edit db, "cy", "BO")
  expect db.names.get("cy") == "BO"
}

// ## On the server

test "nobody joins an album in which their name is taken" with scenarios {
  play(() => {
    (ann, newcomer) = (joined("Ann"), joined_as("third", " BO "))
    album = set_up_album(ann, size: 30)
    joining = Server.albums.join(album.code)
    _ = joined("Bo").send(joining)
    expect newcomer.send(joining) fails e
      and e.message == "The name “BO” is taken in World Cup. Try adding an initial."
    expect ann.send(Server.albums.summary(album.id)).collector_count == 2

    _ = newcomer.send(renaming(" BO ", "Bo K"))
    expect newcomer.send(joining) == album.id
    expect joined_as("fourth", "bo  k").send(joining) fails e
      and e.message == "The name “bo k” is taken in World Cup. Try adding an initial."
  })
}

test "a newcomer whose name is taken changes it on the invitation, and joins"
    with scenarios, test_tabs {
  play(() => {
    album = set_up_album(joined("Ann"))
    _ = joined("Bo").send(Server.albums.join(album.code))
    tab = open_screen(joined_as("third", " BO "), album, :invitation)
    for (taken, next) in [("BO", "ann"), ("ann", "Bo K")] {
      tab.click("Join this album")
      expect tab.texts(css(".alert"))
        == ["The name “{taken}” is taken in World Cup. Try adding an initial."]
      tab.type("The name that other collectors see", next)
      tab.click("Change name")
      expect tab.count(css(".alert")) == 0
    }

    tab.click("Join this album")
    expect tab.is_visible("3 collectors · organized by Ann")
  })
}

test "nobody takes the name of someone in their album" with scenarios, test_tabs {
  play(() => {
    (album, bo, cy) = (set_up_album(joined("Ann"), size: 30), joined("Bo"), joined("Cy"))
    for client in [bo, cy] { _ = client.send(Server.albums.join(album.code)) }

    tab = cy.open_tab("/account")
    tab.type("The name that other collectors see", "ann")
    tab.click("Change name")
    expect cy.send(Server.account.my_name()) == "Cy"
    expect tab.is_visible("The name “ann” is taken in World Cup. Try adding an initial.")

    expect cy.send(renaming("Cy", "CY")) == "CY"
    expect joined("Di").send(renaming("Di", "Ann")) == "Ann"
    bo.send(Server.albums.leave(album.id))
    expect cy.send(renaming("CY", "Bo")) == "Bo"
    expect bo.send(Server.albums.join(album.code)) fails e
      and e.message == "The name “Bo” is taken in World Cup. Try adding an initial."
  })
}

test "a rename goes by every album that you're in, and says which is in the way" with scenarios {
  play(() => {
    Club { bo, .. } = club()
    id = bo.send(Server.albums.create(Details { title: "Euros", size: 9 }))
    code = bo.send(Server.albums.summary(id)).invite_code else never
    _ = (joined("di").send(Server.albums.join(code)), set_up_album(bo))
    for (name, title) in [("Cy", "World Cup"), ("Di", "Euros")] {
      expect bo.send(renaming("bo", name)) fails e
        and e.message == "The name “{name}” is taken in {title}. Try adding an initial."
    }
  })
}

test "of two who bring one name into an album at once, one gets it" with scenarios {
  play(() => {
    Club { album, bo, .. } = club()
    joining = Server.albums.join(album.code)
    both = [
      joined("di").new_call(joining),
      each(bo.new_call(renaming("bo", "Di")), joined_as("other", "DI").new_call(joining)),
    ]
    statuses = race(both).map(reply => reply.status())
    expect statuses.sorted() == [200, 400]
  })
}

test "a Turkish name is taken in capitals, and one without its accent isn't" with scenarios {
  play(() => {
    Four { album, ann, bo, cy, di } = four("", "")
    _ = ann.send(renaming("ann", "Yıldız"))
    _ = (cy.send(renaming("cy", "İpek")), di.send(renaming("di", "José")))
    _ = joined_as("ed", "Işık").send(Server.albums.join(album.code))
    name = each("YILDIZ", "Yildiz", "ipek", "IŞIK")
    refusal = "The name “{name}” is taken in World Cup. Try adding an initial."
    expect joined_as("flo", name).send(Server.albums.join(album.code)) fails e
      and e.message == refusal
    expect bo.send(renaming("bo", name)) fails e and e.message == refusal
    expect bo.send(renaming("bo", "Jose")) == "Jose"
  })
}
