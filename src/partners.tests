import test_tabs { css }
import server/scenarios { TestClient, becomes_true }
import ./account { joined }
import ./albums { TestAlbum, set_up_album }
import ./collecting { collector, type_in }
import ./main { play }

pub data Club { album: TestAlbum, ann: TestClient, bo: TestClient, cy: TestClient }

// Ann is the organizer. The group's spares, and the swaps that follow from them, are:
//
//   sticker  1  2  3  4  5  6      Ann gives Bo 3 and 2, for 5 and 4.
//   spares   3  2  1  2  1  1      Ann gives Cy 3, for 6.
pub fn club() -> Club {
  ann = joined("ann")
  album = set_up_album(ann, size: 8)
  type_in(ann, album, :add, "1x2, 2x3, 3x2")
  (bo, cy) = (collector("bo", album, "4x3, 5x2, 6"), collector("cy", album, "1x3, 6x2"))
  Club { album, ann, bo, cy }
}

pub data Four { album: TestAlbum, ann: TestClient, bo: TestClient, cy: TestClient, di: TestClient }

// Ann organizes an album of 30 stickers, and each has just those that are listed.
pub fn four(anns: Str, bos: Str, cys: Str = "", dis: Str = "") -> Four {
  ann = joined("ann")
  album = set_up_album(ann, size: 30)
  (bo, cy, di) = (joined("bo"), joined("cy"), joined("di"))
  for (client, list) in [(ann, anns), (bo, bos), (cy, cys), (di, dis)] {
    _ = client.send(Server.albums.join(album.code))
    if not list.is_empty() { type_in(client, album, :add, list) }
  }

  Four { album, ann, bo, cy, di }
}

pub fn partner_id(client: TestClient, album: TestAlbum, name: Str) -> Text {
  others = client.send(Server.partners.list(album.id))
  others.first_where(partner => partner.name == name)?.id else panic("not in the album")
}

test "partners are listed by the size of their swap, and the rest with a reason"
    with scenarios, test_tabs {
  play(() => {
    Club { album, ann, .. } = club()
    for (name, held) in [("al", "1, 8"), ("di", "1-3, 7x2"), ("ed", "1-3")] {
      _ = collector(name, album, held)
    }

    tab = ann.open_tab("/albums/{album.id}/partners")
    expect tab.texts(css(".partner h2")) == ["bo", "cy"]
    expect tab.texts(css(".swap-size")) == ["2 for 2", "1 for 1"]
    expect tab.texts(css(".partner .badge")) == ["1 rare for you", "1 rare for you"]
    expect tab.texts(css(".gives b")) == ["3", "2", "3"]
    expect tab.texts(css(".gets b")) == ["5", "4", "6"]
    expect tab.texts(css(".unmatched small")) == [
      "They need 2 of your spares, but have none that you need.",
      "You need 1 of their spares, but have none that they need.",
      "Neither of you has a spare that the other needs.",
    ]
  })
}

test "a swap follows the spares of a collector who isn't in it" with scenarios, test_tabs {
  play(() => {
    Club { album, ann, cy, .. } = club()
    tab = ann.open_tab("/albums/{album.id}/partners")
    tab.click("See swap with bo")
    expect tab.texts(css(".gives b")) == ["3", "2"] and tab.texts(css(".left-out b")) == ["1"]
    expect tab.texts(css(".gives small")) == ["1 spare", "2 spares"]
    expect tab.texts(css(".rare b")) == ["3", "5"]

    type_in(cy, album, :add, "3x9")
    expect becomes_true(2s, () => tab.texts(css(".gives b")) == ["2", "1"])
    expect tab.texts(css(".left-out small")) == ["9 spares"]
  })
}

test "spares in another album don't count" with scenarios {
  play(() => {
    Club { album, ann, cy, .. } = club()
    type_in(cy, set_up_album(cy), :add, "3x9")
    best = ann.send(Server.partners.best_swap(album.id, partner_id(ann, album, "bo")))
    expect best.sides.gives.map(sticker => Int(sticker.number)) == [3, 2]
  })
}

test "a long swap is cut short in the list, and whole on its own screen" with scenarios, test_tabs {
  play(() => {
    album = set_up_album(joined("ann"))
    _ = collector("cy", album, "11-19x2")
    tab = collector("bo", album, "1-7x3").open_tab("/albums/{album.id}/partners")
    expect tab.texts(css(".more")) == ["+2", "+2"] and tab.is_visible("7 rare for you")
    tab.click("See swap with cy")
    expect tab.is_visible("7 for 7") and tab.count(css(".gets b")) == 7
    expect tab.texts(css(".left-out b")) == ["18", "19"]
    expect tab.has_text(css(".left-out"), "You need these too")
  })
}

test "a larger swap comes before a rarer one, and that before a name" with scenarios {
  play(() => {
    album = set_up_album(joined("ann"))
    for (name, held) in [("al", "11x3"), ("bo", "12x2"), ("cy", "13-14x3")] {
      _ = collector(name, album, held)
    }

    listed = collector("di", album, "1-3x2").send(Server.partners.list(album.id))
    expect listed.map(partner => partner.name) == ["cy", "bo", "al", "ann"]
  })
}
