import test_tabs { css }
import server/scenarios
import ./main { play }
import ./scenes { Club, club, collector, open_screen, type_in }

test "the board ranks the collectors, and the stickers that someone needs"
    with scenarios, test_tabs {
  play(() => {
    Club { album, ann, bo, cy } = club()
    type_in(bo, album, :add, "1, 3")
    tab = open_screen(cy, album, :group)
    expect tab.texts(css(".standings b, .standings .badge"))
      == ["bo", "ann", "Organizer", "cy", "You"]
    expect tab.texts(css(".standings .figure")).join(" ") == "5 3 3 3 5 4 2 6 3"

    expect tab.texts(css(".unobtainable")) == ["Nobody has a spare of these: 7, 8"]
    expect tab.texts(css(".wanted td b")).join(" ") == "5 3 6 2 4"
    expect tab.texts(css(".wanted .holders")).join(" ") == "bo ann cy ann bo"
    expect tab.texts(css(".wanted .figure")).join(" ") == "1 2 1 1 1 1 2 2 2 2"
    expect tab.texts(css(".wanted td .badge"))[1..3] == ["Need it", "Got spares"]
  })
}

test "only the first three who have a spare are named" with scenarios {
  play(() => {
    Club { album, bo, .. } = club()
    _ = (collector("di", album, "1x2"), collector("ed", album, "1x2"))
    first = bo.send(Server.board.wanted(album.id)).first_where(row => row.sticker == 1)
    expect first?.holders == "ann, cy, di and 1 more"
  })
}

test "a keyboard reaches the stickers that nobody has a spare of" with scenarios, test_tabs {
  play(() => {
    Club { album, ann, .. } = club()
    (tab, box) = (open_screen(ann, album, :group), css(".unobtainable"))
    tab.press_in(css(".wanted input"), "shift+tab")
    expect tab.is_focused(box) and tab.name_of(box) == "Nobody has a spare"
  })
}
