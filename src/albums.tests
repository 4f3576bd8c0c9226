import test_tabs { css, open_tab }
import server/scenarios { anonymous }
import ./account { join_by_form, joined }
import ./main { play }
import ./scenes { open_screen, set_up_album }

test "anyone who is signed in can set up an album, of a size that exists"
    with scenarios, test_tabs {
  play(() => {
    tab = joined("ann").open_tab("/")
    expect tab.is_visible("You aren't collecting anything yet")
    tab.click("New album")
    tab.type("Title", "World Cup")
    tab.type("Number of stickers", each("0", "2001"))
    tab.click("Set up album")
    expect tab.is_visible("An album can have 1 to 2,000 stickers.")
    tab.type("Number of stickers", "20")
    tab.click("Set up album")
    expect tab.texts(css(".scoreboard dd")) == ["0", "20", "0"]
    tab.visit("/")
    expect tab.texts(css(".album-card p"))
      == ["1 collector · organized by ann", "0 of 20 · 0 spares"]
  })
}

test "a visitor can't set up an album" with scenarios {
  play(() => {
    creating = Server.albums.create(Details { title: "World Cup", size: 20 })
    expect anonymous().send(creating) fails e and e.kind is :signed_out
  })
}

test "a friend with no account joins by the organizer's link" with scenarios, test_tabs {
  play(() => {
    ann = joined("ann")
    album = set_up_album(ann)
    anns_tab = open_screen(ann, album, :my_stickers)
    anns_tab.click("Copy invitation link")
    expect anns_tab.copied() is some(link)
      and link.starts_with("http")
      and link.ends_with("/join/{album.code}")

    tab = open_tab("/join/{album.code}", browser: "phone")
    expect tab.has_text(css(".alert"), "You've been invited")
    join_by_form(tab, "bo")
    expect tab.is_visible("20 stickers · 1 collector")
    tab.click("Join this album")
    expect tab.is_visible("2 collectors · organized by ann")
    expect not tab.is_visible("Copy invitation link")
  })
}

test "an album's id lets nobody in, and only the organizer is sent its link" with scenarios {
  play(() => {
    (album, bo) = (set_up_album(joined("ann")), joined("bo"))
    expect bo.send(Server.albums.summary(album.id)) fails e and e.kind is :not_found
    expect bo.send(Server.albums.join(album.id)) fails e and e.kind is :not_found
    expect bo.send(Server.albums.mine()).is_empty()
    _ = bo.send(Server.albums.join(album.code))
    expect not bo.post_call(Server.albums.summary(album.id)).contains(album.code)
  })
}
