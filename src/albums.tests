import test_tabs
import server/scenarios { anonymous, stored_rows }
import ./account { joined }
import ./main { play }

test "anyone who is signed in can set up an album, of a size that exists"
    with scenarios, test_tabs {
  play(() => {
    tab = joined("ann").open_tab("/")
    tab.type("Title", "World Cup")
    tab.type("Number of stickers", each("0", "2001"))
    tab.click("Set up album")
    expect tab.is_visible("An album can have 1 to 2,000 stickers.")
    tab.type("Number of stickers", "20")
    tab.click("Set up album")
    expect stored_rows("albums").size == 1
  })
}

test "a visitor can't set up an album" with scenarios {
  play(() => {
    creating = Server.albums.create(Details { title: "World Cup", size: 20 })
    expect anonymous().send(creating) fails e and e.kind is :signed_out
  })
}
