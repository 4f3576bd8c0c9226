// Follows "A first swap" in README.md, step by step. If this has to change, so does that.
import test_tabs { BrowserTab, css, open_tab }
import server/scenarios { wait }
import ./account { join_by_form, signed_in }
import ./main { play }
import ./scenes { TestAlbum, stickers_of }

fn add(tab: BrowserTab, list: Str, button: Str) {
  tab.type("Sticker numbers", list)
  tab.click(button)
}

test "Ann and Bo end up with the stickers that the README says" with scenarios, test_tabs {
  play(() => {
    anns = open_tab("/")
    join_by_form(anns, "Ann")
    anns.click("New album")
    anns.type("Title", "World Cup")
    anns.type("Number of stickers", "10")
    anns.click("Set up album")
    add(anns, "1x3, 2-3x2, 4", "Add 8 stickers")

    anns.click("Copy invitation link")
    code = anns.copied()?.cut_text("/join/").1 else panic("the link has a code")
    album = TestAlbum { id: anns.address().replace("/albums/", ""), code }
    bos = open_tab("/join/{code}", browser: "private")
    join_by_form(bos, "Bo")
    bos.click("Join this album")
    add(bos, "4-6x2", "Add 6 stickers")

    anns.click("Find a swap")
    anns.click("See swap with Bo")
    expect anns.texts(css(".gives b")) == ["2", "3"] and anns.texts(css(".gets b")) == ["5", "6"]
    expect anns.texts(css(".left-over :is(b, small)")) == ["1", "2 spares"]
    anns.click("Propose this swap")

    wait(2s)
    bos.click("My swaps 1")
    bos.click("Accept Ann's swap")
    bos.click("Swap")
    expect bos.texts(css(".history .numbers")) == ["5, 6", "2, 3"]
    expect stickers_of(signed_in("Ann"), album) == "1x3, 2-6"
    expect stickers_of(signed_in("Bo"), album) == "2, 3, 4x2, 5, 6"
  })
}
