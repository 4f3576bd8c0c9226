import test_tabs { css }
import server/scenarios { wait }
import ./main { play }
import ./partners { Club, club }
import ./swaps { offer }

test "each collector sees their own side of their past swaps, the last to end first"
    with scenarios, test_tabs {
  play(() => {
    Club { album, ann, bo, cy } = club()
    (to_bo, to_cy) = (offer(ann, album, "bo", "Friday?"), offer(ann, album, "cy"))
    cy.send(Server.swaps.decline(album.id, to_cy))
    wait(1m)
    bo.send(Server.swaps.accept(album.id, to_bo))

    anns = ann.open_tab("/albums/{album.id}/swaps")
    expect anns.texts(css(".history b")) == ["bo", "cy"]
    expect anns.texts(css(".history .badge")) == ["accepted", "declined"]
    expect anns.texts(css(".history .numbers")) == ["2, 3", "4, 5", "3", "6"]
    expect anns.texts(css(".history .unmoved")) == ["3", "6"]

    bos = bo.open_tab("/albums/{album.id}/swaps")
    expect bos.texts(css(".history .numbers")) == ["4, 5", "2, 3"] and bos.is_visible("Friday?")
  })
}

test "a long history is in pages, and leaves out a swap that's open" with scenarios, test_tabs {
  play(() => {
    Club { album, ann, .. } = club()
    for _ in 0..12 {
      ann.send(Server.swaps.withdraw(album.id, offer(ann, album, "bo")))
    }

    _ = offer(ann, album, "bo")
    tab = ann.open_tab("/albums/{album.id}/swaps")
    expect tab.count(css(".history .badge")) == 10
    tab.click("Next page")
    expect tab.count(css(".history .badge")) == 2
  })
}
