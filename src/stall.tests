import test_tabs { css }
import server/scenarios
import ./account { joined }
import ./board { fishmonger, list_fish }
import ./main { play }
import ./stall

test "customers see the stall's name and where to collect, and its days follow its zone"
    with scenarios, test_tabs {
  play(() => {
    flo = fishmonger()
    (_, tab) = (list_fish(flo, "Cod"), flo.open_tab("/"))
    tab.click("Set up your stall")
    tab.type("Name", "Flo’s Fish")
    tab.type("Where and when to collect", "Pier 4, noon to 6")
    tab.type("Time zone", "Pacific/Honolulu")
    tab.click("Save")
    expect tab.address() == "/" and not tab.is_visible("Set up your stall")

    home = joined("ann").open_tab("/")
    expect home.is_visible("Flo’s Fish") and home.is_visible("Pier 4, noon to 6")
    expect home.texts(css(".day-heading .badge")) == ["tomorrow"]  // It's still Sunday in Hawaii.
  })
}

test "a customer can't change the stall, and nobody can make up a zone" with scenarios {
  play(() => {
    flo = fishmonger()
    saved = flo.send(Server.stall.details())
    moving = Server.stall.update(Edit.of(saved, Details { ..saved, zone: "Atlantis" }))
    expect joined("ann").send(moving) fails e and e.kind is :forbidden
    expect flo.send(moving) fails e and e.message == "There’s no such time zone."
  })
}
