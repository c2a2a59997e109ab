// Scenes run the real main on a simulated network, disk and clock. What they share is in helpers/,
// and orders.tests has examples.
import test_tabs { css, open_tab }
import server/scenarios { checkpoint, wait }
import ./helpers/accounts { joined, sign_in_by_form }  // `joined` is so that stet eval has it
import ./helpers/emails { mailed_code }

// Starts the server and runs a scene.
pub fn play(scene: fn()) { scenarios.run(main, settings: settings(), scene) }

// Put any settings that the server needs here, as in "LIMIT=5".
pub fn settings() -> List<Text> {
  [
    "ADMIN_EMAIL=admin@example.com",
    "ADMIN_PASSWORD=a-password",
    "SMTP={scenarios.mail_relay_address("smtp")}",
    "MAIL_FROM=app@example.com",
    "SITE_URL=https://app.example",
  ]
}

test "README.md's example runs as it's shown" with scenarios, test_tabs {
  set_time_limit(2m)
  play(() => {
    owner = open_tab("/")
    sign_in_by_form(owner, "admin", "a-password")
    owner.click("List a fish")
    owner.type("Fish and cut", "Cod")
    owner.type("Market day", "2027-03-01")
    owner.click("Add to the board")

    (ann, since) = (open_tab("/", browser: "private"), checkpoint())
    ann.click("Create an account")
    ann.type("Email", "ann@example.com")
    ann.type("Name", "Ann")
    ann.type("Password", "a-password")
    ann.click("Join")
    ann.type("Code", mailed_code("ann", since))
    ann.click("Join")

    ann.click("Order Cod")
    ann.type("Pounds", "2")
    ann.type("The most you’d pay", "20")
    ann.click("Shrink it to the same spend")
    ann.click("Place order")

    owner.click("Post the price of Cod")
    owner.type("Today’s price", "25")
    owner.type("Pounds", "3")
    owner.click("Post at $25.00/lb")

    owner.click(css("nav a", text: "Cutting list"))
    expect owner.texts(css(".fish-total, .catch, .customer b, .weight, .cost")) == [
      "1 lb 9 oz in 1 piece, at $25.00/lb",
      "1 lb 7 oz is left of the 3 lb catch. No order is short.",
      "Ann",
      "1 lb 9 oz",
      "$39.06",
    ]

    wait(3s)
    expect ann.texts(css(".own-order > :is(b, .badge)")) == ["1 lb 9 oz for $39.06", "Shrunk"]
  })
}
