// A name or an address may be in a script that's written from right to left.
import test_tabs { BrowserTab, css }
import server/scenarios { TestClient }
import ./main { play }
import ./requests { Details }
import ./helpers/accounts { joined }
import ./helpers/households { change_request, details_for, withdraw_request }
import ./helpers/operating {
  board_page, confirm_first, confirm_quote, finish_review, operator_with_truck, put_household_back,
  set_household_aside,
}
import ./helpers/screens { shown }

fn living_at(name: Str, address: Str, phone: Str) -> TestClient {
  household = joined(name)
  household.send(Server.requests.add(:yoff, Details { ..details_for(name, 4_000), address, phone }))
  household
}

// A page's text is in the right order even when it's drawn backwards, so this goes by the layout.
// A twin has the same address and number, and then an invisible mark that ends the Arabic. If the
// number were drawn backwards, it would be further left than the twin's.
fn expect_twins_match(tab: BrowserTab, phone: Str) {
  expect shown(tab, ".phone") == [Text(phone), Text(phone)]
  starts = tab.bounding_boxes(css(".household small")).map(box => box.x)
  numbers = tab.bounding_boxes(css(".phone")).map(box => box.x)
  expect (numbers[0] - starts[0]).round() == (numbers[1] - starts[1]).round()
}

test "a phone number comes after the whole of an address that has Arabic in it"
    with scenarios, test_tabs {
  set_time_limit(2m)
  (address, phone) =
    each(("Villa 12, مسجد النور", "77 123 45 67"), ("مسجد النور 12", "+221 78 555 12 34"))
  play(() => {
    (operator, awa) = (operator_with_truck(), living_at("Awa", address, phone))
    _ = living_at("Twin", "{address}\u{200e}", phone)
    tab = operator.open_tab("/loads/yoff")
    if each(false, true) { tab.click("Français") }
    expect_twins_match(tab, phone)

    set_household_aside(operator, awa, :unreachable)
    tab.reload()
    expect tab.count(css(".set-aside .phone")) == 1
    expect_twins_match(tab, phone)

    put_household_back(operator, awa)
    tab.visit("/trips/{confirm_first(operator)}")
    expect_twins_match(tab, phone)
  })
}

// ## Every screen, with any script

table Piece           | text: Str {
  latin               | "Z"
  number              | " 9 "
  bracket             | "("
  arabic              | "مسجد"
  arabic_digit        | "\u{663}"
  hebrew              | "\u{5d0}"
  nko                 | "\u{7d2}"
  adlam               | "\u{1e900}"
  mark                | "\u{200f}"
  embedding           | "\u{202b}"
  forced_direction    | "\u{202e}"
  end_of_embedding    | "\u{202c}"
  left_isolate        | "\u{2066}"
  right_isolate       | "\u{2067}"
  automatic_isolate   | "\u{2068}"
  end_of_isolate      | "\u{2069}"
  next_line           | "\u{85}"
  paragraph_separator | "\u{2029}"
}

test "on every screen, a name or an address leaves what's around it in its order" (
  pieces: List<Piece>,
) with scenarios, test_tabs {
  set_time_limit(3m)
  play(() => visit_screens(pieces[..min(pieces.size, 12)]))
}

test "no character between two Arabic words lets a name or an address reorder what's around it"
    with scenarios, test_tabs {
  set_time_limit(3m)
  piece = each(Piece.all)
  play(() => visit_screens([:arabic, piece, :arabic]))
}

fn visit_screens(pieces: [Piece]) {
  // Initials are drawn in a box of their own, so they're kept out of this.
  written: Text = "Z Z {pieces.map(piece => piece.text).join("")} Z"
  operator = operator_with_truck()
  households = [(4_000, 13_000), (4_000, 10_000), (5_500, 18_000), (100, 1), (100, 1), (100, 1)]
  var clients = List<TestClient>()
  for number, (liters, limit) in households {
    clients.push(joined("house{number}", full_name: written))
    details = Details { liters, limit, address: written, phone: "77 123 45 67" }
    clients[number].send(Server.requests.add(:yoff, details))
  }

  set_household_aside(operator, clients[3], :unreachable)
  change_request(clients[3])
  for client in clients[4..] { withdraw_request(client) }

  office = operator.open_tab("/loads/yoff")
  expect_kept_apart(office, ".review", written)
  finish_review(operator, board_page(operator).review)
  office.reload()
  expect_kept_apart(office, ".passes-over strong", written)
  office.click(css("[aria-label='Load 2'] tbody button"))
  expect_kept_apart(office, "dialog h2", written)

  change_request(clients[2], limit: 30_000)
  quote = board_page(operator).loads[1].quote
  for address in ["/loads", "/trips", "/trips/{confirm_quote(operator, quote)}", "/people"] {
    office.visit(address)
    expect_kept_apart(office, "h1", written)
  }

  expect_kept_apart(clients[0].open_tab("/"), ".facts", written)
}

// By Unicode's rules (UAX #9), text only leaves its surroundings alone if it's inside an isolate,
// which lasts until its own end mark or the paragraph's end. So whatever can turn text has to be
// inside one, and the page's own words and figures outside.
fn expect_kept_apart(tab: BrowserTab, landmark: Str, written: Str) {
  expect tab.is_visible(css(landmark))
  var depth = 0
  for character in tab.screen().chars {
    match character {
      '\u{2066}'..='\u{2068}' => depth += 1
      '\u{2069}' => depth = max(depth - 1, 0)
      '\n' | '\u{85}' | '\u{2029}' => depth = 0
      else => expect if depth > 0 { written.contains("{character}") } else { not turns(character) }
    }
  }
}

fn turns(character: Char) -> Bool {
  character is '\u{590}'..='\u{8ff}' | '\u{200f}' | '\u{202a}'..='\u{202e}' | '\u{1e900}'
}
