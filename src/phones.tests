// One rule holds for a household's number and the operator's, in each form that takes one.
import test_tabs { BrowserTab, css }
import server/scenarios { TestClient }
import ./main { play }
import ./requests
import ./schedule
import ./truck
import ./helpers/accounts { joined }
import ./helpers/households { asking }
import ./helpers/operating { confirm_first, operator_with_truck }
import ./helpers/screens { not_a_number, one_number_only, shown }

type Form = new_request | changed_request | truck

type Street { form: Form, operator: TestClient, awa: TestClient }

fn Street.new(form: Form) -> Street {
  operator = operator_with_truck()
  awa = if form is :new_request { joined("Awa") } else { asking("Awa", 4_000) }
  Street { form, operator, awa }
}

fn Street.saved_number(self) -> Text? {
  if @form is :truck { return @operator.send(Server.truck.current())?.phone }
  @awa.send(Server.requests.mine())?.details.phone
}

fn Street.enter(self, number: Str) -> BrowserTab {
  tab = if @form is :truck { @operator.open_tab("/truck") } else { @awa.open_tab("/") }
  if @form is :changed_request { tab.click("Change") }
  if @form is :new_request {
    tab.type("Neighborhood", "yoff")
    tab.type("Volume in liters", "4000")
    tab.type("The most you can pay, in francs", "30000")
    tab.type("Address or landmark", "Villa Awa")
  }

  tab.type(css("[type=tel]"), number)
  tab.click(css("form .primary"))
  tab
}

// The text and the address of the link that calls this number.
fn Street.link(self) -> (Text, Text?) {
  _ = confirm_first(@operator)
  trip_id = @operator.send(Server.schedule.upcoming())[0].id
  tab = if @form is :truck { @awa.open_tab("/") } else { @operator.open_tab("/trips/{trip_id}") }
  link = css("a[href^=tel]")
  (tab.texts(link)[0].replace("Call the operator: ", ""), tab.attribute(link, "href"))
}

test "a number is saved, shown and dialed with plain spaces and hyphens" with scenarios, test_tabs {
  set_time_limit(3m)
  (typed, plain, dialed) = each(
    ("77\u{a0}123\u{a0}45\u{a0}67", "77 123 45 67", "771234567"),
    ("77\u{202f}123\u{202f}45\u{202f}67", "77 123 45 67", "771234567"),
    ("\u{202a}+221 77 123 45 67\u{202c}", "+221 77 123 45 67", "+221771234567"),
    ("77\u{2011}123\u{2011}45\u{2011}67", "77-123-45-67", "771234567"),
    ("1234567", "1234567", "1234567"),
    ("00221 77 123 45 67", "00221 77 123 45 67", "00221771234567"),
    ("123456789012345", "123456789012345", "123456789012345"),
  )
  play(() => {
    street = Street(each(Form.all))
    expect shown(street.enter(typed), ".field-error").is_empty()
    expect street.saved_number() == plain
    expect street.link() == (Text(plain), some(Text("tel:{dialed}")))
  })
}

test "what isn't one number is refused at its field, and nothing is saved"
    with scenarios, test_tabs {
  set_time_limit(3m)
  (typed, message) = each(
    ("771234567 - 781234567", one_number_only),
    ("1234567890123456", one_number_only),
    ("+221 77 123 45 67 / +221 78 123 45 67", one_number_only),
    ("123456", not_a_number),
    ("call 77 123 45 67", not_a_number),
  )
  play(() => {
    street = Street(each(Form.all))
    before = street.saved_number()
    tab = street.enter(typed)
    expect street.saved_number() == before
    expect shown(tab, ".field:has([type=tel]) .field-error") == [Text(message)]
    expect tab.value(css("[type=tel]")) == typed
  })
}

// `plain` is what a piece counts as, or none if a number can't have it.
table Piece    | typed: Str         | plain: Str? {
  digit        | "7"                | "7"
  group        | "123"              | "123"
  long_group   | "890456"           | "890456"
  brackets     | "(0)"              | "(0)"
  dot          | "."                | "."
  gap          | "        "         | "        "
  no_break     | "\u{a0}"           | " "
  thin_space   | "\u{2009}"         | " "
  wide_space   | "\u{3000}"         | " "
  hyphen       | "\u{2010}"         | "-"
  en_dash      | "\u{2013}"         | "-"
  mark         | "\u{200e}"         | ""
  isolate      | "\u{2066}\u{2069}" | ""
  slash        | "/"                | none
  arabic_digit | "\u{667}"          | none
}

test "each form saves just what has 7 to 15 digits, as it would be with plain characters" (
  form: Form,
  pieces: List<Piece>,
) with scenarios, test_tabs {
  set_time_limit(3m)
  chosen = [Piece.long_group] + pieces[..min(pieces.size, 12)]
  plain = chosen.filter_map(piece => piece.plain).join("")
  digits = plain.bytes.count(byte => byte.is_digit())
  is_number = 7 <= digits <= 15 and plain.size <= 30 and chosen.all(it => it.plain is not none)
  play(() => {
    street = Street(form)
    before = street.saved_number()
    errors = shown(street.enter(chosen.map(piece => piece.typed).join("")), ".field-error")
    if is_number {
      expect street.saved_number() == plain and errors.is_empty()
    } else {
      expect street.saved_number() == before
      expect errors == [Text(if digits > 15 { one_number_only } else { not_a_number })]
    }
  })
}

test "a number with too much between its digits is refused, but marks that are dropped don't count" {
  expect checked("1234567" + "\u{a0}".repeat(23) + "\u{200e}".repeat(9)).size == 30
  expect checked("1234567" + " ".repeat(24)) fails e and e.message == not_a_number
}

test "each of Unicode's spaces, dashes and direction marks is made plain" {
  (property, expected) = each(("Zs", " "), ("Pd", "-"), ("Bidi_Control", ""))
  ranges = unicode.property_ranges(property) else panic("Unicode has it")
  for range in ranges.chunks(2) {
    for code in range[0]..=range[1] { expect plain("{Char.of(code) else never}") == expected }
  }
}
