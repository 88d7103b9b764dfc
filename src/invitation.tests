// Which neighborhood the form for a new request starts with.
import test_tabs { BrowserTab }
import server/scenarios { becomes_true }
import ../share/neighborhoods { Neighborhood }
import ./main { play }
import ./helpers/accounts { joined }
import ./helpers/households { ask, request_of, withdraw_request }
import ./helpers/operating { confirm_quote, finish_today, first_quote, operator_with_truck }

fn join_the_line(tab: BrowserTab) {
  tab.type("The most you can pay, in francs", "30000")
  tab.click("Join the line")
}

test "after a trip, the form has the household's own neighborhood, and not an old invitation's"
    with scenarios, test_tabs {
  play(() => {
    (operator, awa) = (operator_with_truck(), joined("Awa"))
    tab = awa.open_tab("/?neighborhood=yoff")
    expect tab.value("Neighborhood") == "yoff"
    tab.type("Neighborhood", "ngor")
    tab.type("Volume in liters", "4000")
    tab.type("Address or landmark", "Villa Awa")
    tab.type("Phone number", "77 123 45 67")
    join_the_line(tab)
    quote = first_quote(operator, neighborhood: :ngor)
    finish_today(operator, confirm_quote(operator, quote))
    expect becomes_true(15s, () => tab.is_visible("Join the line"))

    match each("in that tab", "after a reload", "by the invitation") {
      "after a reload" => tab.reload()
      "by the invitation" => tab.visit("/?neighborhood=yoff")
      else => {}
    }

    expect tab.value("Neighborhood") == "ngor"
    test_tabs.wait(1s)
    join_the_line(tab)
    expect request_of(awa).neighborhood is :ngor
  })
}

table Place | neighborhood: Neighborhood {
  yoff      | :yoff
  ngor      | :ngor
  ouakam    | :ouakam
}

// The household asks from another phone, so its tab may or may not see each request come and go.
type Step = have_emptied(Place) | ask_and_withdraw(Place) | open_link(Place?) | reload | hide | show

test "the form has the neighborhood of the address in it, or if it's blank, the link's" (
  first_link: Place?,
  steps: List<Step>,
  picked: Place?,
) with scenarios, test_tabs {
  set_time_limit(3m)
  play(() => act_out(first_link, steps[..min(steps.size, 8)], picked))
}

test "a form that takes a newer request's address while it's open takes its neighborhood too"
    with scenarios, test_tabs {
  steps = [Step.hide, :have_emptied(:ngor), :show, :hide, :have_emptied(:ouakam)]
  play(() => act_out(each(none, some(:yoff)), steps, each(none, some(:yoff))))
}

fn link_to(place: Place?) -> Text {
  if place is some(it) { "/?neighborhood={it.name}" } else { "/" }
}

fn act_out(first_link: Place?, steps: [Step], picked: Place?) {
  (operator, awa) = (operator_with_truck(), joined("Awa"))
  tab = awa.open_tab(link_to(first_link))
  var link = first_link, home: Place? = none
  for step in steps {
    match step {
      :have_emptied(place) => {
        ask(awa, place.name, 4_000, neighborhood: place.neighborhood)
        quote = first_quote(operator, neighborhood: place.neighborhood)
        finish_today(operator, confirm_quote(operator, quote))
        home = place
      }
      :ask_and_withdraw(place) => {
        ask(awa, place.name, 4_000, neighborhood: place.neighborhood)
        test_tabs.wait(2s)
        withdraw_request(awa)
      }
      :open_link(place) => {
        tab.visit(link_to(place))
        link = place
      }
      :reload => tab.reload()
      :hide => tab.hide()
      :show => tab.show()
    }

    test_tabs.wait(2s)
  }

  tab.show()
  test_tabs.wait(2s)
  last = home else {
    expect tab.value("Address or landmark") == ""
      and tab.value("Neighborhood") == (link?.name else "")
    return
  }

  expect tab.value("Address or landmark") == "Villa {last.name}"
  expect tab.value("Neighborhood") == last.name
  if picked is some(place) { tab.type("Neighborhood", place.name) }
  join_the_line(tab)
  expect request_of(awa).neighborhood == (picked else last).neighborhood
}
