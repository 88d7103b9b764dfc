// Which neighborhood the form for a new request starts with.
import test_tabs { BrowserTab }
import server/scenarios { becomes_true }
import ./account { joined }
import ./confirming { confirm_quote }
import ./main { play }
import ./requests { request_of }
import ./trips { finish_today }
import ./truck { operator_with_truck }
import ./board

fn join_the_line(tab: BrowserTab) {
  tab.type("The most you can pay, in francs", "30000")
  tab.click("Join the line")
}

test "after a trip, the form has the household's own neighborhood, and not an old invitation's"
    with scenarios, test_tabs {
  play(() => {
    (operator, awa) = (operator_with_truck(), joined("Awa"))
    tab = awa.open_tab("/?neighborhood=yoff")
    expect tab.value("Neighborhood") == "yoff"
    tab.type("Neighborhood", "ngor")
    tab.type("Volume in liters", "4000")
    tab.type("Address or landmark", "Villa Awa")
    tab.type("Phone number", "77 123 45 67")
    join_the_line(tab)
    quote = operator.send(Server.board.one(:ngor)).loads[0].quote
    finish_today(operator, confirm_quote(operator, quote))
    expect becomes_true(15s, () => tab.is_visible("Join the line"))

    match each("in that tab", "after a reload", "by the invitation") {
      "after a reload" => tab.reload()
      "by the invitation" => tab.visit("/?neighborhood=yoff")
      else => {}
    }

    expect tab.value("Neighborhood") == "ngor"
    test_tabs.wait(1s)
    join_the_line(tab)
    expect request_of(awa).neighborhood is :ngor
  })
}
