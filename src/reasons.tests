// A household that's set aside has to be told the reason that the operator chose. The words are
// written out here, so that a mix-up on either page, or in the French, can't go unnoticed.
import test_tabs { BrowserTab, css, wait }
import server/scenarios
import ../share/reasons { Reason }
import ./main { play }
import ./people
import ./trips
import ./helpers/accounts { disable_and_enable, id_of, signed_in }
import ./helpers/households { asking, change_request, request_of }
import ./helpers/operating { confirm_first, operator_with_truck, seen_plan, set_household_aside }
import ./helpers/screens { shown }

type Language = english | french

// A new reason doesn't compile until it has its rows in both tables.
table operator_reads(reason: Reason, language: Language) -> Str {
  :over_limit       | :english => "Their share is over their limit"
  :unreachable      | :english => "They can't be reached"
  :out_of_area      | :english => "The truck can't get there"
  :account_disabled | :english => "Their account was disabled"
  :over_limit       | :french  => "Sa part dépasse son plafond"
  :unreachable      | :french  => "Il est injoignable"
  :out_of_area      | :french  => "Le camion ne peut pas y accéder"
  :account_disabled | :french  => "Son compte a été désactivé"
}

table household_reads(reason: Reason, language: Language) -> Str {
  :over_limit       | :english => "Your share was over your limit, which held up your neighbors."
  :unreachable      | :english => "They couldn't reach you. Check your phone number."
  :out_of_area      | :english => "The truck can't get to your address."
  :account_disabled | :english => "Your request was set aside because your account was disabled."
  :over_limit       | :french  => "Votre part dépassait votre plafond, ce qui retardait vos voisins."
  :unreachable      | :french  => "Il n’a pas pu vous joindre. Vérifiez votre numéro."
  :out_of_area      | :french  => "Le camion ne peut pas accéder à votre adresse."
  :account_disabled | :french  => "Votre demande a été mise de côté parce que votre compte avait été désactivé."
}

fn reasons_on(home: BrowserTab, language: Language) -> List<Reason> {
  Reason.all.filter(reason => home.has_text(css("main"), household_reads(reason, language)))
}

test "each household reads the reason that was chosen for it, and the operator reads the same"
    with scenarios, test_tabs {
  play(() => {
    language = each(Language.english, Language.french)
    operator = operator_with_truck()
    for reason in Reason.all { _ = asking(reason.name, 2_000, limit: 1) }

    disable_and_enable(operator, "account_disabled")
    households = Reason.all.map(reason => signed_in(reason.name))
    office = operator.open_tab("/loads/yoff")
    if language is :french { office.click("Français") }
    for reason in [Reason.over_limit, Reason.unreachable, Reason.out_of_area] {
      office.click(css(".proposal button[aria-label*='{reason.name}']"))
      expect office.count(css("dialog [type=radio]")) == 3
      office.click(operator_reads(reason, language))
      office.click(css("dialog button.primary"))
      wait(1s)
    }

    // Asking to come back doesn't change the reason.
    is_asking = each(false, true)
    for at, reason in Reason.all {
      expect request_of(households[at]).standing == :set_aside(reason)
      if is_asking { change_request(households[at]) }
      home = households[at].open_tab("/")
      if language is :french { home.click("Français") }
      expect reasons_on(home, language) == [reason]

      office.reload()
      row = ".set-aside li:nth-child({at + 1})"
      expect shown(office, "{row} strong") == [reason.name]
      expect shown(office, "{row} .badge:not(.warning)") == [operator_reads(reason, language)]
    }
  })
}

test "disabling an account, or canceling its trip, gives a reason that never rejoins by itself"
    with scenarios {
  play(() => {
    (operator, _) = (operator_with_truck(), asking("awa", 2_000))
    trip_id = if each(false, true) { some(confirm_first(operator)) } else { none }
    operator.send(Server.people.set_disabled(id_of(operator, "awa"), true))
    if trip_id is some(id) { operator.send(Server.trips.cancel(seen_plan(operator, id))) }
    operator.send(Server.people.set_disabled(id_of(operator, "awa"), false))

    awa = signed_in("awa")
    expect request_of(awa).standing is :set_aside(:account_disabled)
    change_request(awa, limit: 90_000)
    expect request_of(awa).standing is :asking_back(:account_disabled)
  })
}

test "the operator can't say that an account was disabled, and disabling keeps an earlier reason"
    with scenarios {
  play(() => {
    (operator, awa) = (operator_with_truck(), asking("awa", 2_000))
    expect set_household_aside(operator, awa, :account_disabled) fails e
      and e.message == "That reason can't be chosen."

    set_household_aside(operator, awa, :out_of_area)
    disable_and_enable(operator, "awa")
    expect request_of(signed_in("awa")).standing is :set_aside(:out_of_area)
  })
}
