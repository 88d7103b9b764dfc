// A household that's set aside has to be told the reason that the operator chose. The words are
// written out here, so that a mix-up on either page, or in the French, can't go unnoticed.
import test_tabs { BrowserTab, css, wait }
import server/scenarios
import ../share/reasons { Reason }
import ./main { play, shown }
import ./requests { asking, change_request, request_of }
import ./truck { operator_with_truck }

type Language = english | french

// A new reason doesn't compile until it has its rows in both tables.
table operator_reads(reason: Reason, language: Language) -> Str {
  :over_limit  | :english => "Their share is over their limit"
  :unreachable | :english => "They can't be reached"
  :out_of_area | :english => "The truck can't get there"
  :over_limit  | :french  => "Sa part dépasse son plafond"
  :unreachable | :french  => "Il est injoignable"
  :out_of_area | :french  => "Le camion ne peut pas y accéder"
}

table household_reads(reason: Reason, language: Language) -> Str {
  :over_limit  | :english => "Your share was over your limit, which held up your neighbors."
  :unreachable | :english => "They couldn't reach you. Check your phone number."
  :out_of_area | :english => "The truck can't get to your address."
  :over_limit  | :french  => "Votre part dépassait votre plafond, ce qui retardait vos voisins."
  :unreachable | :french  => "Il n’a pas pu vous joindre. Vérifiez votre numéro."
  :out_of_area | :french  => "Le camion ne peut pas accéder à votre adresse."
}

fn reasons_on(home: BrowserTab, language: Language) -> List<Reason> {
  Reason.all.filter(reason => home.has_text(css("main"), household_reads(reason, language)))
}

test "each household reads the reason that was chosen for it, and the operator reads the same"
    with scenarios, test_tabs {
  play(() => {
    language = each(Language.english, Language.french)
    operator = operator_with_truck()
    households = Reason.all.map(reason => asking(reason.name, 2_000, limit: 1))
    office = operator.open_tab("/loads/yoff")
    if language is :french { office.click("Français") }
    for reason in Reason.all {
      office.click(css(".proposal button[aria-label*='{reason.name}']"))
      office.click(operator_reads(reason, language))
      office.click(css("dialog button.primary"))
      wait(1s)
    }

    // Asking to come back doesn't change the reason.
    is_asking = each(false, true)
    for at, reason in Reason.all {
      expect request_of(households[at]).standing == :set_aside(reason)
      if is_asking { change_request(households[at]) }
      home = households[at].open_tab("/")
      if language is :french { home.click("Français") }
      expect reasons_on(home, language) == [reason]

      office.reload()
      row = ".set-aside li:nth-child({at + 1})"
      expect shown(office, "{row} strong") == [reason.name]
      expect shown(office, "{row} .badge:not(.warning)") == [operator_reads(reason, language)]
    }
  })
}
