// The communes of the Dakar region, apart from the island of Gorée, which no truck can reach. A
// case's name is saved with each request, so to add a neighborhood, add a row and rename none.

pub table Department | label: Str {
  dakar              | "Dakar"
  guediawaye         | "Guédiawaye"
  keur_massar        | "Keur Massar"
  pikine             | "Pikine"
  rufisque           | "Rufisque"
}

pub table Neighborhood       | label: Str                   | department: Department {
  biscuiterie                | "Biscuiterie"                | :dakar
  camberene                  | "Cambérène"                  | :dakar
  dakar_plateau              | "Dakar-Plateau"              | :dakar
  dieuppeul_derkle           | "Dieuppeul-Derklé"           | :dakar
  fann_point_e_amitie        | "Fann-Point E-Amitié"        | :dakar
  grand_dakar                | "Grand Dakar"                | :dakar
  grand_yoff                 | "Grand Yoff"                 | :dakar
  gueule_tapee_fass_colobane | "Gueule Tapée-Fass-Colobane" | :dakar
  hann_bel_air               | "Hann Bel-Air"               | :dakar
  hlm                        | "HLM"                        | :dakar
  medina                     | "Médina"                     | :dakar
  mermoz_sacre_coeur         | "Mermoz-Sacré-Cœur"          | :dakar
  ngor                       | "Ngor"                       | :dakar
  ouakam                     | "Ouakam"                     | :dakar
  parcelles_assainies        | "Parcelles Assainies"        | :dakar
  patte_d_oie                | "Patte d'Oie"                | :dakar
  sicap_liberte              | "Sicap-Liberté"              | :dakar
  yoff                       | "Yoff"                       | :dakar
  golf_sud                   | "Golf Sud"                   | :guediawaye
  medina_gounass             | "Médina Gounass"             | :guediawaye
  ndiareme_limamoulaye       | "Ndiarème Limamoulaye"       | :guediawaye
  sam_notaire                | "Sam Notaire"                | :guediawaye
  wakhinane_nimzatt          | "Wakhinane Nimzatt"          | :guediawaye
  jaxaay_parcelles           | "Jaxaay-Parcelles"           | :keur_massar
  keur_massar_nord           | "Keur Massar Nord"           | :keur_massar
  keur_massar_sud            | "Keur Massar Sud"            | :keur_massar
  malika                     | "Malika"                     | :keur_massar
  yeumbeul_nord              | "Yeumbeul Nord"              | :keur_massar
  yeumbeul_sud               | "Yeumbeul Sud"               | :keur_massar
  dalifort                   | "Dalifort"                   | :pikine
  diamaguene_sicap_mbao      | "Diamaguène Sicap Mbao"      | :pikine
  djiddah_thiaroye_kao       | "Djiddah Thiaroye Kao"       | :pikine
  guinaw_rail_nord           | "Guinaw Rail Nord"           | :pikine
  guinaw_rail_sud            | "Guinaw Rail Sud"            | :pikine
  mbao                       | "Mbao"                       | :pikine
  pikine_est                 | "Pikine Est"                 | :pikine
  pikine_nord                | "Pikine Nord"                | :pikine
  pikine_ouest               | "Pikine Ouest"               | :pikine
  thiaroye_gare              | "Thiaroye Gare"              | :pikine
  thiaroye_sur_mer           | "Thiaroye-sur-Mer"           | :pikine
  tivaouane_diacksao         | "Tivaouane Diacksao"         | :pikine
  bambilor                   | "Bambilor"                   | :rufisque
  bargny                     | "Bargny"                     | :rufisque
  diamniadio                 | "Diamniadio"                 | :rufisque
  rufisque_est               | "Rufisque Est"               | :rufisque
  rufisque_nord              | "Rufisque Nord"              | :rufisque
  rufisque_ouest             | "Rufisque Ouest"             | :rufisque
  sangalkam                  | "Sangalkam"                  | :rufisque
  sebikotane                 | "Sébikotane"                 | :rufisque
  sendou                     | "Sendou"                     | :rufisque
  tivaouane_peulh_niaga      | "Tivaouane Peulh-Niaga"      | :rufisque
  yene                       | "Yène"                       | :rufisque
}
