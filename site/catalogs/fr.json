{
  "site/src/account_screen.Say.title: Your account": "Votre compte",
  "site/src/account_screen.Say.old_password: Current password": "Mot de passe actuel",
  "site/src/account_screen.Say.new_password: New password": "Nouveau mot de passe",
  "site/src/account_screen.Say.change: Change password": "Changer le mot de passe",
  "site/src/account_screen.Say.changed: Your password has been changed.": "Votre mot de passe a été changé.",
  "site/src/app.Say.home: Go to the first screen": "Aller à l’accueil",
  "site/src/board_screen.Say.title: Loads": "Chargements",
  "site/src/board_screen.Say.intro: The neighborhood that has waited longest comes first.": "Le quartier qui attend depuis le plus longtemps est en premier.",
  "site/src/board_screen.Say.households: Households waiting": "Ménages en attente",
  "site/src/board_screen.Say.volume: Volume waiting": "Volume en attente",
  "site/src/board_screen.Say.ready: Loads ready to confirm": "Chargements prêts",
  "site/src/board_screen.Say.no_truck: No loads can be filled until you enter the truck's capacity and price.": "Aucun chargement n’est possible tant que la capacité et le prix du camion ne sont pas saisis.",
  "site/src/board_screen.Say.enter_truck: Enter the truck": "Saisir le camion",
  "site/src/board_screen.Say.nobody: Nobody is waiting. Requests appear here as households make them.": "Personne n’attend. Les demandes des ménages s’afficheront ici.",
  "site/src/board_screen.Say.summary: {households, plural, one {# household} other {# households}} · {loads, plural, =0 {no loads} one {# load} other {# loads}}": "{households, plural, one {# ménage} other {# ménages}} · {loads, plural, =0 {aucun chargement} one {# chargement} other {# chargements}}",
  "site/src/board_screen.Say.set_aside_in: Requests are set aside in:": "Demandes mises de côté à :",
  "site/src/board_screen.Say.asking_in: Someone is asking to come back in:": "Un ménage demande à revenir à :",
  "site/src/board_screen.Say.load: Load {number}": "Chargement {number}",
  "site/src/board_screen.Say.suggested: Suggested load": "Chargement suggéré",
  "site/src/day_field.Say.day: Day of the trip": "Jour de la tournée",
  "site/src/history_card.Say.title: Your earlier trips": "Vos vidanges passées",
  "site/src/history_card.Say.saved: Sharing has saved you {amount}.": "Le partage vous a fait économiser {amount}.",
  "site/src/history_card.Say.paid: Paid": "Payé",
  "site/src/history_card.Say.unpaid: To pay": "À payer",
  "site/src/home_screen.Say.ask_title: Have your septic tank emptied": "Faites vidanger votre fosse",
  "site/src/home_screen.Say.canceled: The trip of {day} was canceled. You kept your place in line.": "La tournée du {day} a été annulée. Vous gardez votre place dans la file.",
  "site/src/home_screen.Say.ask_intro: Share the truck with your neighbors, and pay only for your part of the load.": "Partagez le camion avec vos voisins, et ne payez que votre part du chargement.",
  "site/src/home_screen.Say.passed_over: A load was booked without you. You keep your place in line.": "Un chargement a été confirmé sans vous. Vous gardez votre place dans la file.",
  "site/src/household_label.Say.passed_over: {times, plural, one {Passed over once} =2 {Passed over twice} other {Passed over # times}}": "{times, plural, one {Devancé une fois} =2 {Devancé deux fois} other {Devancé # fois}}",
  "site/src/invitation.Say.title: Bring in a neighbor": "Invitez un voisin",
  "site/src/invitation.Say.reason: The fuller the truck, the less each of you pays.": "Plus le camion est plein, moins chacun paie.",
  "site/src/invitation.Say.send: Invite by WhatsApp": "Inviter par WhatsApp",
  "site/src/invitation.Say.message: Let's share a truck to empty our septic tanks in {place}, and split the cost: {link}": "Partageons un camion pour vidanger nos fosses à {place}, et divisons les frais : {link}",
  "site/src/layout.Say.app_name: Neighbors Share the Tanker": "La vidange entre voisins",
  "site/src/layout.Say.short_name: Share the Tanker": "Vidange partagée",
  "site/src/layout.Say.sign_in_again: Sign in again": "Reconnectez-vous",
  "site/src/layout.Say.sign_out: Sign out": "Se déconnecter",
  "site/src/layout.Say.your_account: Your account": "Votre compte",
  "site/src/layout.Say.loads: Loads": "Chargements",
  "site/src/layout.Say.trips: Trips": "Tournées",
  "site/src/layout.Say.truck: Truck": "Camion",
  "site/src/layout.Say.people: People": "Comptes",
  "site/src/line_screen.Say.nobody: Nobody is waiting in this neighborhood.": "Personne n’attend dans ce quartier.",
  "site/src/line_screen.Say.back: All loads": "Tous les chargements",
  "site/src/line_screen.Say.unplaced: In no load": "Hors chargement",
  "site/src/line_screen.Say.unplaced_reason: These tanks need a truck that can hold them.": "Ces fosses attendent un camion qui puisse les contenir.",
  "site/src/line_screen.Say.no_group: No load can go, and no other group works. The search tries the {most} oldest households whose tank fits the truck and whose limit covers their part of a full one.": "Aucun chargement ne peut partir, et aucun autre groupe ne convient. La recherche porte sur les {most} ménages les plus anciens dans la file dont la fosse tient dans le camion et dont le plafond couvre leur part d’un camion plein.",
  "site/src/load_status.Say.ready: Ready to confirm": "Prêt à confirmer",
  "site/src/load_status.Say.review: Shares to review": "Parts à revoir",
  "site/src/load_status.Say.blocked: {count, plural, one {# household can't afford it} other {# households can't afford it}}": "{count, plural, one {Trop cher pour # ménage} other {Trop cher pour # ménages}}",
  "site/src/own_request.Say.title: Your request": "Votre demande",
  "site/src/own_request.Say.change: Change": "Modifier",
  "site/src/own_request.Say.volume: Volume": "Volume",
  "site/src/own_request.Say.limit: Your limit": "Votre plafond",
  "site/src/own_request.Say.address: Address": "Adresse",
  "site/src/own_request.Say.phone: Phone": "Téléphone",
  "site/src/own_request.Say.since: In line since": "Dans la file depuis le",
  "site/src/own_request.Say.send_again: Send the request again": "Renvoyer la demande",
  "site/src/own_request.Say.change_title: Change your request": "Modifier votre demande",
  "site/src/own_request.Say.keeps_place: You keep your place in line.": "Vous gardez votre place dans la file.",
  "site/src/own_request.Say.if_back: If you come back, it will be in your old place.": "Si vous revenez, ce sera à votre ancienne place.",
  "site/src/own_request.Say.withdraw: Withdraw": "Me retirer",
  "site/src/own_request.Say.withdraw_question: Withdraw your request?": "Retirer votre demande ?",
  "site/src/own_request.Say.withdraw_detail: You'll lose your place in line, and your neighbors' shares may go up.": "Vous perdrez votre place dans la file, et la part de vos voisins pourra augmenter.",
  "site/src/own_request.Say.withdraw_accept: Withdraw it": "La retirer",
  "site/src/own_request.Say.withdraw_decline: Keep it": "La garder",
  "site/src/people_screen.Say.title: People": "Comptes",
  "site/src/people_screen.Say.manage: Manage {email}": "Gérer {email}",
  "site/src/people_screen.Say.name: Name": "Nom",
  "site/src/people_screen.Say.role: Role": "Rôle",
  "site/src/people_screen.Say.actions: Actions": "Actions",
  "site/src/people_screen.Say.household: Household": "Ménage",
  "site/src/people_screen.Say.operator: Operator": "Vidangeur",
  "site/src/people_screen.Say.admin: Admin": "Administrateur",
  "site/src/people_screen.Say.invited: Invited": "Invité",
  "site/src/people_screen.Say.disabled: Disabled": "Désactivé",
  "site/src/people_screen.Say.make: {role, select, household {Make household} operator {Make operator} other {Make admin}}": "{role, select, household {Passer en ménage} operator {Nommer vidangeur} other {Nommer administrateur}}",
  "site/src/people_screen.Say.disable: Disable": "Désactiver",
  "site/src/people_screen.Say.enable: Enable": "Réactiver",
  "site/src/people_screen.Say.delete: Delete": "Supprimer",
  "site/src/people_screen.Say.invite_title: Invite someone": "Inviter quelqu’un",
  "site/src/people_screen.Say.their_name: Their name": "Son nom",
  "site/src/people_screen.Say.their_email: Their email": "Son e-mail",
  "site/src/people_screen.Say.their_role: Their role": "Son rôle",
  "site/src/people_screen.Say.admin_warning: An admin can demote or disable any other admin, including you.": "Un administrateur peut rétrograder ou désactiver tout autre administrateur, vous compris.",
  "site/src/people_screen.Say.invite: Invite": "Inviter",
  "site/src/proposal_card.Say.volume: Volume": "Volume",
  "site/src/proposal_card.Say.load: Load {number}": "Chargement {number}",
  "site/src/proposal_card.Say.limit: Limit": "Plafond",
  "site/src/proposal_card.Say.confirm: Confirm load {number}": "Confirmer le chargement {number}",
  "site/src/proposal_card.Say.confirmed: The trip is confirmed. Its households can now see the day.": "La tournée est confirmée. Ses ménages en voient maintenant le jour.",
  "site/src/proposal_card.Say.price: Trip price": "Prix de la tournée",
  "site/src/proposal_card.Say.asked: Asked": "Demande",
  "site/src/proposal_card.Say.share: Share": "Part",
  "site/src/proposal_card.Say.was: was {amount}": "avant : {amount}",
  "site/src/proposal_card.Say.within: Within": "Respecté",
  "site/src/proposal_card.Say.over: Over": "Dépassé",
  "site/src/proposal_card.Say.suggested: Suggested load": "Chargement suggéré",
  "site/src/proposal_card.Say.why_suggested: None of the loads below can go, but these households can afford a truck together. Everyone else keeps their place.": "Aucun des chargements ci-dessous ne peut partir, mais ces ménages peuvent payer un camion ensemble. Tous les autres gardent leur place.",
  "site/src/proposal_card.Say.passes_over: It would pass over:": "Il passerait devant :",
  "site/src/proposal_card.Say.passes_nobody: It would pass over nobody.": "Il ne passerait devant personne.",
  "site/src/proposal_card.Say.confirm_suggested: Confirm the suggested load": "Confirmer le chargement suggéré",
  "site/src/request_forms.Say.limit: The most you can pay, in francs": "Le maximum que vous pouvez payer, en francs",
  "site/src/request_forms.Say.address: Address or landmark": "Adresse ou point de repère",
  "site/src/request_forms.Say.phone: Phone number": "Numéro de téléphone",
  "site/src/request_forms.Say.neighborhood: Neighborhood": "Quartier",
  "site/src/request_forms.Say.choose: Choose yours": "Choisissez le vôtre",
  "site/src/request_forms.Say.liters: Volume in liters": "Volume en litres",
  "site/src/request_forms.Say.liters_hint: Your best estimate. 1 m³ is 1,000 liters.": "Votre meilleure estimation. 1 m³ fait 1 000 litres.",
  "site/src/request_forms.Say.limit_hint: Only you are shown this amount. The operator sees whether your share is within it. You pay your share, and never more than this.": "Ce montant n’est montré qu’à vous. Le vidangeur voit si votre part le dépasse ou non. Vous payez votre part, et jamais plus que cela.",
  "site/src/request_forms.Say.address_hint: Only the operator sees your address and phone number.": "Seul le vidangeur voit votre adresse et votre numéro.",
  "site/src/request_forms.Say.kept: Your address, phone number and limit are kept after the trip.": "Votre adresse, votre numéro de téléphone et votre plafond sont conservés après la tournée.",
  "site/src/request_forms.Say.preview: {neighbors, plural, =0 {Alone in a load} one {With # neighbor} other {With # neighbors}}, your share so far would be {share}. In a full truck, it's about {if_full}.": "{neighbors, plural, =0 {Sans voisin} one {Avec # voisin} other {Avec # voisins}}, votre part serait de {share} pour l’instant. Dans un camion plein, environ {if_full}.",
  "site/src/request_forms.Say.join: Join the line": "Rejoindre la file",
  "site/src/request_forms.Say.save: Save": "Enregistrer",
  "site/src/request_forms.Say.cancel: Cancel": "Annuler",
  "site/src/reset_screens.Say.send: Send a link": "Envoyer un lien",
  "site/src/reset_screens.Say.back: Back": "Retour",
  "site/src/reset_screens.Say.choose: Choose a password": "Choisissez un mot de passe",
  "site/src/reset_screens.Say.forgot: Forgot your password?": "Mot de passe oublié ?",
  "site/src/reset_screens.Say.email: Email": "E-mail",
  "site/src/reset_screens.Say.sent: If that address has an account, a link is on its way. We send at most one every ten minutes. If your invitation has expired, ask to be invited again.": "Si cette adresse a un compte, un lien est en route. Nous en envoyons au plus un toutes les dix minutes. Si votre invitation a expiré, demandez-en une autre.",
  "site/src/reset_screens.Say.is_set: Your password has been set.": "Votre mot de passe est enregistré.",
  "site/src/reset_screens.Say.sign_in: Sign in with it": "Se connecter avec",
  "site/src/reset_screens.Say.password: Password": "Mot de passe",
  "site/src/reset_screens.Say.set: Set password": "Enregistrer le mot de passe",
  "site/src/reset_screens.Say.new_link: Get a new link": "Recevoir un nouveau lien",
  "site/src/review_banner.Say.withdrew: {count, plural, one {{names} has withdrawn.} other {{names} have withdrawn.}}": "{count, plural, one {{names} a retiré sa demande.} other {{names} ont retiré leur demande.}}",
  "site/src/review_banner.Say.look: Review the new shares below before you confirm a load here.": "Revoyez les nouvelles parts ci-dessous avant de confirmer un chargement ici.",
  "site/src/review_banner.Say.finish: I've reviewed the new shares": "J’ai revu les nouvelles parts",
  "site/src/set_aside.Say.cancel: Cancel": "Annuler",
  "site/src/set_aside.Say.set_aside: Set {name} aside": "Mettre {name} de côté",
  "site/src/set_aside.Say.explanation: The loads are filled again without them. They're told why, and can ask you to put them back. If it's for their limit, they can also rejoin once it covers their share.": "Les chargements sont refaits sans ce ménage. Il en voit la raison, et peut vous demander de le remettre. Si c’est pour son plafond, il peut aussi revenir dès que celui-ci couvre sa part.",
  "site/src/set_aside.Say.why: Why?": "Pourquoi ?",
  "site/src/set_aside.Say.over_limit: Their share is over their limit": "Sa part dépasse son plafond",
  "site/src/set_aside.Say.unreachable: They can't be reached": "Il est injoignable",
  "site/src/set_aside.Say.out_of_area: The truck can't get there": "Le camion ne peut pas y accéder",
  "site/src/set_aside.Say.account_disabled: Their account was disabled": "Son compte a été désactivé",
  "site/src/set_aside.Say.accept: Set aside": "Mettre de côté",
  "site/src/set_aside.Say.list_title: Set aside": "Mis de côté",
  "site/src/set_aside.Say.put_back: Put back": "Remettre",
  "site/src/set_aside.Say.put_back_label: Put {name} back": "Remettre {name} dans la file",
  "site/src/set_aside.Say.asking: Asks to come back": "Demande à revenir",
  "site/src/set_aside.Say.decline: Decline": "Refuser",
  "site/src/set_aside.Say.decline_label: Decline to put {name} back": "Refuser de remettre {name} dans la file",
  "site/src/shared_load.Say.title: Your load": "Votre chargement",
  "site/src/shared_load.Say.you: You": "Vous",
  "site/src/shared_load.Say.neighbor: A neighbor": "Un voisin",
  "site/src/shared_load.Say.whole_trip: The whole trip": "Toute la tournée",
  "site/src/sign_in.Say.back: Back": "Retour",
  "site/src/sign_in.Say.join: Join": "Créer mon compte",
  "site/src/sign_in.Say.sign_in: Sign in": "Se connecter",
  "site/src/sign_in.Say.welcome: Welcome": "Bienvenue",
  "site/src/sign_in.Say.create: Create an account": "Créer un compte",
  "site/src/sign_in.Say.uncertain: Your account may have been created. If you can't sign in, try again.": "Votre compte a peut-être été créé. Si vous ne pouvez pas vous connecter, réessayez.",
  "site/src/sign_in.Say.code_sent: We've emailed you a code.": "Nous vous avons envoyé un code par e-mail.",
  "site/src/sign_in.Say.code: Code": "Code",
  "site/src/sign_in.Say.again: Sign in again": "Reconnectez-vous",
  "site/src/sign_in.Say.ended: Your session has ended.": "Votre session a pris fin.",
  "site/src/sign_in.Say.as_visitor: Continue as a visitor": "Continuer sans compte",
  "site/src/standing_card.Say.no_truck: Your share will appear here once the operator has entered the truck's price.": "Votre part s’affichera ici dès que le vidangeur aura saisi le prix du camion.",
  "site/src/standing_card.Say.paid: The operator has recorded your payment.": "Le vidangeur a enregistré votre paiement.",
  "site/src/standing_card.Say.set_aside: The operator has set your request aside": "Le vidangeur a mis votre demande de côté",
  "site/src/standing_card.Say.over_limit: That's {amount} over your limit, so this load can't be confirmed yet.": "C’est {amount} de plus que votre plafond : ce chargement ne peut pas encore être confirmé.",
  "site/src/standing_card.Say.coming: The truck comes on {day}": "Le camion passe le {day}",
  "site/src/standing_card.Say.was_due: The truck was due on {day}": "Le camion était prévu le {day}",
  "site/src/standing_card.Say.fixed: Your share is confirmed, and won't change. Pay the operator directly.": "Votre part est confirmée et ne changera pas. Payez directement le vidangeur.",
  "site/src/standing_card.Say.call: Call the operator: {phone}": "Appeler le {phone}",
  "site/src/standing_card.Say.in_line: You're in line": "Vous êtes dans la file",
  "site/src/standing_card.Say.too_large_title: Your tank doesn't fit the truck": "Votre fosse ne tient pas dans le camion",
  "site/src/standing_card.Say.too_large: The truck now holds {capacity}. To have part of your tank emptied, lower your volume.": "Le camion contient désormais {capacity}. Pour une vidange partielle, réduisez votre volume.",
  "site/src/standing_card.Say.was_over_limit: Your share was over your limit, which held up your neighbors.": "Votre part dépassait votre plafond, ce qui retardait vos voisins.",
  "site/src/standing_card.Say.was_unreachable: They couldn't reach you. Check your phone number.": "Il n’a pas pu vous joindre. Vérifiez votre numéro.",
  "site/src/standing_card.Say.was_out_of_area: The truck can't get to your address.": "Le camion ne peut pas accéder à votre adresse.",
  "site/src/standing_card.Say.was_disabled: Your request was set aside because your account was disabled.": "Votre demande a été mise de côté parce que votre compte avait été désactivé.",
  "site/src/standing_card.Say.may_rejoin: Send your request again. If your limit then covers your share, you get your old place back at once. If not, it's up to the operator.": "Renvoyez votre demande. Si votre plafond couvre alors votre part, vous retrouvez aussitôt votre place. Sinon, cela dépend du vidangeur.",
  "site/src/standing_card.Say.may_ask: To ask to come back, send your request again. It's up to the operator.": "Pour demander à revenir, renvoyez votre demande. Cela dépend du vidangeur.",
  "site/src/standing_card.Say.has_asked: You've asked to come back. The operator will decide.": "Vous avez demandé à revenir. Le vidangeur décidera.",
  "site/src/standing_card.Say.share_so_far: Your share so far": "Votre part pour l’instant",
  "site/src/standing_card.Say.saving: That's {amount} less than a truck of your own.": "C’est {amount} de moins que le camion entier.",
  "site/src/standing_card.Say.alone: You're the only one in this load so far.": "Aucun voisin n’est encore dans ce chargement.",
  "site/src/standing_card.Say.if_full: If the truck fills up, you'll pay about {amount}.": "Si le camion se remplit, vous paierez environ {amount}.",
  "site/src/standing_card.Say.within_limit: That's within your limit. It can change as neighbors come and go, until the operator confirms.": "Votre plafond est respecté. Votre part peut changer au gré des voisins, jusqu’à la confirmation du vidangeur.",
  "site/src/standing_card.Say.one_more: One more neighbor with at least {volume} would bring your share within your limit. There's room for {room}.": "Avec un voisin de plus, d’au moins {volume}, votre part ne dépasserait plus votre plafond. Il reste de la place pour {room}.",
  "site/src/standing_card.Say.more_than_one: One more neighbor wouldn't be enough to bring your share within your limit.": "Un seul voisin de plus ne suffirait pas : votre part dépasserait encore votre plafond.",
  "site/src/standing_card.Say.may_regroup: Your load may have to wait on others. The operator may also book you with different neighbors, at a different share, but never over your limit.": "Votre chargement devra peut-être attendre d’autres ménages. Le vidangeur peut aussi vous regrouper avec d’autres voisins, pour une part différente, mais jamais au-delà de votre plafond.",
  "site/src/tank_measurer.Say.summary: Not sure? Work it out from the tank's size": "Un doute ? Calculez-le avec les dimensions",
  "site/src/tank_measurer.Say.accept: Use {volume}": "Utiliser {volume}",
  "site/src/tank_measurer.Say.length: Length in cm": "Longueur en cm",
  "site/src/tank_measurer.Say.width: Width in cm": "Largeur en cm",
  "site/src/tank_measurer.Say.depth: Depth in cm": "Profondeur en cm",
  "site/src/tanker.Say.filled: {volume} of {capacity}": "{volume} sur {capacity}",
  "site/src/trip_buttons.Say.cancel: Cancel the trip": "Annuler la tournée",
  "site/src/trip_buttons.Say.finish: Mark as done": "Terminer",
  "site/src/trip_buttons.Say.move: Change the day": "Changer le jour",
  "site/src/trip_buttons.Say.move_hint: The households see the new day on their page. Call them too.": "Les ménages voient le nouveau jour sur leur page. Appelez-les aussi.",
  "site/src/trip_buttons.Say.close: Close": "Fermer",
  "site/src/trip_buttons.Say.cancel_question: Cancel this trip?": "Annuler cette tournée ?",
  "site/src/trip_buttons.Say.cancel_detail: Its households go back to their old places in line. Call them to let them know.": "Ses ménages retrouvent leur place dans la file. Appelez-les pour les prévenir.",
  "site/src/trip_buttons.Say.cancel_accept: Cancel it": "L’annuler",
  "site/src/trip_buttons.Say.cancel_decline: Keep it": "La garder",
  "site/src/trip_buttons.Say.finish_question: Has every tank been emptied?": "Toutes les fosses sont-elles vidangées ?",
  "site/src/trip_buttons.Say.finish_detail: This can't be undone. You can still record payments afterward.": "C’est définitif. Vous pourrez encore noter les paiements ensuite.",
  "site/src/trip_buttons.Say.finish_accept: Yes, it's done": "Oui, c’est fait",
  "site/src/trip_screen.Say.volume: Volume": "Volume",
  "site/src/trip_screen.Say.load: Load": "Chargement",
  "site/src/trip_screen.Say.paid: Paid": "Payé",
  "site/src/trip_screen.Say.back: All trips": "Toutes les tournées",
  "site/src/trip_screen.Say.done: Done": "Terminée",
  "site/src/trip_screen.Say.of_capacity: of {capacity}": "sur {capacity}",
  "site/src/trip_screen.Say.collected: Collected": "Encaissé",
  "site/src/trip_screen.Say.owed: Still owed": "Reste dû",
  "site/src/trip_screen.Say.stops: Stops": "Arrêts",
  "site/src/trip_screen.Say.has_paid: {name} has paid": "{name} a payé",
  "site/src/trip_screen.Say.disabled: Account disabled. Phone them with the day.": "Compte désactivé. Appelez ce ménage pour lui donner le jour.",
  "site/src/trips_screen.Say.title: Trips": "Tournées",
  "site/src/trips_screen.Say.households: Households": "Ménages",
  "site/src/trips_screen.Say.volume: Volume": "Volume",
  "site/src/trips_screen.Say.summary: {households, plural, one {# household} other {# households}} · {volume}": "{households, plural, one {# ménage} other {# ménages}} · {volume}",
  "site/src/trips_screen.Say.day: Day": "Jour",
  "site/src/trips_screen.Say.price: Price": "Prix",
  "site/src/trips_screen.Say.none_upcoming: No trips are planned. Confirm a load to make one.": "Aucune tournée n’est prévue. Confirmez un chargement pour en créer une.",
  "site/src/trips_screen.Say.today: Today": "Aujourd’hui",
  "site/src/trips_screen.Say.late: Overdue": "En retard",
  "site/src/trips_screen.Say.none_done: Trips appear here once they're done.": "Les tournées s’affichent ici une fois terminées.",
  "site/src/truck_screen.Say.title: Your truck": "Votre camion",
  "site/src/truck_screen.Say.intro: Changes apply at once to waiting requests. Confirmed trips keep their shares.": "Les changements s’appliquent aussitôt aux demandes en attente. Les tournées confirmées gardent leurs parts.",
  "site/src/truck_screen.Say.saved: The truck has been saved.": "Le camion a été enregistré.",
  "site/src/truck_screen.Say.phone: Your phone number": "Votre numéro de téléphone",
  "site/src/truck_screen.Say.price: Trip price in francs": "Prix d’une tournée en francs",
  "site/src/truck_screen.Say.capacity: Capacity in liters": "Capacité en litres",
  "site/src/truck_screen.Say.capacity_hint: A 10 m³ tank holds 10,000 liters.": "Une citerne de 10 m³ contient 10 000 litres.",
  "site/src/truck_screen.Say.price_hint: The whole trip, with the journey and the fee for unloading.": "La tournée entière, avec le trajet et les frais de dépotage.",
  "site/src/truck_screen.Say.phone_hint: Households call this number about a trip.": "Les ménages appellent ce numéro au sujet d’une tournée.",
  "site/src/truck_screen.Say.rate: In a full truck, {volume} costs {amount}.": "Dans un camion plein, {volume} coûtent {amount}.",
  "site/src/welcome.Say.title: One truck. Several neighbors. A smaller bill.": "Un seul camion pour plusieurs voisins, et chacun paie moins.",
  "site/src/welcome.Say.place: Septic tank emptying in Dakar": "Vidange de fosses septiques à Dakar",
  "site/src/welcome.Say.example: For example, if a trip costs {price} and a fifth of the load is yours, you pay {share}.": "Par exemple, si la tournée coûte {price} et qu’un cinquième du chargement est à vous, vous payez {share}.",
  "site/src/welcome.Say.step_ask: Enter your neighborhood, your tank's volume and the most you can pay.": "Indiquez votre quartier, le volume de votre fosse et le maximum que vous pouvez payer.",
  "site/src/welcome.Say.step_share: Your request fills a truck with your neighbors', and you see your share.": "Votre demande remplit un camion avec celles de vos voisins, et vous voyez votre part.",
  "site/src/welcome.Say.step_confirm: The operator confirms once everyone can afford it. Your limit stays private.": "Le vidangeur confirme quand chacun peut payer sa part. Votre plafond reste secret.",
  "deps/extra/data_table/data_table.Say.table_search: Search": "Rechercher",
  "deps/extra/data_table/data_table.Say.table_filter: Filter by {column}": "Filtrer par {column}",
  "deps/extra/data_table/data_table.Say.table_filter_in_use: Filter by {column} ({count, number})": "Filtrer par {column} ({count, number})",
  "deps/extra/data_table/data_table.Say.table_yes: Yes": "Oui",
  "deps/extra/data_table/data_table.Say.table_no: No": "Non",
  "deps/extra/data_table/data_table.Say.table_number: {n, number}": "{n, number}",
  "deps/extra/data_table/data_table.Say.table_reset: Reset": "Réinitialiser",
  "deps/extra/data_table/data_table.Say.table_columns: Columns": "Colonnes",
  "deps/extra/data_table/data_table.Say.table_resize: Resize {column}": "Redimensionner {column}",
  "deps/extra/data_table/data_table.Say.table_sort: Sort by": "Trier par",
  "deps/extra/data_table/data_table.Say.table_unsorted: Default order": "Ordre par défaut",
  "deps/extra/data_table/data_table.Say.table_ascending: {column}, ascending": "{column}, croissant",
  "deps/extra/data_table/data_table.Say.table_descending: {column}, descending": "{column}, décroissant",
  "deps/extra/data_table/data_table.Say.table_sort_rank: {column}, sort {rank, number}": "{column}, tri {rank, number}",
  "deps/extra/data_table/data_table.Say.table_blank: (blank)": "(vide)",
  "deps/extra/data_table/data_table.Say.table_loading: Loading…": "Chargement…",
  "deps/extra/data_table/data_table.Say.table_no_rows: Nothing here yet": "Rien pour le moment",
  "deps/extra/data_table/data_table.Say.table_no_matches: No results": "Aucun résultat",
  "deps/extra/data_table/data_table.Say.table_no_matches_hint: Try other words, or fewer filters.": "Essayez d’autres mots, ou moins de filtres.",
  "deps/extra/data_table/data_table.Say.table_clear_filters: Clear filters": "Effacer les filtres",
  "deps/extra/data_table/data_table.Say.table_select_row: Select {row}": "Sélectionner {row}",
  "deps/extra/data_table/data_table.Say.table_select_page: Select all rows shown": "Sélectionner les lignes affichées",
  "deps/extra/data_table/data_table.Say.table_select_all: Select all {total, number}": "Tout sélectionner ({total, number})",
  "deps/extra/data_table/data_table.Say.table_selected: {count, number} of {total, number} selected": "Sélection : {count, number} sur {total, number}",
  "deps/extra/data_table/data_table.Say.table_clear_selection: Clear selection": "Effacer la sélection",
  "deps/extra/data_table/data_table.Say.table_showing: {first, number}–{last, number} of {total, number}": "{first, number}–{last, number} sur {total, number}",
  "deps/extra/data_table/data_table.Say.table_page_size: Rows per page": "Lignes par page",
  "deps/extra/data_table/pagination.Say.pagination_pages: Pages": "Pages",
  "deps/extra/data_table/pagination.Say.pagination_page: Page {page, number}": "Page {page, number}",
  "deps/extra/data_table/pagination.Say.pagination_number: {page, number}": "{page, number}",
  "deps/extra/data_table/pagination.Say.pagination_previous: Previous page": "Page précédente",
  "deps/extra/data_table/pagination.Say.pagination_next: Next page": "Page suivante",
  "document: Neighbors Share the Tanker": "La vidange entre voisins",
  "text: This isn't valid.": "Ce n’est pas valide.",
  "text: Enter a whole number.": "Saisissez un nombre entier.",
  "text: Enter a date.": "Saisissez une date.",
  "text: Choose one of the options.": "Choisissez une des options.",
  "text: Part of this form may not have loaded. Continue anyway?": "Une partie du formulaire n’est peut-être pas chargée. Continuer quand même ?",
  "text: This form hasn't finished loading. Please try again.": "Ce formulaire n’a pas fini de se charger. Réessayez.",
  "text: Keep mine": "Garder ma version",
  "text: Use theirs": "Prendre l’autre version",
  "text: This changed while you were editing.": "Ceci a changé pendant votre saisie.",
  "text: Done": "Terminé",
  "text: This page changed before you could answer “{text}”": "La page a changé avant votre réponse à « {text} »",
  "text: Signing out. Please keep this page open while your changes are sent.": "Déconnexion en cours. Gardez cette page ouverte pendant l’envoi de vos changements.",
  "text: You're signed out on this device. Waiting for the server.": "La session est fermée sur cet appareil. En attente du serveur.",
  "text: There's nothing at this address.": "Il n’y a rien à cette adresse.",
  "text: That wasn't saved, because the server can't be reached. Please try again.": "Rien n’a été enregistré, car le serveur est injoignable. Réessayez.",
  "text: Something wasn't saved, because you were being signed in or out. Please try again.": "Un changement n’a pas été enregistré, à cause d’une connexion ou d’une déconnexion en cours. Réessayez.",
  "text: {reason} An earlier try may have been saved, so please check.": "{reason} Un essai précédent a peut-être été enregistré : vérifiez.",
  "text: Part of it may have been done, so please check.": "Une partie a peut-être été faite : vérifiez.",
  "text: That wasn't saved, because this has changed since you opened it. Please check it and try again.": "Rien n’a été enregistré, car ceci a changé depuis son ouverture. Vérifiez, puis réessayez.",
  "text: A change wasn't kept, because its item has been closed, replaced or removed.": "Un changement n’a pas été gardé, car son élément a été fermé, remplacé ou supprimé.",
  "text: Waiting for the server. Please keep this page open.": "En attente du serveur. Gardez cette page ouverte.",
  "text: This page couldn't be brought up to date. It will keep trying.": "Cette page n’a pas pu être mise à jour. Elle va réessayer.",
  "text: It will keep trying.": "Elle va réessayer.",
  "text: That was saved, but this page couldn't be brought up to date. {reason}": "C’est enregistré, mais cette page n’a pas pu être mise à jour. {reason}",
  "text: A change made by the previous account may or may not have been saved.": "Un changement fait par le compte précédent n’a peut-être pas été enregistré.",
  "text: Your last change may not have been saved before you left. Please check.": "Votre dernier changement n’a peut-être pas été enregistré avant votre départ. Vérifiez.",
  "text: Your last change wasn't saved before you left.": "Votre dernier changement n’a pas été enregistré avant votre départ.",
  "text: There have been too many tries. Please wait a while, and try again.": "Il y a eu trop d’essais. Attendez un peu, puis réessayez.",
  "text: Your earlier try was saved, so this one wasn't sent. Please check.": "Votre essai précédent a été enregistré, donc celui-ci n’a pas été envoyé. Vérifiez.",
  "text: Your earlier try may have been saved, so this one wasn't sent. Please check, and try again if you still need to.": "Votre essai précédent a peut-être été enregistré, donc celui-ci n’a pas été envoyé. Vérifiez, et réessayez au besoin.",
  "text: That didn't get through, and wasn't saved. Please try again.": "L’envoi a échoué, et rien n’a été enregistré. Réessayez.",
  "text: This page is out of date. Please reload it.": "Cette page n’est plus à jour. Rechargez-la.",
  "text: That was saved, but this page is out of date. Please reload it.": "C’est enregistré, mais cette page n’est plus à jour. Rechargez-la.",
  "text: That was saved, but the server's reply was lost. Please reload the page.": "C’est enregistré, mais la réponse du serveur s’est perdue. Rechargez la page.",
  "text: The server isn't answering, so your change may not have been saved. This page will keep checking.": "Le serveur ne répond pas : votre changement n’est peut-être pas enregistré. Cette page continue de vérifier.",
  "text: The change that this page was checking on was saved after all.": "Le changement en cours de vérification a bien été enregistré.",
  "text: That was the same as your earlier try, so it's been saved only once.": "C’était identique à votre essai précédent, et ce n’est enregistré qu’une fois.",
  "text: The server refused to sign you out, so you may still be signed in.": "Le serveur a refusé la déconnexion : votre session est peut-être encore ouverte.",
  "text: The server didn't answer. Please try again.": "Le serveur n’a pas répondu. Réessayez.",
  "text: You're signed in now. Please try again.": "Votre session est ouverte. Réessayez.",
  "text: Enter the year in full.": "Saisissez l’année en entier.",
  "text: Dismiss": "Fermer",
  "text: This page has changed, and your text may not have been saved. You had typed: “{text}”": "Cette page a changé, et votre texte n’est peut-être pas enregistré. Vous aviez saisi : « {text} »",
  "text: This page changed as it loaded, so nothing was done. Please try again.": "Cette page a changé en se chargeant, et rien n’a été fait. Réessayez.",
  "text: Some of what you typed was missed while the form was busy. Please check the form before you send it.": "Une partie de votre saisie s’est perdue pendant l’envoi. Vérifiez le formulaire avant de l’envoyer.",
  "text: The form was busy, so it didn't take what you typed: “{text}”": "Le formulaire était occupé, et n’a pas pris votre saisie : « {text} »",
  "text: The form was busy, so your last press didn't count.": "Le formulaire était occupé, et votre dernier appui n’a pas compté.",
  "text: That could be two numbers. Write {whole} or {decimal}.": "Ce nombre est ambigu. Écrivez {whole} ou {decimal}.",
  "text: This is required.": "Ce champ est obligatoire.",
  "text: Some changes haven't been saved. Sign out anyway?": "Des changements ne sont pas enregistrés. Se déconnecter quand même ?",
  "text: That changed just as you pressed it, so nothing was done. Please check it and press again.": "Ceci a changé au moment de votre appui, et rien n’a été fait. Vérifiez, puis appuyez de nouveau.",
  "text: This changed to “{text}” while you were editing.": "Ceci est devenu « {text} » pendant votre saisie.",
  "text: Please sign in.": "Veuillez vous connecter.",
  "text: The server refused that.": "Le serveur a refusé.",
  "text: Something went wrong.": "Une erreur s’est produite.",
  "text: The server can't be reached. Please try again.": "Le serveur est injoignable. Réessayez.",
  "text: This may or may not have been saved. Please check.": "Ce n’est peut-être pas enregistré. Vérifiez.",
  "text: This page did not load fully.": "Cette page ne s’est pas chargée entièrement.",
  "text: Reload": "Recharger",
  "text: (what you haven't saved will be lost)": "(ce qui n’est pas enregistré sera perdu)",
  "text: What you had typed here has been put back.": "Ce que vous aviez saisi ici a été remis.",
  "text: Enter a name of up to 100 characters.": "Saisissez un nom de 100 caractères au plus.",
  "text: Enter an address of up to 200 characters.": "Saisissez une adresse de 200 caractères au plus.",
  "text: Enter a volume from 100 to 100,000 liters. 1 m³ is 1,000 liters.": "Saisissez un volume de 100 à 100 000 litres. 1 m³ fait 1 000 litres.",
  "text: Enter an amount from 1 to 10,000,000 francs.": "Saisissez un montant de 1 à 10 000 000 francs.",
  "text: Enter a phone number, such as 77 123 45 67.": "Saisissez un numéro de téléphone, comme 77 123 45 67.",
  "text: Enter one phone number only, of up to 15 digits.": "Saisissez un seul numéro, de 15 chiffres au plus.",
  "text: Cancel": "Annuler",
  "text: OK": "OK",
  "text: Notifications": "Notifications",
  "text: This browser is too old for this page, so parts of it may not work.": "Ce navigateur est trop ancien : une partie de cette page risque de ne pas fonctionner.",
  "text: A confirmed trip has {volume} liters. Mark it as done or cancel it first.": "Une tournée confirmée compte {volume} litres. Terminez-la ou annulez-la d’abord.",
  "text: A household has withdrawn. Review the new shares before you confirm.": "Un ménage s’est retiré. Revoyez les nouvelles parts avant de confirmer.",
  "text: A household in this load can't afford its share.": "Un ménage de ce chargement ne peut pas payer sa part.",
  "text: A household in this load has a disabled account. Set it aside first.": "Un ménage de ce chargement a un compte désactivé. Mettez-le d’abord de côté.",
  "text: A password has to be 1 to 4,096 bytes.": "Un mot de passe doit faire de 1 à 4 096 octets.",
  "text: A service that this site needs isn't available. Please try again.": "Un service nécessaire à ce site est indisponible. Réessayez.",
  "text: An operator's account can't make a request.": "Un compte de vidangeur ne peut pas faire de demande.",
  "text: Choose a day in the next 90 days.": "Choisissez un jour dans les 90 prochains jours.",
  "text: Enter the truck's capacity and price.": "Saisissez la capacité et le prix du camion.",
  "text: Sign in again first.": "Reconnectez-vous d’abord.",
  "text: Someone has paid for this trip. Pay them back, and untick them first.": "Quelqu’un a payé cette tournée. Remboursez-le, puis décochez son paiement.",
  "text: That account has been disabled.": "Ce compte a été désactivé.",
  "text: That account needs a code to sign in, and this page can't take one.": "Ce compte demande un code de connexion, que cette page ne prend pas.",
  "text: That code is wrong or has expired.": "Ce code est faux ou a expiré.",
  "text: That day has already passed.": "Ce jour est déjà passé.",
  "text: That didn't go through, because this has changed since you saw it. Please check it and try again.": "Rien n’a été fait, car ceci a changé depuis que vous l’avez vu. Vérifiez, puis réessayez.",
  "text: That email address already has an account. If it's yours, sign in.": "Cet e-mail a déjà un compte. Si c’est le vôtre, connectez-vous.",
  "text: That household isn't on this trip.": "Ce ménage n’est pas dans cette tournée.",
  "text: That isn't a valid email address.": "Cet e-mail n’est pas valide.",
  "text: That isn't a valid name or email address.": "Ce nom ou cet e-mail n’est pas valide.",
  "text: That isn't your current password.": "Ce n’est pas votre mot de passe actuel.",
  "text: That isn't your password.": "Ce n’est pas votre mot de passe.",
  "text: That name or email address already has an account.": "Ce nom ou cet e-mail a déjà un compte.",
  "text: That name or email address already has an account. If it's yours, sign in.": "Ce nom ou cet e-mail a déjà un compte. Si c’est le vôtre, connectez-vous.",
  "text: That password is too common.": "Ce mot de passe est trop courant.",
  "text: That reason can't be chosen.": "Cette raison ne peut pas être choisie.",
  "text: That request has been confirmed.": "Cette demande a été confirmée.",
  "text: That request has been withdrawn.": "Cette demande a été retirée.",
  "text: That trip has been canceled.": "Cette tournée a été annulée.",
  "text: That trip is already done.": "Cette tournée est déjà terminée.",
  "text: The password can't be the name that you sign in with.": "Le mot de passe ne peut pas être votre identifiant.",
  "text: The password is too long. It can be at most {count} bytes.": "Le mot de passe est trop long : {count} octets au plus.",
  "text: The password is too long. It can have at most {count} characters.": "Le mot de passe est trop long : {count} caractères au plus.",
  "text: The password is too short. It needs at least {count} characters.": "Le mot de passe est trop court : {count} caractères au moins.",
  "text: The shares have changed again. Look at them once more.": "Les parts ont encore changé. Revoyez-les une fois de plus.",
  "text: The truck holds only {capacity} liters.": "Le camion ne contient que {capacity} litres.",
  "text: There have been too many attempts. Try again later.": "Il y a eu trop de tentatives. Réessayez plus tard.",
  "text: This household's account is disabled. Enable it first, under People.": "Le compte de ce ménage est désactivé. Réactivez-le d’abord, dans Comptes.",
  "text: This household has a request that isn't finished. As an operator or an admin, it could find its neighbors' limits. Wait until it withdraws or its trip is done.": "Ce ménage a une demande en cours. Comme vidangeur ou administrateur, il pourrait trouver les plafonds de ses voisins. Attendez qu’il se retire ou que sa tournée soit terminée.",
  "text: This household is no longer asking to come back.": "Ce ménage ne demande plus à revenir.",
  "text: This household's share isn't over its limit.": "La part de ce ménage ne dépasse pas son plafond.",
  "text: This link has been used or has expired.": "Ce lien a déjà servi ou a expiré.",
  "text: This load has changed since you saw it. Look at it again before you confirm.": "Ce chargement a changé depuis que vous l’avez vu. Revoyez-le avant de confirmer.",
  "text: This site can't send email yet.": "Ce site ne peut pas encore envoyer d’e-mail.",
  "text: This site has no room to save that. Please try again later.": "Ce site n’a plus de place pour l’enregistrer. Réessayez plus tard.",
  "text: This trip's day hasn't come yet. If it went early, move it to today first.": "Le jour de cette tournée n’est pas arrivé. Si elle a été avancée, mettez-la d’abord à aujourd’hui.",
  "text: Those details don't match an account.": "Ces identifiants ne correspondent à aucun compte.",
  "text: You already have a request.": "Vous avez déjà une demande.",
  "text: You aren't allowed to do that.": "Vous n’avez pas le droit de faire cela.",
  "text: You don't have enough storage left for that.": "Il ne vous reste pas assez d’espace pour cela.",
  "text: You sign in with your organization's account, so you can't add another way to sign in.": "Vous vous connectez avec le compte de votre organisation, et ne pouvez pas ajouter d’autre moyen.",
  "text: You've already been invited. To choose a password, open the link in your invitation. If that's lost or has expired, ask to be invited again.": "Vous avez déjà une invitation. Pour choisir un mot de passe, ouvrez son lien. S’il est perdu ou a expiré, demandez-en une autre.",
  "text: Your account has been created. Please sign in.": "Votre compte a été créé. Connectez-vous.",
  "text: Your changes couldn't be saved on this device.": "Vos changements n’ont pas pu être enregistrés sur cet appareil.",
  "text: Your trip has been confirmed. To change anything, call the operator.": "Votre tournée est confirmée. Pour tout changement, appelez le vidangeur."
}
