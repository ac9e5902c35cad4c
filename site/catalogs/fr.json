{
  "deps/extra/data_table/data_table.Say.table_ascending: {column}, ascending": "{column}, croissant",
  "deps/extra/data_table/data_table.Say.table_blank: (blank)": "(vide)",
  "deps/extra/data_table/data_table.Say.table_clear_filters: Clear filters": "Effacer les filtres",
  "deps/extra/data_table/data_table.Say.table_clear_selection: Clear selection": "Effacer la sélection",
  "deps/extra/data_table/data_table.Say.table_columns: Columns": "Colonnes",
  "deps/extra/data_table/data_table.Say.table_descending: {column}, descending": "{column}, décroissant",
  "deps/extra/data_table/data_table.Say.table_filter: Filter by {column}": "Filtrer par {column}",
  "deps/extra/data_table/data_table.Say.table_filter_in_use: Filter by {column} ({count, number})": "Filtrer par {column} ({count, number})",
  "deps/extra/data_table/data_table.Say.table_loading: Loading…": "Chargement…",
  "deps/extra/data_table/data_table.Say.table_no: No": "Non",
  "deps/extra/data_table/data_table.Say.table_no_matches: No results": "Aucun résultat",
  "deps/extra/data_table/data_table.Say.table_no_matches_hint: Try other words, or fewer filters.": "Essayez d’autres mots, ou moins de filtres.",
  "deps/extra/data_table/data_table.Say.table_no_rows: Nothing here yet": "Rien pour le moment",
  "deps/extra/data_table/data_table.Say.table_number: {n, number}": "{n, number}",
  "deps/extra/data_table/data_table.Say.table_page_size: Rows per page": "Lignes par page",
  "deps/extra/data_table/data_table.Say.table_reset: Reset": "Réinitialiser",
  "deps/extra/data_table/data_table.Say.table_resize: Resize {column}": "Redimensionner {column}",
  "deps/extra/data_table/data_table.Say.table_search: Search": "Rechercher",
  "deps/extra/data_table/data_table.Say.table_select_all: Select all {total, number}": "Sélectionner les {total, number}",
  "deps/extra/data_table/data_table.Say.table_select_page: Select all rows shown": "Sélectionner les lignes affichées",
  "deps/extra/data_table/data_table.Say.table_select_row: Select {row}": "Sélectionner {row}",
  "deps/extra/data_table/data_table.Say.table_selected: {count, number} of {total, number} selected": "Sélection : {count, number} sur {total, number}",
  "deps/extra/data_table/data_table.Say.table_showing: {first, number}–{last, number} of {total, number}": "{first, number}–{last, number} sur {total, number}",
  "deps/extra/data_table/data_table.Say.table_sort: Sort by": "Trier par",
  "deps/extra/data_table/data_table.Say.table_sort_rank: {column}, sort {rank, number}": "{column}, tri {rank, number}",
  "deps/extra/data_table/data_table.Say.table_unsorted: Default order": "Ordre habituel",
  "deps/extra/data_table/data_table.Say.table_yes: Yes": "Oui",
  "deps/extra/data_table/pagination.Say.pagination_next: Next page": "Page suivante",
  "deps/extra/data_table/pagination.Say.pagination_number: {page, number}": "{page, number}",
  "deps/extra/data_table/pagination.Say.pagination_page: Page {page, number}": "Page {page, number}",
  "deps/extra/data_table/pagination.Say.pagination_pages: Pages": "Pages",
  "deps/extra/data_table/pagination.Say.pagination_previous: Previous page": "Page précédente",
  "document: Catch News": "Nouvelles de pêche",
  "site/src/account_screen.Say.change: Change password": "Changer le mot de passe",
  "site/src/account_screen.Say.changed: Your password has been changed.": "Votre mot de passe a été changé.",
  "site/src/account_screen.Say.new_password: New password": "Nouveau mot de passe",
  "site/src/account_screen.Say.old_password: Current password": "Mot de passe actuel",
  "site/src/account_screen.Say.people: People": "Membres",
  "site/src/account_screen.Say.sign_out: Sign out": "Se déconnecter",
  "site/src/account_screen.Say.title: Your account": "Votre compte",
  "site/src/app.Say.back: Back to the news": "Retour aux nouvelles",
  "site/src/chart.Say.coast: Coast": "Côte",
  "site/src/correction_screen.Say.accept_withdraw: Withdraw report": "Retirer la déclaration",
  "site/src/correction_screen.Say.ask_withdraw: Withdraw this report?": "Retirer cette déclaration ?",
  "site/src/correction_screen.Say.cancel: Cancel": "Annuler",
  "site/src/correction_screen.Say.save: Save": "Enregistrer",
  "site/src/correction_screen.Say.title: Correct a report": "Corriger une déclaration",
  "site/src/correction_screen.Say.withdraw: Withdraw": "Retirer",
  "site/src/correction_screen.Say.withdraw_detail: It's taken out of your logbook and of the day's totals.": "Elle disparaît de votre carnet et des totaux de la journée.",
  "site/src/fleet_dialogs.Say.add_skipper: Add skipper": "Ajouter le capitaine",
  "site/src/fleet_dialogs.Say.choose: Choose a member": "Choisissez un membre",
  "site/src/fleet_dialogs.Say.invite: Invite someone new": "Inviter une autre personne",
  "site/src/fleet_dialogs.Say.member: Member": "Membre",
  "site/src/fleet_dialogs.Say.name: Boat's name": "Nom de la pirogue",
  "site/src/fleet_dialogs.Say.only_free: Only members who have no boat are listed.": "Seuls les membres sans pirogue sont proposés.",
  "site/src/fleet_dialogs.Say.rename: Rename {boat}": "Renommer {boat}",
  "site/src/fleet_dialogs.Say.skipper_for: A skipper for {boat}": "Un capitaine pour {boat}",
  "site/src/fleet_screen.Say.accept_remove: Remove boat": "Supprimer la pirogue",
  "site/src/fleet_screen.Say.add: Add boat": "Ajouter",
  "site/src/fleet_screen.Say.add_skipper: Add a skipper": "Ajouter un capitaine",
  "site/src/fleet_screen.Say.add_skipper_to: Add a skipper to {boat}": "Ajouter un capitaine à {boat}",
  "site/src/fleet_screen.Say.ask_remove: Remove {boat}?": "Supprimer {boat} ?",
  "site/src/fleet_screen.Say.boat_count: {count, plural, =0 {No boats} one {# boat} other {# boats}} in the cooperative": "{count, plural, =0 {Aucune pirogue} one {# pirogue} other {# pirogues}} dans la coopérative",
  "site/src/fleet_screen.Say.new_name: New boat's name": "Nom de la nouvelle pirogue",
  "site/src/fleet_screen.Say.no_boats: No boats are listed yet.": "Aucune pirogue n’est encore inscrite.",
  "site/src/fleet_screen.Say.no_skipper: No skipper": "Aucun capitaine",
  "site/src/fleet_screen.Say.options: Options for {boat}": "Options pour {boat}",
  "site/src/fleet_screen.Say.remove: Remove": "Supprimer",
  "site/src/fleet_screen.Say.remove_detail: Its past reports still count.": "Ses déclarations passées comptent toujours.",
  "site/src/fleet_screen.Say.rename: Rename": "Renommer",
  "site/src/fleet_screen.Say.take_off: Take {skipper} off {boat}": "Retirer {skipper} de {boat}",
  "site/src/fleet_screen.Say.title: The fleet": "La flotte",
  "site/src/how_screen.Say.back: Back to the news": "Retour aux nouvelles",
  "site/src/how_screen.Say.clear: Clear the sea": "Vider la mer",
  "site/src/how_screen.Say.explanation: Squares are grouped four at a time, and widened to eight or sixteen until enough different boats are inside. Whatever still falls short is withheld. Try it on this made-up day, where each boat lands 100 kg.": "Les cases sont groupées par quatre, puis par huit ou seize, jusqu’à réunir assez de pirogues différentes. Ce qui reste en dessous n’est pas publié. Essayez sur cette journée imaginaire, où chaque pirogue débarque 100 kg.",
  "site/src/how_screen.Say.least_boats: Fewest boats in an area: {boats}": "Minimum de pirogues par zone : {boats}",
  "site/src/how_screen.Say.outcome: {published, number} kg published, {withheld, number} kg withheld.": "{published, number} kg publiés, {withheld, number} kg non publiés.",
  "site/src/how_screen.Say.reported: What skippers report": "Ce que déclarent les capitaines",
  "site/src/how_screen.Say.reported_hint: Tap a square to add a boat. A fourth tap empties it.": "Touchez une case pour ajouter une pirogue. La quatrième fois la vide.",
  "site/src/how_screen.Say.shared: What members see": "Ce que voient les membres",
  "site/src/how_screen.Say.square: {name}, {boats, plural, =0 {no boats} one {# boat} other {# boats}}": "{name}, {boats, plural, =0 {aucune pirogue} one {# pirogue} other {# pirogues}}",
  "site/src/how_screen.Say.title: How your spot stays yours": "Comment votre coin reste secret",
  "site/src/layout.Say.account: Your account": "Votre compte",
  "site/src/layout.Say.app_name: Catch News": "Nouvelles de pêche",
  "site/src/layout.Say.fleet: Fleet": "Flotte",
  "site/src/layout.Say.logbook: Logbook": "Carnet",
  "site/src/layout.Say.news: News": "Nouvelles",
  "site/src/layout.Say.office: Office": "Bureau",
  "site/src/layout.Say.report: Report": "Déclarer",
  "site/src/layout.Say.sign_in_again: Sign in again": "Reconnectez-vous",
  "site/src/ledger_section.Say.boats: Boats": "Pirogues",
  "site/src/ledger_section.Say.by_species: By species": "Par espèce",
  "site/src/ledger_section.Say.day: Day": "Jour",
  "site/src/ledger_section.Say.download: Download": "Télécharger",
  "site/src/ledger_section.Say.in_all: In all": "En tout",
  "site/src/ledger_section.Say.in_kilos: {heading} (kg)": "{heading} (kg)",
  "site/src/ledger_section.Say.landed: Landed": "Débarqué",
  "site/src/ledger_section.Say.late: Late": "En retard",
  "site/src/ledger_section.Say.late_is_other: “Other” includes the late weight, since a late catch's species is private.": "« Autre » comprend le poids en retard, car l’espèce d’une prise tardive reste confidentielle.",
  "site/src/ledger_section.Say.no_days: No day has been closed in this month.": "Aucune journée clôturée pour ce mois.",
  "site/src/ledger_section.Say.not_yet: Not yet": "Pas encore",
  "site/src/ledger_section.Say.published: Published": "Publié",
  "site/src/ledger_section.Say.reports: Reports": "Déclarations",
  "site/src/ledger_section.Say.species: Species": "Espèce",
  "site/src/ledger_section.Say.title: Closed days": "Journées clôturées",
  "site/src/ledger_section.Say.weight: Weight": "Poids",
  "site/src/ledger_section.Say.withheld: Withheld": "Non publié",
  "site/src/logbook_screen.Say.change_notice: Edit the notice for {day}": "Modifier l’avis du {day}",
  "site/src/logbook_screen.Say.correct: Edit": "Modifier",
  "site/src/logbook_screen.Say.correct_report: Edit {species} in {square}": "Modifier {species} en {square}",
  "site/src/logbook_screen.Say.day: Day": "Jour",
  "site/src/logbook_screen.Say.days_at_sea: Days at sea": "Jours en mer",
  "site/src/logbook_screen.Say.grounds: Kilograms in each of your squares": "Kilos dans chacune de vos cases",
  "site/src/logbook_screen.Say.kilos: Weight": "Poids",
  "site/src/logbook_screen.Say.late: Late": "En retard",
  "site/src/logbook_screen.Say.no_reports: You have no reports in this month.": "Vous n’avez aucune déclaration pour ce mois.",
  "site/src/logbook_screen.Say.not_yet: Not yet": "Pas encore",
  "site/src/logbook_screen.Say.notices: Days with nothing to report": "Jours sans rien à déclarer",
  "site/src/logbook_screen.Say.outcome: Shared as": "Zone publiée",
  "site/src/logbook_screen.Say.private: Only you can see this page.": "Personne d’autre ne peut voir cette page.",
  "site/src/logbook_screen.Say.report: Report a catch": "Déclarer une prise",
  "site/src/logbook_screen.Say.reports: Your reports": "Vos déclarations",
  "site/src/logbook_screen.Say.species: Species": "Espèce",
  "site/src/logbook_screen.Say.square: Square": "Case",
  "site/src/logbook_screen.Say.title: Your logbook": "Votre carnet",
  "site/src/month_picker.Say.earlier: Earlier month": "Mois précédent",
  "site/src/month_picker.Say.later: Later month": "Mois suivant",
  "site/src/news_screen.Say.all_species: The weights are for all species together.": "Les poids comptent toutes les espèces ensemble.",
  "site/src/news_screen.Say.all_withheld: Too few boats fished near each other for any area to be shared.": "Trop peu de pirogues ont pêché les unes près des autres pour publier une zone.",
  "site/src/news_screen.Say.blanks: Each area draws on at least {boats} boats. A blank square may have been fished by fewer, or by nobody.": "Chaque zone réunit au moins {boats} pirogues. Une case vide a pu être pêchée par moins de pirogues, ou par aucune.",
  "site/src/news_screen.Say.how: How your spot stays yours": "Comment votre coin reste secret",
  "site/src/news_screen.Say.map: Published areas": "Zones publiées",
  "site/src/news_screen.Say.mixed: Mixed catch": "Prises variées",
  "site/src/news_screen.Say.my_square: Your square, {square}": "Votre case, {square}",
  "site/src/news_screen.Say.no_news: There's no news yet. It comes when the secretary closes a day.": "Pas encore de nouvelles. Elles arrivent quand le secrétariat clôture une journée.",
  "site/src/news_screen.Say.per_boat: {boats} boats, about {kilos, number} kg each": "{boats} pirogues, env. {kilos, number} kg chacune",
  "site/src/news_screen.Say.published: {kilos, number} kg in {areas, plural, one {# area} other {# areas}}": "{kilos, number} kg dans {areas, plural, one {# zone} other {# zones}}",
  "site/src/news_screen.Say.show_mine: Show my squares": "Afficher mes cases",
  "site/src/news_screen.Say.title: Where the fish ran": "Où le poisson a donné",
  "site/src/notice_screen.Say.for_day: {choice}, {day}": "{choice}, {day}",
  "site/src/notice_screen.Say.no_boat: Only skippers give notice. Ask the secretary to put you on a boat.": "Seuls les capitaines donnent un avis. Demandez au secrétariat de vous affecter à une pirogue.",
  "site/src/notice_screen.Say.other_boat: You were on another boat that day.": "Vous étiez sur une autre pirogue ce jour-là.",
  "site/src/notice_screen.Say.purpose: A notice tells the office that it needn't wait for your boat. Only you can see which kind you gave.": "Un avis dit au bureau de ne pas attendre votre pirogue. Personne d’autre ne voit lequel vous avez donné.",
  "site/src/notice_screen.Say.reported: You've reported a catch.": "Vous avez déclaré une prise.",
  "site/src/notice_screen.Say.take_back: Take back": "Retirer",
  "site/src/notice_screen.Say.title: Nothing to report": "Rien à déclarer",
  "site/src/office_screen.Say.accept_close: Close the day": "Clôturer la journée",
  "site/src/office_screen.Say.agreement: The agreed number": "Le nombre convenu",
  "site/src/office_screen.Say.agreement_hint: A higher number hides boats better, but gives wider areas and withholds more. With 2, each of the pair can work out the other's catch. Lowering it doesn't affect a day whose reports were promised more.": "Un nombre plus élevé cache mieux les pirogues, mais élargit les zones et publie moins. À 2, chacune peut déduire la prise de l’autre. Le baisser ne change rien pour une journée dont les déclarations ont reçu une promesse plus forte.",
  "site/src/office_screen.Say.ask_close: Close {day} for good?": "Clôturer définitivement le {day} ?",
  "site/src/office_screen.Say.close: Close and publish": "Clôturer et publier",
  "site/src/office_screen.Say.close_day: Close {day}": "Clôturer le {day}",
  "site/src/office_screen.Say.close_detail: Its areas are published at once. Catches that come later will be left out of the news, and its reports can't be corrected afterward.": "Ses zones sont publiées aussitôt. Les prises déclarées plus tard ne figureront pas dans les nouvelles, et ses déclarations ne pourront plus être corrigées.",
  "site/src/office_screen.Say.closed: {day} has been closed, with {kilos, number} kg landed.": "La journée du {day} est clôturée. Poids débarqué : {kilos, number} kg.",
  "site/src/office_screen.Say.from_boats: {reports, plural, one {# report} other {# reports}} from {boats, plural, one {# boat} other {# boats}}": "{reports, plural, one {# déclaration} other {# déclarations}} de {boats, plural, one {# pirogue} other {# pirogues}}",
  "site/src/office_screen.Say.least_boats: Fewest boats in an area": "Minimum de pirogues par zone",
  "site/src/office_screen.Say.missing: {boats, plural, =0 {Every boat has been heard from.} one {# boat hasn't been heard from.} other {# boats haven't been heard from.}}": "{boats, plural, =0 {Toutes les pirogues ont répondu.} one {# pirogue n’a pas encore répondu.} other {# pirogues n’ont pas encore répondu.}}",
  "site/src/office_screen.Say.no_reports: No reports yet": "Pas encore de déclaration",
  "site/src/office_screen.Say.none_open: No reports are waiting.": "Aucune déclaration en attente.",
  "site/src/office_screen.Say.open_days: Days to close": "Journées à clôturer",
  "site/src/office_screen.Say.promised: Each area will draw on at least {boats} boats.": "Chaque zone réunira au moins {boats} pirogues.",
  "site/src/office_screen.Say.saved: The agreed number is now {boats}.": "Le nombre convenu est maintenant {boats}.",
  "site/src/office_screen.Say.title: The office": "Le bureau",
  "site/src/office_screen.Say.too_few: An area needs {boats} boats, so all of this would be withheld.": "Il faut {boats} pirogues par zone : rien ne serait publié.",
  "site/src/people_screen.Say.admin: Admin": "Admin",
  "site/src/people_screen.Say.admins_note: An admin can demote or disable any other admin, including you.": "Un admin peut rétrograder ou désactiver tout autre admin, y compris vous.",
  "site/src/people_screen.Say.boat: Boat": "Pirogue",
  "site/src/people_screen.Say.change_role: Change role to {role}": "Donner le rôle {role}",
  "site/src/people_screen.Say.disable: Disable": "Désactiver",
  "site/src/people_screen.Say.disabled: Disabled": "Compte désactivé",
  "site/src/people_screen.Say.email: Email": "E-mail",
  "site/src/people_screen.Say.enable: Enable": "Réactiver",
  "site/src/people_screen.Say.invite: Invite": "Inviter",
  "site/src/people_screen.Say.invite_someone: Invite someone": "Inviter quelqu’un",
  "site/src/people_screen.Say.invited: Invited": "Invitation envoyée",
  "site/src/people_screen.Say.name: Name": "Nom",
  "site/src/people_screen.Say.options: Options": "Options",
  "site/src/people_screen.Say.options_for: Options for {email}": "Options pour {email}",
  "site/src/people_screen.Say.role: Role": "Rôle",
  "site/src/people_screen.Say.secretary: Secretary": "Secrétaire",
  "site/src/people_screen.Say.their_email: Their email": "Son e-mail",
  "site/src/people_screen.Say.their_name: Their name": "Son nom",
  "site/src/people_screen.Say.their_role: Their role": "Son rôle",
  "site/src/people_screen.Say.title: People": "Membres",
  "site/src/people_screen.Say.was_invited: The invitation is on its way. If they're a skipper, put them on a boat in the fleet.": "L’invitation est partie. Si c’est un capitaine, affectez-le à une pirogue de la flotte.",
  "site/src/people_screen.Say.withdraw: Withdraw invitation": "Retirer l’invitation",
  "site/src/report_fields.Say.kilos: How many kilograms?": "Combien de kilos ?",
  "site/src/report_fields.Say.parts: Bold lines mark the parts. You can report from at most 3 in a day.": "Les traits épais délimitent les secteurs. Vous pouvez déclarer dans 3 au plus par jour.",
  "site/src/report_fields.Say.species: What did you catch?": "Qu’avez-vous pêché ?",
  "site/src/report_fields.Say.square: Where? Only you will see this square.": "Où ? Personne d’autre ne verra cette case.",
  "site/src/report_fields.Say.squares: Squares": "Cases",
  "site/src/report_screen.Say.catch_in: {species} in {square}": "{species} en {square}",
  "site/src/report_screen.Say.choose_day: Choose the day of this catch.": "Choisissez le jour de cette prise.",
  "site/src/report_screen.Say.closed_day: {day} (closed)": "{day} (clôturé)",
  "site/src/report_screen.Say.date_changed: The date has changed. Choose the day of this catch.": "La date a changé. Choisissez le jour de cette prise.",
  "site/src/report_screen.Say.day: Day of the catch": "Jour de la prise",
  "site/src/report_screen.Say.for_boat: For {boat}. Send one report for each species and square.": "Pour {boat}. Envoyez une déclaration par espèce et par case.",
  "site/src/report_screen.Say.is_closed: That day has been closed, so this will be a late catch. It won't be in the news.": "Cette journée est clôturée : ce sera une prise tardive, qui ne figurera pas dans les nouvelles.",
  "site/src/report_screen.Say.late: Late": "En retard",
  "site/src/report_screen.Say.late_promise: Once the day's week is over, its weight is added to that day's late total in the secretary's ledger.": "Une fois la semaine de cette journée écoulée, son poids s’ajoute au total tardif du jour, dans le registre du secrétariat.",
  "site/src/report_screen.Say.no_boat: Only skippers report catches. Ask the secretary to put you on a boat.": "Seuls les capitaines déclarent des prises. Demandez au secrétariat de vous affecter à une pirogue.",
  "site/src/report_screen.Say.nothing: Nothing to report?": "Rien à déclarer ?",
  "site/src/report_screen.Say.other_boat: You were on another boat that day, so this report counts for that one.": "Vous étiez sur une autre pirogue ce jour-là, et cette déclaration compte pour elle.",
  "site/src/report_screen.Say.promise: Members only see your catch as part of a wider area that at least {boats} boats fished. Otherwise it's withheld from them. The office gets totals by day and by species, so it may be able to tell your catch and its area, but never your square.": "Les membres ne voient votre prise que dans une zone plus large, pêchée par au moins {boats} pirogues. Sinon, elle ne leur est pas montrée. Le secrétariat reçoit des totaux par jour et par espèce, et pourrait donc en déduire votre prise et sa zone, mais jamais votre case.",
  "site/src/report_screen.Say.replaces_notice: Sending this removes your notice for that day, “{kind}”.": "Cet envoi retire votre avis pour ce jour, « {kind} ».",
  "site/src/report_screen.Say.send: Send report": "Envoyer la déclaration",
  "site/src/report_screen.Say.sent: Your report for {day} has been sent.": "Votre déclaration du {day} a été envoyée.",
  "site/src/report_screen.Say.sent_for: Your reports for {day}": "Vos déclarations du {day}",
  "site/src/report_screen.Say.sent_late: {day} had been closed, so your catch was taken as late. It won't be in the news.": "La journée du {day} était clôturée : votre prise est enregistrée comme tardive. Elle ne figurera pas dans les nouvelles.",
  "site/src/report_screen.Say.title: Report a catch": "Déclarer une prise",
  "site/src/reset_screens.Say.back: Back": "Retour",
  "site/src/reset_screens.Say.choose: Choose a password": "Choisissez un mot de passe",
  "site/src/reset_screens.Say.forgot: Forgot your password?": "Mot de passe oublié ?",
  "site/src/reset_screens.Say.is_set: Your password has been set.": "Votre mot de passe est enregistré.",
  "site/src/reset_screens.Say.new_link: Get a new link": "Recevoir un nouveau lien",
  "site/src/reset_screens.Say.password: Password": "Mot de passe",
  "site/src/reset_screens.Say.send: Send a link": "Envoyer un lien",
  "site/src/reset_screens.Say.sent: If that address has an account, a link is on its way. We send at most one every ten minutes. If your invitation has expired, ask to be invited again.": "Si cette adresse a un compte, un lien est en route. Nous en envoyons au plus un toutes les dix minutes. Si votre invitation a expiré, demandez-en une nouvelle.",
  "site/src/reset_screens.Say.set: Set password": "Enregistrer le mot de passe",
  "site/src/reset_screens.Say.sign_in: Sign in with it": "Se connecter avec ce mot de passe",
  "site/src/shading.Say.from: {kilos, number}+": "{kilos, number}+",
  "site/src/shading.Say.legend: Kilograms in an area": "Kilos dans une zone",
  "site/src/shading.Say.under: Under {kilos, number}": "< {kilos, number}",
  "site/src/sign_in.Say.again: Sign in again": "Reconnectez-vous",
  "site/src/sign_in.Say.as_visitor: Continue as a visitor": "Continuer sans compte",
  "site/src/sign_in.Say.ended: Your session has ended.": "Votre session a pris fin.",
  "site/src/sign_in.Say.sign_in: Sign in": "Se connecter",
  "site/src/week_strip.Say.all: All species": "Toutes",
  "site/src/week_strip.Say.days: Days": "Jours",
  "site/src/week_strip.Say.earlier: Earlier days": "Jours précédents",
  "site/src/week_strip.Say.later: Later days": "Jours suivants",
  "site/src/week_strip.Say.species: Species": "Espèce",
  "site/src/welcome.Say.example: A made-up day": "Une journée imaginaire",
  "site/src/welcome.Say.headline: Share the news. Keep the spot.": "Partagez la nouvelle. Gardez le coin.",
  "site/src/welcome.Say.summary: Report your catch, and see where the cooperative found fish. Nobody else sees your square, not even the secretary.": "Déclarez votre prise et voyez où la coopérative a trouvé du poisson. Personne d’autre ne voit votre case, pas même le secrétariat.",
  "site/src/words.Say.barracuda: Barracuda": "Barracuda",
  "site/src/words.Say.boats: {count, plural, one {# boat} other {# boats}}": "{count, plural, one {# pirogue} other {# pirogues}}",
  "site/src/words.Say.bonga: Bonga shad": "Ethmalose",
  "site/src/words.Say.catfish: Sea catfish": "Mâchoiron",
  "site/src/words.Say.caught_nothing: Caught nothing": "Rien pêché",
  "site/src/words.Say.cutlassfish: Cutlassfish": "Ceinture",
  "site/src/words.Say.cuttlefish: Cuttlefish": "Seiche",
  "site/src/words.Say.grouper: White grouper": "Mérou blanc",
  "site/src/words.Say.grunt: Grunt": "Carpe blanche",
  "site/src/words.Say.horse_mackerel: Horse mackerel": "Chinchard",
  "site/src/words.Say.kilos: {count, number} kg": "{count, number} kg",
  "site/src/words.Say.mullet: Mullet": "Mulet",
  "site/src/words.Say.octopus: Octopus": "Poulpe",
  "site/src/words.Say.other: Other": "Autre",
  "site/src/words.Say.sardinella: Sardinella": "Sardinelle",
  "site/src/words.Say.stayed_ashore: Stayed ashore": "Resté à terre",
  "site/src/words.Say.today: Today, {day}": "Aujourd’hui, {day}",
  "text: (what you haven't saved will be lost)": "(ce qui n’est pas enregistré sera perdu)",
  "text: A catch has to be reported within a week.": "Une prise doit être déclarée dans les sept jours.",
  "text: A change made by the previous account may or may not have been saved.": "Une modification du compte précédent n’a peut-être pas été enregistrée.",
  "text: A change wasn't kept, because its item has been closed, replaced or removed.": "Une modification n’a pas été gardée, car son élément a été fermé, remplacé ou supprimé.",
  "text: A password has to be 1 to 4,096 bytes.": "Un mot de passe doit faire de 1 à 4 096 octets.",
  "text: A service that this site needs isn't available. Please try again.": "Un service nécessaire à ce site est indisponible. Réessayez.",
  "text: Another boat has that name.": "Une autre pirogue porte ce nom.",
  "text: Cancel": "Annuler",
  "text: Choose a number from 2 to 10.": "Choisissez un nombre de 2 à 10.",
  "text: Choose one of the options.": "Choisissez une des options.",
  "text: Dismiss": "Fermer",
  "text: Done": "Terminé",
  "text: Enter a name of up to 100 characters.": "Saisissez un nom de 100 caractères au plus.",
  "text: Enter a name of up to 40 characters.": "Saisissez un nom de 40 caractères au plus.",
  "text: Enter a whole number.": "Saisissez un nombre entier.",
  "text: Enter whole kilograms, from 1 to 30,000.": "Saisissez des kilos entiers, de 1 à 30 000.",
  "text: It will keep trying.": "Elle va réessayer.",
  "text: Keep mine": "Garder ma version",
  "text: Notifications": "Notifications",
  "text: OK": "OK",
  "text: Only skippers report catches. Ask the secretary to put you on a boat.": "Seuls les capitaines déclarent des prises. Demandez au secrétariat de vous affecter à une pirogue.",
  "text: Part of it may have been done, so please check.": "Une partie a peut-être été faite : vérifiez.",
  "text: Part of this form may not have loaded. Continue anyway?": "Ce formulaire n’est peut-être pas entièrement chargé. Continuer quand même ?",
  "text: Please sign in.": "Connectez-vous.",
  "text: Reload": "Recharger",
  "text: Sign in again first.": "Reconnectez-vous d’abord.",
  "text: Signing out. Please keep this page open while your changes are sent.": "Déconnexion. Gardez cette page ouverte pendant l’envoi de vos modifications.",
  "text: Some changes haven't been saved. Sign out anyway?": "Des modifications ne sont pas enregistrées. Se déconnecter quand même ?",
  "text: Some of what you typed was missed while the form was busy. Please check the form before you send it.": "Une partie de votre saisie a été perdue pendant l’envoi. Vérifiez le formulaire avant de l’envoyer.",
  "text: Something wasn't saved, because you were being signed in or out. Please try again.": "Une modification n’a pas été enregistrée pendant la connexion ou la déconnexion. Réessayez.",
  "text: Something went wrong.": "Une erreur s’est produite.",
  "text: Take its skippers off the boat first.": "Retirez d’abord ses capitaines.",
  "text: That account has been disabled.": "Ce compte a été désactivé.",
  "text: That account may be in use, so it can't be withdrawn.": "Ce compte est peut-être déjà utilisé, et l’invitation ne peut donc pas être retirée.",
  "text: That account needs a code to sign in, and this page can't take one.": "Ce compte demande un code de connexion, que cette page ne peut pas recevoir.",
  "text: That address is already invited, with another name or role. Its invitation must be withdrawn first.": "Cette adresse est déjà invitée, avec un autre nom ou un autre rôle. Son invitation doit d’abord être retirée.",
  "text: That boat has been removed.": "Cette pirogue a été supprimée.",
  "text: That changed just as you pressed it, so nothing was done. Please check it and press again.": "Cela a changé au moment où vous appuyiez, et rien n’a été fait. Vérifiez et appuyez de nouveau.",
  "text: That could be two numbers. Write {whole} or {decimal}.": "Ce nombre est ambigu. Écrivez {whole} ou {decimal}.",
  "text: That day has already been closed.": "Cette journée est déjà clôturée.",
  "text: That day has no reports to publish.": "Cette journée n’a aucune déclaration à publier.",
  "text: That day hasn't been closed, so it has no news.": "Cette journée n’est pas clôturée, et n’a donc pas de nouvelles.",
  "text: That day hasn't come yet.": "Ce jour n’est pas encore arrivé.",
  "text: That day's week is over, so this can't be added or changed.": "La semaine de cette journée est écoulée : on ne peut plus ajouter ni changer ceci.",
  "text: That didn't get through, and wasn't saved. Please try again.": "L’envoi a échoué et rien n’a été enregistré. Réessayez.",
  "text: That didn't go through, because this has changed since you saw it. Please check it and try again.": "Rien n’a été fait, car ceci a changé depuis que vous l’avez vu. Vérifiez et réessayez.",
  "text: That email address already has an account. If it's yours, sign in.": "Cette adresse a déjà un compte. Si c’est le vôtre, connectez-vous.",
  "text: That isn't a valid email address.": "Cette adresse e-mail n’est pas valide.",
  "text: That isn't a valid name or email address.": "Ce nom ou cette adresse e-mail n’est pas valide.",
  "text: That isn't your current password.": "Ce n’est pas votre mot de passe actuel.",
  "text: That isn't your password.": "Ce n’est pas votre mot de passe.",
  "text: That name or email address already has an account.": "Ce nom ou cette adresse a déjà un compte.",
  "text: That name or email address already has an account. If it's yours, sign in.": "Ce nom ou cette adresse a déjà un compte. Si c’est le vôtre, connectez-vous.",
  "text: That password is too common.": "Ce mot de passe est trop courant.",
  "text: That report isn't in your logbook.": "Cette déclaration n’est pas dans votre carnet.",
  "text: That was saved, but the server's reply was lost. Please reload the page.": "C’est enregistré, mais la réponse du serveur s’est perdue. Rechargez la page.",
  "text: That was saved, but this page couldn't be brought up to date. {reason}": "C’est enregistré, mais la page n’a pas pu être mise à jour. {reason}",
  "text: That was saved, but this page is out of date. Please reload it.": "C’est enregistré, mais cette page n’est plus à jour. Rechargez-la.",
  "text: That was the same as your earlier try, so it's been saved only once.": "C’était identique à votre essai précédent, et n’a donc été enregistré qu’une fois.",
  "text: That wasn't saved, because the server can't be reached. Please try again.": "Rien n’a été enregistré, car le serveur est injoignable. Réessayez.",
  "text: That wasn't saved, because this has changed since you opened it. Please check it and try again.": "Rien n’a été enregistré, car ceci a changé depuis que vous l’avez ouvert. Vérifiez et réessayez.",
  "text: That wasn't sent, because this page had the wrong date.": "Rien n’a été envoyé, car cette page affichait la mauvaise date.",
  "text: The agreed number of boats has just been lowered. Check it before you send again.": "Le nombre convenu de pirogues vient d’être baissé. Vérifiez-le avant de renvoyer.",
  "text: The change that this page was checking on was saved after all.": "La modification a finalement bien été enregistrée.",
  "text: The form was busy, so it didn't take what you typed: “{text}”": "Le formulaire était occupé et n’a pas pris votre saisie : « {text} »",
  "text: The form was busy, so your last press didn't count.": "Le formulaire était occupé : votre dernier appui n’a pas compté.",
  "text: The password is too long. It can be at most {count} bytes.": "Le mot de passe est trop long : {count} octets au plus.",
  "text: The password is too long. It can have at most {count} characters.": "Le mot de passe est trop long : {count} caractères au plus.",
  "text: The password is too short. It needs at least {count} characters.": "Le mot de passe est trop court : {count} caractères au moins.",
  "text: The secretary has closed that day with this report, so it can't be changed.": "Le secrétariat a clôturé cette journée avec cette déclaration : on ne peut plus la changer.",
  "text: The server can't be reached. Please try again.": "Le serveur est injoignable. Réessayez.",
  "text: The server didn't answer. Please try again.": "Le serveur n’a pas répondu. Réessayez.",
  "text: The server isn't answering, so your change may not have been saved. This page will keep checking.": "Le serveur ne répond pas : votre modification n’a peut-être pas été enregistrée. La page continue de vérifier.",
  "text: The server refused that.": "Le serveur a refusé.",
  "text: The server refused to sign you out, so you may still be signed in.": "Le serveur a refusé la déconnexion : votre session est peut-être encore ouverte.",
  "text: There have been too many attempts. Try again later.": "Il y a eu trop de tentatives. Réessayez plus tard.",
  "text: There have been too many tries. Please wait a while, and try again.": "Il y a eu trop d’essais. Patientez un peu, puis réessayez.",
  "text: There's nothing at this address.": "Il n’y a rien à cette adresse.",
  "text: There's nothing here.": "Il n’y a rien ici.",
  "text: They already skipper another boat.": "Cette personne est déjà capitaine d’une autre pirogue.",
  "text: They're no longer a member.": "Cette personne n’est plus membre.",
  "text: This browser is too old for this page, so parts of it may not work.": "Ce navigateur est trop ancien : une partie de la page peut ne pas fonctionner.",
  "text: This changed to “{text}” while you were editing.": "Ceci est devenu « {text} » pendant votre saisie.",
  "text: This changed while you were editing.": "Ceci a changé pendant votre saisie.",
  "text: This form hasn't finished loading. Please try again.": "Ce formulaire n’a pas fini de se charger. Réessayez.",
  "text: This is required.": "Ce champ est obligatoire.",
  "text: This isn't valid.": "Ce n’est pas valide.",
  "text: This link has been used or has expired.": "Ce lien a déjà servi ou a expiré.",
  "text: This may or may not have been saved. Please check.": "Ceci n’a peut-être pas été enregistré. Vérifiez.",
  "text: This page changed as it loaded, so nothing was done. Please try again.": "La page a changé pendant son chargement, et rien n’a été fait. Réessayez.",
  "text: This page changed before you could answer “{text}”": "La page a changé avant votre réponse à « {text} »",
  "text: This page couldn't be brought up to date. It will keep trying.": "La page n’a pas pu être mise à jour. Elle va réessayer.",
  "text: This page did not load fully.": "Cette page ne s’est pas entièrement chargée.",
  "text: This page has changed, and your text may not have been saved. You had typed: “{text}”": "La page a changé et votre texte n’a peut-être pas été enregistré. Vous aviez saisi : « {text} »",
  "text: This page is out of date. Please reload it.": "Cette page n’est plus à jour. Rechargez-la.",
  "text: This site can't send email yet.": "Ce site ne peut pas encore envoyer d’e-mails.",
  "text: This site has no room to save that. Please try again later.": "Ce site n’a plus de place pour enregistrer. Réessayez plus tard.",
  "text: Those details don't match an account.": "Ces identifiants ne correspondent à aucun compte.",
  "text: Use theirs": "Prendre l’autre version",
  "text: Waiting for the server. Please keep this page open.": "En attente du serveur. Gardez cette page ouverte.",
  "text: What you had typed here has been put back.": "Ce que vous aviez saisi ici a été rétabli.",
  "text: You aren't allowed to do that.": "Vous n’avez pas le droit de faire cela.",
  "text: You can report from at most 3 parts in a day. A part is 2 by 2 squares, such as A1–B2.": "Vous pouvez déclarer dans 3 secteurs au plus par jour. Un secteur fait 2 cases sur 2, comme A1–B2.",
  "text: You don't have enough storage left for that.": "Il ne vous reste pas assez d’espace.",
  "text: You don't have permission to do that.": "Vous n’avez pas le droit de faire cela.",
  "text: You need an invitation to join.": "Il faut une invitation pour s’inscrire.",
  "text: You sign in with your organization's account, so you can't add another way to sign in.": "Vous utilisez le compte de votre organisation, et ne pouvez pas ajouter d’autre mode de connexion.",
  "text: You typed {typed}, which this field would take for {value}.": "Vous avez saisi {typed}, que ce champ lirait comme {value}.",
  "text: You're signed in now. Please try again.": "Votre session est maintenant ouverte. Réessayez.",
  "text: You're signed out on this device. Waiting for the server.": "La session est fermée sur cet appareil. En attente du serveur.",
  "text: You've reported a catch for that day, so it can't have a notice.": "Vous avez déclaré une prise pour ce jour-là : il ne peut pas avoir d’avis.",
  "text: You've reported that day for another boat, and can count for only one.": "Vous avez déclaré ce jour-là pour une autre pirogue, et ne pouvez compter que pour une seule.",
  "text: You've reported that day for another boat. Withdraw those reports first.": "Vous avez déclaré ce jour-là pour une autre pirogue. Retirez d’abord ces déclarations.",
  "text: You've sent all 12 reports for that day, counting late catches.": "Vous avez envoyé vos 12 déclarations pour ce jour, prises tardives comprises.",
  "text: You've sent all 12 reports for that day. Correct one of them instead.": "Vous avez envoyé vos 12 déclarations pour ce jour. Corrigez plutôt l’une d’elles.",
  "text: Your earlier try may have been saved, so this one wasn't sent. Please check, and try again if you still need to.": "Votre essai précédent a peut-être été enregistré, donc celui-ci n’a pas été envoyé. Vérifiez, et réessayez au besoin.",
  "text: Your earlier try was saved, so this one wasn't sent. Please check.": "Votre essai précédent a été enregistré, donc celui-ci n’a pas été envoyé. Vérifiez.",
  "text: Your last change may not have been saved before you left. Please check.": "Votre dernière modification n’a peut-être pas été enregistrée avant votre départ. Vérifiez.",
  "text: Your last change wasn't saved before you left.": "Votre dernière modification n’a pas été enregistrée avant votre départ.",
  "text: {reason} An earlier try may have been saved, so please check.": "{reason} Un essai précédent a peut-être été enregistré : vérifiez."
}
