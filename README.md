# Neighbors Share the Tanker

Households in Dakar pool their septic tank emptying into shared truckloads, and divide each trip's price by volume. It's a web app with its own server, written in Stet, in French and English.

- **A household** enters its neighborhood, its volume and the most it can pay. It sees its share change as neighbors come and go, and then the day that the truck comes.
- **The operator** enters the truck's capacity and price, reviews the shares after a withdrawal, confirms loads, and ticks off payments on each trip's sheet.

NOTES.md has the rules, and the questions that the brief left open.

## Starting it

    ADMIN_EMAIL=you@example.com ADMIN_PASSWORD=… stet run --watch    # http://127.0.0.1:8081

Sign in with those details and enter the truck. Anyone else can join as a household, with a code that's mailed to them, or printed if no mail is set up. An admin makes others operators under People, and can demote or disable any other admin. The server also starts with no settings, but then has no operator. `stet run --watch` and the tests need Node 22.15 or later.

    stet prove --thorough
    stet test --thorough --scripts

## What's proved, and what's tested

Proved for every mutation, and checked again before each save (`State.rules` in src/state.stet):
- No confirmed share is over its household's limit. Neither the share nor the limit changes unless the trip is canceled.
- A trip has the capacity and the price that the truck had when it was confirmed. It takes only waiting requests, from one neighborhood, at the volumes that they gave.
- When a household withdraws and leaves neighbors waiting, nothing there is confirmed until an operator marks it as reviewed.
- Only a household changes its volume, limit and address. Only an operator sets the truck, sets a request aside or changes a trip.

Proved for the arithmetic (src/shares.stet and src/filling.stet):
- The shares add up to the price, and each is less than a franc from its part by volume.
- Placing tanks never overfills a load, and leaves out none that fits the truck. A tank only misses a load if those ahead of it left no room. That the line is in order of age, and that nobody is in it twice, is only tested.
- Each load is also checked as it's made: its volume is within its capacity, and its shares add up to its price.

Proved for privacy (src/secrecy.stet): changing a neighbor's limit changes nothing in a household's request, history or preview. That no other call gives a limit away, and that addresses reach only operators, is only tested. A confirmed load does show that everyone in it could afford their share.

Only tested: that a fair request or confirmation is accepted, that the operator confirms and reviews just the shares that they were shown, days and payments, races, crashes, lost replies, and everything on the page. The proofs take Stet's store on trust. No French speaker has read the French, the account emails are in English, and nobody from Dakar has checked the list of communes.

## Finding your way
- src/state.stet has the saved data and names its rules, and src/access.stet says who may see what. Loads aren't saved until they're confirmed: src/lines.stet works them out on each call.
- site/src/ has the screens, each with its own words, and site/catalogs/fr.json has the French. `stet build` lists what's untranslated.
- The page uses Stet's look, data tables, dialogs, menus and toasts. It leaves the combobox, since a phone's own select copes with 52 neighborhoods and groups them by department. The tanker is drawn by hand, as Stet has no part for it.

## Putting it online
Stet's pages are experimental, and `stet doc KNOWN.pages` lists their known bugs.

For a hosting service, run `stet release --verify --target x86_64-linux-gnu` and then `stet deploy docker`, which adds a Dockerfile and out/backup. Ship everything in out/, and give it these settings. `stet doc DEPLOY BACKUPS` has the rest.
- HOST=0.0.0.0 serves other machines, and PORT is 8080 by default. HOSTS lists the names that people call it by, separated by commas, such as notes.example.com or a router's nas.lan or nas.fritz.box. The server refuses any other, apart from an address or a local name such as localhost.
- STET_BEHIND_PROXY=https says that a proxy in front of it handles TLS. With no proxy, as on a local network, set it to `none`. Passwords and cookies then travel unencrypted.
- DATA is the folder that it saves in, which has to be on a disk that lasts. After the first start, set DATA_THERE=1, so that it won't start empty if that disk is missing. Back it up with `out/backup --from FOLDER --to NEW_FOLDER`, and never with cp.
- ADMIN_EMAIL and ADMIN_PASSWORD add an admin. Use an address that's yours, since its mail can reset the password. If no admin can sign in, a new address adds another.
- SMTP is the mail relay's HOST:PORT, and SMTP_LOGIN is user:password@HOST if it needs a login. MAIL_FROM is the sender's address, and SITE_URL is where a mail's links lead.
