# Neighbors Share the Tanker

Households in Dakar pool their septic tank emptying into shared truckloads, and divide each trip's price by volume. It's a web app with its own server, written in Stet, in French and English.

- **A household** enters its neighborhood, its volume and the most it can pay. It sees its share change as neighbors come and go, and then the day that the truck comes. While its share is over its limit, it's told how large a neighbor would bring it within, or that one wouldn't be enough. That goes by its own limit alone, so its load may still wait on someone else.
- **The operator** enters the truck's capacity and price, sets aside a request that holds up a load and decides whether it comes back, reviews the shares after a withdrawal, confirms loads, and ticks off payments on each trip's sheet.
- **When no load in a neighborhood can go,** the operator is offered one suggested load, of households that can afford a truck together. It's chosen from at most 12: the oldest whose tank fits the truck and whose limit covers their part of a full one. A group that needs a thirteenth isn't found.

A phone number has 7 to 15 digits, so a field takes one number only. NOTES.md has the other rules.

## What a suggestion gives away
Nobody is shown a neighbor's limit, but a suggestion depends on limits, so some things can be worked out.
- **An operator** learns that each member's limit covers its suggested share. They know the volumes, so they can also tell that any group which would have won has someone who can't afford it, and often who. "No group works" says that of every group of candidates. By setting requests aside, they can have other groups tried, and so narrow a limit without changing the price.
- **A household** learns nothing until a suggestion is confirmed. If it's then booked with other neighbors, or passed over, it can tell that no load in its neighborhood was affordable to all its members. So if it could afford its own share, someone else in its old load couldn't, and if there was only one, that neighbor's limit is below a share that it saw. It also learns that those on its trip can afford their shares, and may guess that an older neighbor was left out for its limit. It sees volumes and no names, but may recognize a neighbor by a volume, or when the truck comes.

## Starting it

    ADMIN_EMAIL=you@example.com ADMIN_PASSWORD=… stet run --watch    # http://127.0.0.1:8081

Sign in with those details and enter the truck. Anyone else can join as a household, with a code that's mailed to them, or printed if no mail is set up. An admin makes others operators under People, and can demote or disable any other admin. A household can't be promoted while it has an unfinished request. Anyone who was promoted with one in an earlier release keeps both role and request, and so could still find their neighbors' limits. The server also starts with no settings, but then has no operator. `stet run --watch` and the tests need Node 22.15 or later.

    stet prove --thorough
    stet test --thorough --scripts

## What's proved, and what's tested

**Proved for every mutation,** and checked again before each save (`State.rules` in src/state.stet):
- No confirmed share is over its household's limit. Neither the share nor the limit changes unless the trip is canceled.
- A trip is one of the loads that its neighborhood's line made when it was confirmed, or its suggestion then, with the truck's capacity and price at that time.
- A trip that came from a suggestion records just whom it passed over, and that never changes. Other trips pass over nobody. Counting how often a request has been passed over is only tested.
- A confirmed trip fits the truck until it's done, even if the capacity is changed. That leaves out a trip that an earlier release had already left too large.
- When a household withdraws from the line and leaves neighbors waiting, nothing there is confirmed until an operator ends the review in a step of its own, or nobody is left there, either waiting or set aside.
- Only the household itself changes its volume, limit and address. Only an operator sets the truck, sets a request aside or changes a trip.
- A phone number is only saved with 7 to 15 digits. That leaves out a longer one that an earlier release saved. That it has to be corrected when its form is next sent is only tested.
- A request that's set aside returns to the line only by an operator's call, unless it was set aside for its limit and its saved limit covers its share once it's back. Its household can't change the reason. That such a request does then rejoin at once is only tested.
- An operator's or an admin's account gets no new request, even if it's promoted while that call is on its way.
- No operator or neighbor can put a disabled account in line or on a trip. That it can't sign in to do so itself, and that disabling it sets its request aside, is only tested.

**Proved of the saved rows** (src/agreement.stet). These are also checked before each save, and on all the rows when a new release starts:
- A confirmed or emptied request names a trip that exists, and is in its load exactly once. So nobody is on two trips for one request.
- Each share of a trip is less than a franc from its part by volume.
- Each request has its household's limit and address, and none is left without its request.

**Proved of a neighborhood's loads** (src/lines.stet, in the terms of src/fairness.stet):
- The line has each waiting request once, in the order of their ids. That a newer request gets a later id is Stet's promise, and is checked at each save.
- Everyone whose tank fits the truck is in exactly one load, and only goes in a later load if older requests left no room in the earlier ones.
- Each share is less than a franc from its part by volume.
- Placing tanks never overfills a load, and dividing a price adds up to it. Each load is also checked for both as it's made or read from disk.

**Proved of a suggestion** (src/suggestions.stet and src/grouping.stet):
- One is looked for just when the neighborhood has loads, each has a share that's over its limit, and no review is due.
- Its candidates are the 12 oldest households whose tank fits the truck, and whose limit covers their part of a full one.
- It has two or more waiting households, each once, and fits the truck. Each share is within its limit, and less than a franc from its part by volume.
- The operator is told that no group works only if no group of candidates does. A suggestion leaves a candidate out only if no working group has both that candidate and the older ones that were chosen. Both are proved of the groups that the search lists. That it lists every group is only tested, against a slow model.
- It passes over just those who are waiting there, fit the truck, aren't in it, and are older than someone who is.

**Proved of the line about one more neighbor** (src/needs.stet, src/proofs/needs.stet and `mine` in src/requests.stet):
- A household has it just when it waits in a load, with a share that's over its own saved limit. The room is the truck's capacity less that load's volume.
- If the only change there is one newer request with the volume shown, it lands in that household's load, and the household's share is then within its limit.
- No smaller multiple of 100 L would do that. If it's told that one neighbor wouldn't be enough, no multiple that fits the truck would.
- That a neighbor's asking makes just that change is only tested, as are the line's words. Showing it is a query, which Stet doesn't let change anything.

Nothing is proved of a tank that is larger than the one shown, or isn't a multiple of 100 L. Although the line says "at least", a larger tank can leave the share a franc over the limit. And where it says that one neighbor wouldn't be enough, a volume between two multiples of 100 L may be.

**Proved of single calls:**
- A household with no open request can make one that fits the truck and has a valid phone number, and can change or withdraw it until it's confirmed. That a finished trip frees it to ask again is only tested.
- A withdrawal makes a review fall due just when its request was waiting, and a neighbor still is. Whom the review names is only tested.
- What a household's form sends is what's saved, with its phone number made plain. So is the truck's form, unless its number is refused or a confirmed trip would no longer fit. What making a number plain does to its spaces, hyphens and marks is only tested, as is that it keeps the digits. Noticing that a form is out of date is Stet's job, and is only tested.
- No household is made an operator or an admin while it has an unfinished request, and there's no other way to change a role (src/people.stet and src/main.stet). That it can be promoted afterward is only tested.
- Sending a set-aside request again either puts it in line or has it ask to come back, and the reason that the server gives its household is the saved one. Declining works just when it's asking, and keeps the reason. The operator can't choose the reason that an account was disabled. The words for each reason, and the marks on the operator's screens, are only tested.
- The shares on a household's request, on the operator's board and on a trip's sheet are those of the real loads. The board has the real suggestion, and whom it would pass over. The rest is only tested:
  - that a household is shown its open request at all, and that the board and a history list all that they should
  - the estimates in the form's preview and for a full truck
  - names, addresses, payments, which row says "You", the mark on a disabled account, and whether the board calls a share affordable
- A trip has just the shares that the operator confirmed, and marking a review as done only works on the shares as they are. That it does then work is only tested.
- A confirmation is accepted if the load is unchanged or is still the suggestion, no review is due, and it passes the checks of the day, the limits and the accounts. That those three checks aren't too strict is only tested.

**Proved for privacy** (src/secrecy.stet, and the claims in src/main.stet):
- No call that a household makes uses a neighbor's limit, address or phone number in what it answers, refuses or saves. That leaves out joining, signing in and passwords, which can't read them. A test fails if households are given a new call that isn't on its list of those with proofs.
- Only the operator's board, confirming and the store's rules ever look for a suggestion.
- Someone else's address and phone number are only read by the operator's board and trip sheets.
- A neighborhood's page on the board shows nothing of limits but whether each covers its share and, if it's stuck, the suggestion or that there's none. A trip's sheet shows nothing of limits. The list of all neighborhoods and the operator's mutations are only tested for that.

These are about one call at a time, and say nothing of timing. What other people do can still give something away, as a suggestion does (see above):
- A confirmed load shows that everyone in it could afford their share.
- A request that was set aside for its limit rejoins by itself once that covers its share. The operator sees whether it did, and its neighbors see their shares change.
- An operator who tries about 20 prices can find a limit exactly.

**Only tested:** which routes a visitor or a household can reach, days and payments, races, crashes, lost replies, that the last release's data opens, and everything on the page, such as which day a load keeps, even through a reload, which press of Confirm is stopped, which neighborhood a form starts with, and that a name or an address leaves what's around it in order. Each race runs with each head start that its callers could have, which is still only some of the possible orders. With `--thorough`, a search sends generated requests to look for a panic or a broken rule, and gets a change out of every mutation but reset/set_password. A plain `stet test` reaches fewer, and says which.

The proofs are about calls that return, so they don't rule out a panic, and they take Stet's store and accounts on trust. No French speaker has read the French, the account emails are in English, and nobody from Dakar has checked the list of communes.

## Finding your way
- src/state.stet has the saved data and names its rules, and src/access.stet says who may see what. Loads aren't saved until they're confirmed: src/lines.stet works them out on each call, as src/suggestions.stet does the suggestion, and src/needs.stet the neighbor that a household needs.
- site/src/shown_loads.stet follows those loads, and the suggestion, as they change on the operator's screen, in place of Stet's `calls.deciding_on`, which can't follow one that splits or comes back. It keeps their days in the tab's session storage.
- site/src/ has the screens, each with its own words, and site/catalogs/fr.json has the French. `stet build` lists what's untranslated.
- The page uses Stet's look, data tables, dialogs, menus and toasts. It leaves the combobox, since a phone's own select copes with 52 neighborhoods and groups them by department. The tanker is drawn by hand, as Stet has no part for it.

## Putting it online
Stet's pages are experimental, and `stet doc KNOWN.pages` lists their known bugs.

For a hosting service, run `stet release --verify --target x86_64-linux-gnu` and then `stet deploy docker`, which adds a Dockerfile and out/backup. Take a backup before you upgrade, since an earlier release may not start on data that this one has saved. Ship everything in out/, and give it these settings. `stet doc DEPLOY BACKUPS` has the rest.
- HOST=0.0.0.0 serves other machines, and PORT is 8080 by default. HOSTS lists the names that people call it by, separated by commas, such as notes.example.com or a router's nas.lan or nas.fritz.box. The server refuses any other, apart from an address or a local name such as localhost.
- STET_BEHIND_PROXY=https says that a proxy in front of it handles TLS. With no proxy, as on a local network, set it to `none`. Passwords and cookies then travel unencrypted.
- DATA is the folder that it saves in, which has to be on a disk that lasts. After the first start, set DATA_THERE=1, so that it won't start empty if that disk is missing. Back it up with `out/backup --from FOLDER --to NEW_FOLDER`, and never with cp.
- ADMIN_EMAIL and ADMIN_PASSWORD add an admin. Use an address that's yours, since its mail can reset the password. If no admin can sign in, a new address adds another.
- SMTP is the mail relay's HOST:PORT, and SMTP_LOGIN is user:password@HOST if it needs a login. MAIL_FROM is the sender's address, and SITE_URL is where a mail's links lead.
