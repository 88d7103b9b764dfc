# Neighbors Share the Tanker

Much of the price of emptying a septic tank in Dakar is the truck's journey. This app lets neighbors share a truckload, and divides the trip's price among them by volume. It's a web app with its own server, written in Stet, in French and English.

- **A household** enters its neighborhood, its tank's volume and its *limit*, which is the most it can pay. It sees its share change as neighbors come and go. While that share is over its own limit, it's told how large a neighbor would bring it within, or that one wouldn't be enough.
- **The operator** enters the truck's capacity and price, and confirms a load once everyone in it can afford their share. They can set aside a request that holds up a load, and they tick off payments on each trip's sheet.
- **When no load in a neighborhood can go,** because each has a share that's over its limit, the operator is offered one *suggested load* of households that can afford a truck together.

## Booking your first load
You need Stet, and Node 22.15 or later. Start the app from this folder, and leave it running:

    ADMIN_EMAIL=operator@example.com ADMIN_PASSWORD=try-the-tanker stet run --watch

When it prints `Open http://127.0.0.1:8081`, go to that address. You'll play three people, so sign out between them with the button at the top right.

1. **Enter the truck.** Sign in as `operator@example.com` with the password `try-the-tanker`, and press "Enter the truck". Give it a capacity of `10000`, a price of `30000` and the phone number `77 000 00 00`, and press "Save".
2. **Join as Awa.** Press "Create an account". Enter `awa@example.com`, the name `Awa` and that same password, and press "Join". No mail is set up, so **her code appears in the terminal,** just below this line. Enter it, and press "Join" again.

       mail: not sent, to "awa@example.com": "Your code to join"

3. **Ask as Awa.** Choose Yoff, and enter a volume of `6000`, a limit of `25000`, any address and the phone number `77 123 45 67`. Press "Join the line". She's alone in her load, so her share is 30,000 F, which is over her limit.
4. **Join and ask as Binta.** Do the same with `binta@example.com`, a volume of `2000` and a limit of `10000`. Her share is 7,500 F. If you sign in as Awa again, you'll see that hers has fallen to 22,500 F.
5. **Confirm the load.** Sign in as the operator, open Yoff and press "Confirm load 1". The trip is booked for tomorrow, and both households now see its day.

The app saves in data/, so stop it and delete that folder to start over.

## What's proved, and what's only tested
A proof covers every input, and a test only the cases that it tries. These commands check both:

    stet prove --thorough
    stet test --thorough --scripts

| Subject | What's proved | What's only tested |
|-|-|-|
| Loads | No load overfills the truck. Each waiting tank that fits is in exactly one, and misses an earlier one only if older requests left no room. | Newer requests get later ids, which is also checked at each save. |
| Shares | A load's shares add up to the price, and each is less than a franc from its part by volume. The server gives those same shares to households, the board and trip sheets. | Its lists are complete, and its estimates, names, addresses and marks are right. |
| Trips | A trip was one of its neighborhood's loads or its suggestion, and has just the shares that the operator confirmed. The truck can't be made too small for it until it's done. No confirmed share is over its limit, or changes unless the trip is canceled. Nobody is on two trips for one request. | Days and payments follow their rules, and the checks on confirming aren't too strict. |
| Requests | A household with no open request can make a valid one. Until that's confirmed, it can withdraw it or make any valid change. Nobody else can change its volume, limit or address. A newly saved phone number has 7 to 15 digits. | A finished trip frees it to ask again, and tidying a number keeps its digits. |
| Reviews | If a waiting household withdraws and leaves a neighbor waiting, nothing there is confirmed until an operator reviews the current shares, or nobody is left waiting or set aside. | A review names the right households, and can be finished. |
| Setting aside | Only an operator puts a request back, unless it was set aside for its limit and that now covers its share. No operator or neighbor can put a disabled account in line or on a trip. | A request that may rejoin does so at once. Disabling an account signs it out and sets its request aside. |
| Suggestions | A suggestion has two or more waiting households, fits the truck and keeps each share within its limit. Of the groups that the search lists, it favors the oldest households, and the operator is only told that none works if none does. | The search lists every group, and the count of times passed over is right. |
| One more neighbor | One newer request with the volume shown would land in the reader's load, and bring their share within their limit. No smaller multiple of 100 L would. | A neighbor's asking makes just that change, and showing the volume makes none. |
| Roles | Only an operator sets the truck or changes a trip. An operator's account gets no new request, and no household is promoted while it has an unfinished one. | Visitors and households can reach only their own routes. |
| Privacy | No single call of a household's uses a neighbor's limit, address or phone number. A neighborhood's page tells the operator only whether each limit covers its share, and any suggestion or that none works. A trip's sheet tells nothing of limits. | The list of all neighborhoods, and the operator's changes, show no more than that. |

Everything on the page is only tested, and so are races, crashes, lost replies and opening an earlier release's data. The proofs are about calls that return, so they don't rule out a panic. They say nothing of timing, and they take Stet's store and accounts on trust.

## Limits
- A suggestion is chosen from at most 12 candidates, who are the oldest waiting households whose tank fits the truck and whose limit covers their part of a full one. A group that needs a thirteenth isn't found.
- The line about one more neighbor goes by the reader's own limit, so their load may still wait on someone else. Only multiples of 100 L are tried, so a volume between two may do when it says that none would. Although it says "at least", a larger tank can leave the share a franc over the limit.
- A phone field takes one number only. Data from an earlier release may still hold a longer number, a trip that's too large for the truck, or an operator who has a request and so could find their neighbors' limits.
- An operator who tries about 20 prices can find a limit to the franc, and nothing limits or records those tries.
- A confirmed load shows that everyone in it could afford their share. When a request that was set aside for its limit rejoins by itself, the operator sees that, and its neighbors see their shares change.
- No French speaker has read the French, the account emails are in English, and nobody from Dakar has checked the list of communes.

## What a suggestion gives away
Nobody is shown a neighbor's limit, but a suggestion depends on limits, so some things can be worked out.
- **An operator** learns that each member's limit covers its suggested share. They know the volumes, so they can also tell that any group which would have won has someone who can't afford it, and often who. "No group works" says that of every group of candidates. By setting requests aside, they can have other groups tried, and so narrow a limit without changing the price.
- **A household** learns nothing until a suggestion is confirmed. If it's then booked with other neighbors, or passed over, it can tell that no load in its neighborhood was affordable to all its members. So if it could afford its own share, someone else in its old load couldn't, and if there was only one, that neighbor's limit is below a share that it saw. It also learns that those on its trip can afford their shares, and may guess that an older neighbor was left out for its limit. It sees volumes and no names, but may recognize a neighbor by a volume, or when the truck comes.

## Putting it online
Stet's support for web pages is still experimental.

For a hosting service, run `stet release --verify --target x86_64-linux-gnu` and then `stet deploy docker`, which adds a Dockerfile and out/backup. Not every copy of Stet has the tools that those need. `stet help deploy` lists other kinds of host. Take a backup before you upgrade, since an earlier release may not start on data that this one has saved. Ship everything in out/, and give it these settings:
- HOST=0.0.0.0 serves other machines, and PORT is 8080 by default. HOSTS lists the names that people call it by, separated by commas. The server refuses any other, apart from an address or a local name such as localhost.
- STET_BEHIND_PROXY=https says that a proxy in front of it handles TLS. With no proxy, as on a local network, set it to `none`. Passwords and cookies then travel unencrypted.
- DATA is the folder that it saves in, which has to be on a disk that lasts. After the first start, set DATA_THERE=1, so that it won't start empty if that disk is missing. Back it up with `out/backup --from FOLDER --to NEW_FOLDER`, and never with cp.
- ADMIN_EMAIL and ADMIN_PASSWORD add an admin, and without one there's no operator. Use an address that's yours, since its mail can reset the password. If no admin can sign in, a new address adds another. An admin makes others operators under People, and can demote or disable any other admin.
- SMTP is the mail relay's HOST:PORT, and SMTP_LOGIN is user:password@HOST if it needs a login. MAIL_FROM is the sender's address, and SITE_URL is where a mail's links lead.

## Finding your way
NOTES.md has the app's other rules, and AGENTS.md says how to change it.
- src/state.stet has the saved data and its rules, and src/access.stet says who may see what. Loads aren't saved until they're confirmed, so src/lines.stet and src/suggestions.stet work them out on each call.
- site/src/ has the screens, and site/catalogs/fr.json has their French.
- The page uses Stet's look, data tables, dialogs, menus and toasts. It leaves the combobox, since a phone's own select copes with 52 neighborhoods and groups them by department. It leaves `calls.deciding_on` for loads, since that can't follow one that splits or comes back. The tanker is drawn by hand, as Stet has no part for it.
