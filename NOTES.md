# Notes

## Rules that must always hold
**Who may see and do what**
- A visitor can only join, sign in or reset a password.
- A household makes, changes and withdraws its own request, and nobody else's. It sees its own share, and the volumes and shares of the others in its load, without their names.
- An operator sets the truck's capacity and price, confirms loads and runs the trips. They see each household's name, address and phone number.
- The operator reads a household's phone number in the order that it was typed. On every screen, a name or an address in any script leaves the figures and words around it in their order.
- An admin is an operator who also gives out roles.
- No household becomes an operator or an admin while its request is waiting, set aside or confirmed.

**Loads and shares**
- A load never holds more than the truck does. So a capacity that's too small for a trip is refused, until that trip is done or canceled.
- Everyone in a load is from the same neighborhood. Its line's loads place the oldest request first.
- Every trip was one of its line's loads, or its suggestion, when it was confirmed.
- A suggestion leaves a candidate out only if no working group has both that candidate and the older ones that were chosen.
- The shares of a load add up to exactly the trip's price, and each is within a franc of its part by volume.
- No confirmed share is more than its household's limit.
- A confirmed share never changes, and nobody is on two trips for one request.
- A disabled account isn't put in line or on a trip, since it couldn't see that or withdraw.
- A request that's set aside returns to the line only by an operator's hand, unless it was set aside for its limit and can now afford its share.
- The operator confirms only the shares that they were shown.
- A reload never silently changes the typed day of a load that hasn't changed.
- If a neighbor asks next with the volume that a household is shown, it lands in that household's load, and that household's share is then within its limit.
- Showing that volume changes no load, share or place in line.
- After a household withdraws, nothing in its neighborhood is confirmed until the operator has reviewed the new shares. No review falls due if it was set aside, or if nobody is left waiting there.
- A review that's due stays due until an operator does it, or until nobody is left in that neighborhood, either waiting or set aside. So no request that was waiting there is booked before it.

**Privacy**
- Nobody is shown another household's limit, and a household isn't told whether a neighbor can afford its share.
- Until the operator acts, a neighbor's limit makes no difference to anything that a household sees, except when that neighbor rejoins the line. So a household never sees a suggestion, or whether there is one.
- Only a household and the operators see its address and phone number.

## Other rules that a user would notice
- A neighborhood is one of the communes of the Dakar region, chosen from a list.
- There's one truck. All the operators share its capacity and its price.
- Each request goes in the first load with room, so a small tank can top up a load that an older, larger one didn't fit. Nobody is displaced by a newer request.
- If a household can't afford its share, its load waits, and it's told why. It can raise its limit, wait for more neighbors or withdraw, and the operator can set it aside.
- Shares go by the estimated volumes, whatever a tank turns out to hold. A tank that's larger than the truck can't be requested.
- The operator sees whether each share is within its limit, and any suggestion, but not the limit. One who tries about 20 prices can still find a limit to the franc, and nothing limits or records the prices that they try.
- Addresses, phone numbers and limits are kept for good after a trip, and operators still see the address and phone number on its sheet. Nobody can delete an account once it's in use.
- A franc that can't be divided falls to the newer request, so two equal tanks may pay a franc apart.
- Volumes are whole liters, from 100 to 100,000. Money is whole CFA francs, from 1 to 10,000,000.
- A space, dot or comma before a group of three digits is dropped as a volume or an amount is typed. So 1,000.500 typed key by key becomes 1000500 in its field.
- A household's phone number and the operator's follow one rule. Any kind of space, hyphen or dash is saved as a plain one, a tab counts as a space, and direction marks are dropped. What's left has 7 to 15 digits and at most 30 characters, with nothing else but spaces and `+ - . ( )`. More than 15 digits get the message that asks for one number only, whatever else is wrong.
- A longer number that's already saved stays, and is shown and linked as typed. It has to be corrected when its form is next sent, and stops nothing else.
- A household has one request at a time. It can ask again once its tank has been emptied.
- The form for a new request starts from the household's last one that wasn't withdrawn, with its neighborhood and without its limit. An invitation chooses the neighborhood only on a blank form. Either way, the household can pick another.
- Changing a request keeps its place in line. Its neighborhood can't be changed: withdraw and ask again.
- Withdrawing removes the request, with its limit, address and phone number. Those can stay in the server's files for a day, or for two after a change, whose reply is kept in case the call is repeated. They also stay in backups. The operator is shown who withdrew until they have reviewed it.
- A confirmed request can't be changed or withdrawn. The household calls the operator, who can cancel the trip.
- While it types a volume, any household can preview its load in any neighborhood. That gives its browser the others' volumes and shares, without names.
- A load on the operator's screen counts as the one that its oldest already-shown household was last in, even if that household has been set aside since. It keeps that load's typed day, so both parts of a load that splits have it. A load with nobody already shown is new, and starts at tomorrow.
- A tab keeps the days of the loads and the suggestion that are on its screen, through a reload or a look at another screen, until it's closed or signs out. It then forgets any load that had left the screen, and any change that would have stopped a press. Each tab has its own days.
- If a load's households or shares have changed on the screen, the first press of Confirm is stopped. That includes a change that the operator made there, and one that has been undone.
- The operator may confirm a load that isn't full, and may confirm a neighborhood's loads in any order.
- A new capacity or price applies at once to waiting requests, and never to confirmed trips. A request that no longer fits the truck stays in line, in no load.
- A request that's set aside is in no load, and its household sees the reason. Sending it again saves its changes. If it was set aside for its limit, and the share that it would have in its old place is within its new limit, it rejoins there at once. Otherwise it stays aside and asks to come back, as it does if its tank no longer fits the truck.
- The operator sees "Asks to come back" beside such a request, and the list of all loads names its neighborhood. They put it back, or decline. Declining clears the mark and keeps the reason, and the household may ask again.
- A household that's set aside can still withdraw and make a new request, which goes to the back of the line. Disabling its account is the answer to abuse.
- Disabling an account sets its waiting request aside, and so does canceling its trip. Both give the reason that the account was disabled, which the operator can't choose. It can't be put back until the account is enabled. One that was already aside keeps its reason. If it was asking to come back, that stays until the operator decides. If one is still in line from an earlier release, neither its load nor a suggestion that has it can be confirmed until the operator sets it aside.
- An account that's disabled stays on its confirmed trip, since taking it off would change its neighbors' shares. It can't see its day, so the sheet of a trip that's still to go marks it for the operator to phone.
- A trip's day is today or later, in Dakar's time, and at most 90 days away. It can't be marked as done before that day.
- Canceling a trip puts its households back in their old places. A trip that's done, or has a payment recorded, can't be canceled.
- The app takes no payments. The operator ticks off who has paid.
- Nobody is sent a message about a trip. A household sees it on its page, and the operator has its phone number.
- An operator's account can't make a request. One that was promoted with a request in an earlier release keeps both, and its role can still be changed.

**The suggested load**
- A neighborhood is stuck if it has loads, none is affordable to all its members, and no review is due. Only then is one group suggested, or the operator told that none works.
- The candidates are the 12 oldest waiting households whose tank fits the truck, and whose limit covers their part of a full truck (price × volume ÷ capacity, rounded down).
- A group works if it has two or more candidates, fits the truck, and has every share within its limit. Of two that work, the winner has the oldest candidate who is in only one of them, even if it's less full.
- The operator sees it above the loads, with its households, their shares and whom it would pass over, and can't pick its members. The list of all loads marks it, and counts it as ready.
- It's confirmed with the same checks as any load, and only while it's still the suggestion. So a press is refused if the same households have since become an ordinary load, or the other way around. Everyone else keeps their place, and no review is needed.
- It has its own typed day, which it keeps even if all its households change, or it leaves the screen and returns. If its households or shares have changed on the screen, the first press is stopped. A change only in whom it would pass over stops nothing. Once it's confirmed on that screen, the next suggestion is new, and starts at tomorrow.
- Confirming it passes over each request there that was in a load, isn't on the trip, and is older than someone who is. Canceling that trip takes its one back. The count survives changes and setting aside, and a new request starts at none.
- While a request is unconfirmed, the operator sees that count beside its name. Its household reads that a load was booked without it and that it keeps its place, with no reason or count.
- Each household in a load is told, whatever its neighbors' limits, that its load may wait on others, and that it may be booked with different neighbors at a different share, never over its limit.

**The line about one more neighbor**
- A household that waits in a load, with a share that's over its own limit, reads how large a neighbor it needs and how much room its load has left. Nobody else has the line, even if a neighbor's share holds up their load. A review that's due makes no difference.
- The volume is the smallest multiple of 100 L for which a new request would land in that load, and bring the reader's share within the reader's limit. So it's more than any earlier load has room for, and two households in one load may read different volumes. The line speaks of the reader's share, and doesn't promise that the load can go.
- If no multiple of 100 L would do, it says that one more neighbor wouldn't be enough, even if a volume between two of them would.
- The promise is for just the volume shown. A larger tank that fits lowers the exact share, but where that's by less than a franc, rounding can leave the share a franc over the limit.
