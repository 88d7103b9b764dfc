# Notes

## Rules that must always hold
**Who may see and do what**
- A visitor can only join, sign in or reset a password.
- A household makes, changes and withdraws its own request, and nobody else's. It sees its own share, and the volumes and shares of the others in its load, without their names.
- Only an operator sets the truck, confirms loads and runs the trips. An admin is an operator who also gives out roles, even to someone whom an earlier release promoted with a request.
- An operator's account can't make a request, and no household becomes an operator or an admin while its request is waiting, set aside or confirmed.
- Only a household and the operators see its name, address and phone number. On every screen, a name or an address in any script leaves that number, and the other figures and words around it, in their order.
- Nobody is shown another household's limit. An operator sees whether each share is within its limit, and a household isn't told that of a neighbor.
- Until the operator acts, a neighbor's limit makes no difference to anything that a household sees, except when that neighbor rejoins the line. So a household never sees a suggestion, or whether there is one.

**Loads and shares**
- A load never holds more than the truck does. So a capacity that's too small for a trip is refused, until that trip is done or canceled.
- Everyone in a load is from the same neighborhood. Each request, oldest first, goes in the first load with room. So a small tank can top up a load that an older, larger one didn't fit, but displaces nobody.
- The shares of a load add up to exactly the trip's price, and each is within a franc of its part by volume.
- Every trip was one of its line's loads, or its suggestion, when it was confirmed, and has just the shares that the operator was shown.
- No confirmed share is more than its household's limit, or ever changes. Nobody is on two trips for one request.
- Of two groups that work, the suggestion is the one with the oldest candidate who is in only one of them, even if it's less full.
- If a neighbor asks next with the volume that a household is told it needs, it lands in that household's load, and that household's share is then within its limit.

**What holds a booking back**
- **A review** falls due when a waiting household withdraws and leaves a neighbor waiting. Nothing in that neighborhood is then confirmed until an operator has reviewed the new shares, or until nobody is left there, either waiting or set aside. Meanwhile the operator is shown each household that has withdrawn from the line.
- **A request that's set aside** is in no load, and its household sees why. Sending it again saves its changes. It rejoins at once, in its old place, only if it was set aside for its limit and that now covers the share that it would have there. Otherwise it's marked "Asks to come back", and the list of all loads names its neighborhood. Only an operator can then put it back, or decline, which clears the mark, keeps the reason and lets it ask again.
- **A disabled account** isn't put in line or on a trip, since it couldn't see that or withdraw.
  - Disabling it sets its waiting request aside, as does canceling its trip, with a reason that the operator can't choose. One that was already aside keeps its reason and any mark. None can be put back until the account is enabled.
  - It stays on a confirmed trip, since taking it off would change its neighbors' shares. Until that's done, the sheet marks it for the operator to phone.
  - If an earlier release left it in line, no load or suggestion that has it can be confirmed until it's set aside.
- **A typed day** stays with its load, and a reload never silently changes it.
  - A load counts as the one that its oldest already-shown household was last in, even if that household has been set aside since. So both parts of a load that splits have its day. A load with nobody already shown is new, and starts at tomorrow.
  - The suggestion has a day of its own, even if all its households change, or it leaves the screen and returns. Once it's confirmed on that screen, the next is new.
  - Each tab keeps its own days until it's closed or signs out. At a reload or a look at another screen, it forgets whatever had left the screen, and any change that would have stopped a press. A day that was on the screen of a closed tab may be put back in the next one, with a notice.

## Other rules that a user would notice
**Requests**
- A neighborhood is one of the communes of the Dakar region, chosen from a list.
- Volumes are whole liters, from 100 to 100,000, and a tank that's larger than the truck can't be requested. Money is whole CFA francs, from 1 to 10,000,000.
- A space, dot or comma before a group of three digits is dropped as a volume or an amount is typed. So 1,000.500 typed key by key becomes 1000500 in its field.
- In a phone number, a household's or the operator's, a tab or any kind of space, hyphen or dash is saved as a plain space or hyphen, and direction marks are dropped. What's left has at most 30 characters, with nothing but digits, spaces and `+ - . ( )`. More than 15 digits get the message that asks for one number only, whatever else is wrong. A longer number from an earlier release is shown and linked as typed, and stops nothing but its own form, until it's corrected.
- A household has one request at a time. It can ask again once its tank has been emptied, or once it has withdrawn, and then goes to the back of the line. One that's set aside can do that too, so disabling its account is the answer to abuse.
- The form for a new request starts from the household's last one that wasn't withdrawn, with its neighborhood and without its limit. An invitation chooses the neighborhood only on a blank form. Either way, the household can pick another.
- While it types a volume, any household can preview its load in any neighborhood. That gives its browser the others' volumes and shares, without names.
- Changing a request keeps its place in line, and calls for no review. Its neighborhood can't be changed. Once it's confirmed, it can't be changed or withdrawn, and the household has to call the operator.
- Withdrawing removes the request, with its limit, address and phone number. Those can stay in the server's files for a day, or for two after a change, whose reply is kept in case the call is repeated. They also stay in backups.
- After a trip, those three are kept for good, and operators still see the address and phone number on its sheet. Nobody can delete an account once it's in use.

**Loads and trips**
- There's one truck, which all the operators share. A new capacity or price applies at once to waiting requests, and never to confirmed trips. A request that no longer fits the truck stays in line, in no load.
- Shares go by the estimated volumes, whatever a tank turns out to hold. A franc that can't be divided falls to the newer request, so two equal tanks may pay a franc apart.
- A household that can't afford its share is told that its load is waiting for that reason. Every household in a load is also told, whatever its neighbors' limits, that it may wait on others, or be booked with different neighbors at a different share, never over its limit.
- The operator may confirm a load that isn't full, and may confirm a neighborhood's loads in any order.
- If the households or shares of a load or of the suggestion have changed on the screen, the first press of Confirm is stopped. That includes a change that the operator made there, and one that has been undone. A change only in whom the suggestion would pass over stops nothing.
- A trip's day is today or later, in Dakar's time, and at most 90 days away. It can't be marked as done before that day.
- Canceling a trip puts its households back in their old places. A trip that's done, or has a payment recorded, can't be canceled.
- The app takes no payments, and sends no message about a trip. A household sees the trip on its page, and the operator has its phone number.

**The suggested load**
- There's none while a review is due.
- A candidate's part of a full truck is price × volume ÷ capacity, rounded down. A group works if it has two or more candidates, fits the truck, and has every share within its limit. If none does, the operator is told so.
- The operator sees the suggestion above the loads, with its households, their shares and whom it would pass over, and can't pick its members. The list of all loads marks it, and counts it as ready.
- It's only confirmed while it's still the suggestion. So a press is refused if the same households have since become an ordinary load, or the other way around. Those who are left keep their places, and no review falls due.
- Confirming it passes over each request there that was in a load, isn't on the trip, and is older than someone who is. While such a request is unconfirmed, the operator sees how often, and its household reads only that a load was booked without it and that it keeps its place. The count survives changes and setting aside, canceling that trip takes one back, and a new request starts at none.

**The line about one more neighbor**
- The volume is the smallest multiple of 100 L for which a new request would land in the reader's load, and bring the reader's share within the reader's limit. So it's more than any earlier load has room for, and two households in one load may read different volumes. The line also says how much room the load has left.
