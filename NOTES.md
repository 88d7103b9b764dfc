# Notes

## Open questions for the owner
The brief is silent on these. Each line says what the app does today.

1. **May a newer request go ahead of an older one that doesn't fit?** Yes. Requests are placed oldest first, each in the first load with room, so a small tank can top up a load that an older, larger one didn't fit. Fuller loads are cheaper for everyone, and nobody is ever displaced by a newer request.
2. **What happens when one household can't afford its share?** Its load waits, and the household is told why. It can raise its limit, wait for more neighbors or withdraw. The operator can set it aside so that the others can go. But it can rejoin at once with nothing changed, whatever the reason was, and hold them up again. So can a household that keeps asking and withdrawing. Only disabling its account stops that. The alternative is that the operator has to approve a return.
3. **May the operator see the limits?** No, since the operator sets the price. They see only whether each household can afford its share. But by trying about 20 prices an operator can find a limit to the franc, and nothing limits or records the prices that they try.
4. **What is a neighborhood?** One of the communes of the Dakar region, chosen from a list, so that a different spelling can't keep two neighbors apart.
5. **What if a tank turns out to hold more than was estimated?** Shares go by the estimates, and don't change after confirmation. A tank that's larger than the truck can't be requested.
6. **Is there more than one truck?** No. Several operators can sign in, and they share one capacity and one price.
7. **Should disabling an account take it off a trip that's already confirmed?** No, since that would change its neighbors' confirmed shares. The operator can cancel the trip. Its sheet doesn't mark the account as disabled.
8. **What if the truck is replaced by one that's too small for a confirmed trip?** The new capacity is refused until that trip is done or canceled, since the brief says that a load never exceeds the truck's capacity. The alternative is to accept it with a warning.
9. **May a household that has a request be made an operator?** Yes, and it keeps its request. It's then a neighbor who sees the others' addresses, and who could find their limits as in question 3. The alternative is to refuse the role until its request is finished.
10. **How long are addresses, phone numbers and limits kept after a trip?** For good, and operators still see the address and phone number on the trip's sheet. Nobody can delete an account once it's in use.

## Rules that must always hold
**Who may see and do what**
- A visitor can only join, sign in or reset a password.
- A household makes, changes and withdraws its own request, and nobody else's. It sees its own share, and the volumes and shares of the others in its load, without their names.
- An operator sets the truck's capacity and price, confirms loads and runs the trips. They see each household's name, address and phone number.
- An admin is an operator who also gives out roles.

**Loads and shares**
- A load never holds more than the truck does. So the truck can't be made smaller than a trip that's still to go.
- Everyone in a load is from the same neighborhood, and the oldest request is placed first.
- The shares of a load add up to exactly the trip's price, and each is within a franc of its part by volume.
- No confirmed share is more than its household's limit.
- A confirmed share never changes, and nobody is on two trips for one request.
- A disabled account isn't put in line or on a trip, since it couldn't see that or withdraw.
- The operator confirms only the shares that they were shown.
- After a household withdraws, nothing in its neighborhood is confirmed until the operator has reviewed the new shares. No review is needed if it was set aside, or if nobody is left waiting there.

**Privacy**
- Nobody is shown another household's limit, and a household isn't told whether a neighbor can afford its share.
- Only a household and the operators see its address and phone number.

## Other rules that a user would notice
- A franc that can't be divided falls to the newer request, so two equal tanks may pay a franc apart.
- Volumes are whole liters, from 100 to 100,000. Money is whole CFA francs, from 1 to 10,000,000.
- A household has one request at a time. It can ask again once its tank has been emptied.
- Changing a request keeps its place in line. Its neighborhood can't be changed: withdraw and ask again.
- Withdrawing removes the request, with its limit, address and phone number. Those can stay in the server's files for a day, or for two after a change, whose reply is kept in case the call is repeated. They also stay in backups. The operator is shown who withdrew until they have reviewed it.
- A confirmed request can't be changed or withdrawn. The household calls the operator, who can cancel the trip.
- While it types a volume, any household can preview its load in any neighborhood. That gives its browser the others' volumes and shares, without names.
- If a load's shares change while it's on the operator's screen, their first press of Confirm is stopped. If its oldest household has changed, it counts as a new load: the press goes through, and its day starts again at tomorrow.
- The operator may confirm a load that isn't full, and may confirm a neighborhood's loads in any order.
- A new capacity or price applies at once to waiting requests, and never to confirmed trips. A request that no longer fits the truck stays in line, in no load.
- A request that's set aside is in no load. Its household sees the reason, and gets its old place back by sending the request again.
- Disabling an account sets its waiting request aside, and it can't be put back until the account is enabled. If one is still in line from an earlier release, its load can't be confirmed until the operator sets it aside.
- A trip's day is today or later, in Dakar's time, and at most 90 days away. It can't be marked as done before that day.
- Canceling a trip puts its households back in their old places. A trip that's done, or has a payment recorded, can't be canceled.
- The app takes no payments. The operator ticks off who has paid.
- Nobody is sent a message about a trip. A household sees it on its page, and the operator has its phone number.
- An operator's account can't make a request.
