# Reviews

## 2027-01-09, at 7d65a2b

**No bug found.**

### What was tried
- **The built server, against a separate model:** 4,000 random steps by 16 households in two neighborhoods, with changes of truck, setting aside, withdrawals, reviews and trips. Loads, shares, suggestions and the line about one more neighbor always agreed. Each confirmation was sent three times at once, the server was killed nine times, and visitors and other households were refused.
- **The largest load:** 1,000 households at 10,000,000 F were shown, reviewed, confirmed, read back after a restart and canceled. No call that was timed took over 20 ms.
- **In Chromium:** a double click, a double tap and a held Enter on Confirm, with another load or suggestion next. Each booked one trip. Also Back after signing out, random presses, and French at phone width.
- **In scenes:** odd numbers typed key by key, forms and dialogs left open while someone else changed the same thing, lost and late replies, payments ticked offline, odd page addresses, and a second household signing in on the same phone.

### For the owner to decide
README.md or NOTES.md allows each of these, but each could hurt someone. All were seen with a truck of 10,000 L at 30,000 F. Households ask in the order given.

1. **The neighbor comes, and the load still can't go.** Awa and Binta have 4,000 L each, with limits of 14,000 F and 13,000 F. Awa reads 600 L. A neighbor brings 600 L, and her line goes, but Binta's 13,953 F still holds up the load. The ticket asked for 1,300 L here. This is the open question in NOTES.md.
2. **"One more neighbor wouldn't be enough" can be false.** Awa has 4,050 L and a limit of 12,150 F, and reads that. A neighbor brings 5,950 L, and her share is 12,150 F. The ticket says "if no volume would do", and only multiples of 100 L are tried.
3. **"At least" can be false by a franc.** Awa has 3,500 L. Binta has 1,000 L and a limit of 4,411 F, and reads "at least 2,300 L". A neighbor brings 2,301 L. Binta's share is 4,412 F, and she's told to find another neighbor.
4. **"No other group works" can leave people waiting who could go.**
   - One household has 6,000 L and 1,000 F, twelve have 6,000 L and 18,000 F, and the last has 4,000 L and 12,000 F. It could fill a truck with any of the twelve, but it's the thirteenth candidate.
   - Awa has 4,000 L and 30,000 F, and Binta 4,000 L and 1,000 F. Awa could pay for the truck alone, but a suggestion needs two.
5. **A reload can put a load's day back to tomorrow, with no message.** Awa and Binta have 4,000 L each, and on March 1 the operator types March 5. Binta changes to 7,000 L, and both loads show March 5. After a reload, Awa's shows March 5 and Binta's March 2. NOTES.md doesn't say what a reload keeps.
6. **A review can end without anyone doing it.** Awa and Binta have 4,000 L each, and Coumba is set aside. Binta withdraws, so a review is due. The operator sets Awa aside, Coumba withdraws, and the operator puts Awa back. No review is due, though Binta's leaving has doubled Awa's share.
7. **A household can see when a neighbor's limit becomes enough.** Awa and Binta have 4,000 L each, and Binta is set aside for her limit. When she sends 14,999 F, Awa's share stays at 30,000 F. When she sends 15,000 F, it halves. It would look the same if the operator had put her back.

## 2027-01-09, at 1f7b6ab

**One bug found.** This review looked where the one above didn't, and didn't repeat its checks of loads and shares.

### Bug
1. **The operator is shown a phone number backwards if the address ends in Arabic script.**
   - **Input:** Awa asks in Yoff with the phone number `77 123 45 67` and this address or landmark: `Villa 12, مسجد النور`
   - **Right answer:** the operator reads 77 123 45 67, as Awa does on her own page. The form accepts that address, and NOTES.md says that the operator sees each household's phone number. The app sends no message about a trip, so that's how she's reached.
   - **What it did:** in Chromium, the neighborhood's page and the trip's sheet both show **67 45 123 77**, in French and in English. With such an address, +221 78 555 12 34 is shown as 34 12 555 78 221+. Tapping the link dials the right number, but anyone who reads it off the screen gets a wrong one. The page's text is in the right order, so it takes a picture to see this.

### What was tried
All of it was on the built server, with Chromium for the pages.
- **Odd text:** markup, braces, Arabic and a 200-character word in names and addresses, and odd email addresses.
- **Accounts:** joining with a wrong code, inviting an address that's taken, an operator acting on an invited admin, a disabled invitee's link, and a waiting household's address as ADMIN_EMAIL. Also demoting or disabling an operator whose page is open, and a session that ends under an open form.
- **Mail and disk:** a relay that's down across a restart, or that refuses or hangs on one address among good ones. Each good mail arrived. With its data file cut in half, the server refused to start, and said why.
- **Real keys and clicks:** days typed a part at a time, edits in the middle of a number, double clicks on Put back and Decline, a late reply to confirming a suggestion, and Back, reload and a change of language in a half-filled form.
- **Trips:** moving and canceling one, printing a sheet of 40 stops from dark mode, far time zones, and searching, sorting and paging 60 finished trips.
- **A long line:** 1,000 households in 480 loads in one neighborhood. The server answered in 23 ms, but the operator's page took about 18 s to open, and 4 s to follow a change. With 200 households it took about 2 s for each.

### For the owner to decide
The truck is 10,000 L at 30,000 F.

1. **A household can undo being set aside for its limit.** Awa and Binta have 4,000 L each, and Binta is set aside for her limit of 1,000 F. She sends 15,000 F, which puts her back, and then 1,000 F. She holds up Awa's load again, with no mark for the operator.
2. **Shrinking a request to almost nothing needs no review.** In that load, Binta changes her volume to 100 L. Awa's share goes from 15,000 F to 29,268 F, and if that's within her limit, it can be confirmed with no review.
3. **An operator can find a limit, as README.md says.** Binta's 13,457 F was found to the franc in 23 changes of price.
4. **Two phone numbers in one field make a link that dials neither.** `771234567 - 781234567` is accepted, and its link dials 771234567781234567. The operator's own number does the same on a household's page.
5. **An invitation's neighborhood wins over the household's own.** Awa opens a link for Yoff, and asks in Ngor. After her trip, the form in that tab has her Ngor address and phone number, with Yoff chosen. If she only types a limit, she's in Yoff's line.
6. **On a slow connection, an early press of "Join the line" does nothing, with no message.** At 10 KB/s, that lasted for several seconds after the form appeared, until its script came. What was typed stays, and a later press works.
