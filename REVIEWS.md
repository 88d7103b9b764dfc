# Reviews

## 2027-01-09, at 7d65a2b

**No bug found.**

### What was tried
- **The built server, against a separate model:** 4,000 random steps by 16 households in two neighborhoods, with changes of truck, setting aside, withdrawals, reviews and trips. Loads, shares, suggestions and the line about one more neighbor always agreed. Each confirmation was sent three times at once, the server was killed nine times, and visitors and other households were refused.
- **The largest load:** 1,000 households at 10,000,000 F were shown, reviewed, confirmed, read back after a restart and canceled. No call that was timed took over 20 ms.
- **In Chromium:** a double click, a double tap and a held Enter on Confirm, with another load or suggestion next. Each booked one trip. Also Back after signing out, random presses, and French at phone width.
- **In scenes:** odd numbers typed key by key, forms and dialogs left open while someone else changed the same thing, lost and late replies, payments ticked offline, odd page addresses, and a second household signing in on the same phone.

### For the owner to decide
README.md or NOTES.md allows each of these, but each could hurt someone. All were seen with a truck of 10,000 L at 30,000 F. Households ask in the order given.

1. **The neighbor comes, and the load still can't go.** Awa and Binta have 4,000 L each, with limits of 14,000 F and 13,000 F. Awa reads 600 L. A neighbor brings 600 L, and her line goes, but Binta's 13,953 F still holds up the load. The ticket asked for 1,300 L here. This is the open question in NOTES.md.
2. **"One more neighbor wouldn't be enough" can be false.** Awa has 4,050 L and a limit of 12,150 F, and reads that. A neighbor brings 5,950 L, and her share is 12,150 F. The ticket says "if no volume would do", and only multiples of 100 L are tried.
3. **"At least" can be false by a franc.** Awa has 3,500 L. Binta has 1,000 L and a limit of 4,411 F, and reads "at least 2,300 L". A neighbor brings 2,301 L. Binta's share is 4,412 F, and she's told to find another neighbor.
4. **"No other group works" can leave people waiting who could go.**
   - One household has 6,000 L and 1,000 F, twelve have 6,000 L and 18,000 F, and the last has 4,000 L and 12,000 F. It could fill a truck with any of the twelve, but it's the thirteenth candidate.
   - Awa has 4,000 L and 30,000 F, and Binta 4,000 L and 1,000 F. Awa could pay for the truck alone, but a suggestion needs two.
5. **A reload can put a load's day back to tomorrow, with no message.** Awa and Binta have 4,000 L each, and on March 1 the operator types March 5. Binta changes to 7,000 L, and both loads show March 5. After a reload, Awa's shows March 5 and Binta's March 2. NOTES.md doesn't say what a reload keeps.
6. **A review can end without anyone doing it.** Awa and Binta have 4,000 L each, and Coumba is set aside. Binta withdraws, so a review is due. The operator sets Awa aside, Coumba withdraws, and the operator puts Awa back. No review is due, though Binta's leaving has doubled Awa's share.
7. **A household can see when a neighbor's limit becomes enough.** Awa and Binta have 4,000 L each, and Binta is set aside for her limit. When she sends 14,999 F, Awa's share stays at 30,000 F. When she sends 15,000 F, it halves. It would look the same if the operator had put her back.
