# Reviews

## 2027-01-09, at b5d65be

One bug was found, in the mail. None was found in offering, assigning, the waiting list or who sees what.

### The bug

**After a mail outage, a customer is told that a canceled order is in the workshop.**

- **Input.** Use the suggested catalog, with Lena as the only apprentice and a usual limit of 1. Ann orders a stool, and Cy asks for a shelf. The mail relay goes down. Ann cancels, so Cy's request becomes an order. Ten minutes later the master cancels that order with "No spruce left". A minute after that, the relay is back.
- **Right answer.** The last mail that Cy gets says that the order is canceled. NOTES.md has mail tell customers what has become of their order, and by the time that any can be sent, this one isn't going to be made.
- **What it did.** Cy got "Your order has been canceled", and after it "Your order is in the workshop", which says "Your wait is over: your order, Wall shelf, is now in the workshop. We'll email you when it's ready, and you pay €19.00". Each mail is dated when it's sent and has no order number, so nothing shows that the second is out of date. Cy would wait for a shelf that nobody is making. "My orders" was right.
- **How often.** The mails came in that order in 7 of 12 scenes, with outages of 1 to 90 minutes (`set_peer("smtp", :down)`). The built server did the same when a relay answered 451 for Cy's address for 40 seconds.
- **Two more forms of it.** If the piece passes during the outage instead, "We'll email you when it's ready" came after "Your order is ready", also in 7 of 12. If the master uses "Disable and cancel orders" on Cy and enables the account again during the outage, then in all 12 Cy's only mail said that the canceled order is in the workshop.

### For the owner to decide

Each of these was seen, and may be what you want. README.md or NOTES.md names the first three.

1. **"Disable and cancel orders" cancels counter orders that the first release saved.** In the workshop in src/first_release/, using it on Otto cancels all three stools that he ordered as a master. The ticket says that it never cancels the workshop's orders. The dialog doesn't warn of this, nobody is mailed, and it can't be undone. If Otto is only demoted, he still sees those orders, and can cancel them himself.
2. **A disabled account's piece that has passed stays on the board,** which is the open question in NOTES.md. Its card doesn't say that the customer is disabled, and its price still counts in "Due at collection". The only way to clear it is to record that it was handed over.
3. **A master can pass their own work if someone else marks it finished.** Lena finishes a stool, is made a master, sends it back and reassigns it. Jonas marks it finished, and Lena passes it. The history shows every step.
4. **An invitation outlives the master who sent it.** Otto invites a second address of his as a master, and is then disabled. The link still works, and he's a master again. So when you remove a master, look under People for invitations too.
5. **A customer can take anyone's name, and a piece's history shows only names.** Ann renames herself "Master" and cancels her stool. Its history then reads "Ordered by Master" and "Canceled by Master".
6. **The invitation form keeps its last role.** After a master is invited, the name and address are cleared but the role isn't, so the next person is invited as a master too unless that's changed. The warning about masters stays on the screen.

### What was tried

- **The rules.** The built server was compared with a model written from NOTES.md, over 20 runs of 600 random steps, and never differed. The steps covered orders, requests, every stage, reassigning, limits, practice numbers, roles, edits to products, both ways of disabling, and killing the server.
- **Callers.** A visitor and a customer on the workshop's calls, ids that don't exist, inviting an address that's taken, and two masters disabling each other at once, which always left one.
- **Text and mail.** Reasons with line breaks, a lone dot, control characters, 500 emoji and only Unicode spaces. One full mailbox didn't hold up anyone else's mail.
- **The page.** Dialogs left open while the piece or request changed, a price changed while someone was ordering, a reload while typing, odd numbers and prices, the order book's search and sort, and random clicks in each role. The board and People were looked at in Chromium at 360 px.
- **Size.** With 25 apprentices, 4,005 orders and 1,000 waiting requests, the shop's and the master's lists each took under 50 ms on the server. Serving all 1,000 at once took 90 ms, and all the orders were there after a kill.
