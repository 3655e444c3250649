# Reviews

## 2027-01-09, at b5d65be

One bug was found, in the mail. None was found in offering, assigning, the waiting list or who sees what.

### The bug

**After a mail outage, a customer is told that a canceled order is in the workshop.**

- **Input.** Use the suggested catalog, with Lena as the only apprentice and a usual limit of 1. Ann orders a stool, and Cy asks for a shelf. The mail relay goes down. Ann cancels, so Cy's request becomes an order. Ten minutes later the master cancels that order with "No spruce left". A minute after that, the relay is back.
- **Right answer.** The last mail that Cy gets says that the order is canceled. NOTES.md has mail tell customers what has become of their order, and by the time that any can be sent, this one isn't going to be made.
- **What it did.** Cy got "Your order has been canceled", and after it "Your order is in the workshop", which says "Your wait is over: your order, Wall shelf, is now in the workshop. We'll email you when it's ready, and you pay €19.00". Each mail is dated when it's sent and has no order number, so nothing shows that the second is out of date. Cy would wait for a shelf that nobody is making. "My orders" was right.
- **How often.** The mails came in that order in 7 of 12 scenes, with outages of 1 to 90 minutes (`set_peer("smtp", :down)`). The built server did the same when a relay answered 451 for Cy's address for 40 seconds.
- **Two more forms of it.** If the piece passes during the outage instead, "We'll email you when it's ready" came after "Your order is ready", also in 7 of 12. If the master uses "Disable and cancel orders" on Cy and enables the account again during the outage, then in all 12 Cy's only mail said that the canceled order is in the workshop.

### For the owner to decide

Each of these was seen, and may be what you want. README.md or NOTES.md names the first three.

1. **"Disable and cancel orders" cancels counter orders that the first release saved.** In the workshop in src/first_release/, using it on Otto cancels all three stools that he ordered as a master. The ticket says that it never cancels the workshop's orders. The dialog doesn't warn of this, nobody is mailed, and it can't be undone. If Otto is only demoted, he still sees those orders, and can cancel them himself.
2. **A disabled account's piece that has passed stays on the board,** which is the open question in NOTES.md. Its card doesn't say that the customer is disabled, and its price still counts in "Due at collection". The only way to clear it is to record that it was handed over.
3. **A master can pass their own work if someone else marks it finished.** Lena finishes a stool, is made a master, sends it back and reassigns it. Jonas marks it finished, and Lena passes it. The history shows every step.
4. **An invitation outlives the master who sent it.** Otto invites a second address of his as a master, and is then disabled. The link still works, and he's a master again. So when you remove a master, look under People for invitations too.
5. **A customer can take anyone's name, and a piece's history shows only names.** Ann renames herself "Master" and cancels her stool. Its history then reads "Ordered by Master" and "Canceled by Master".
6. **The invitation form keeps its last role.** After a master is invited, the name and address are cleared but the role isn't, so the next person is invited as a master too unless that's changed. The warning about masters stays on the screen.

### What was tried

- **The rules.** The built server was compared with a model written from NOTES.md, over 20 runs of 600 random steps, and never differed. The steps covered orders, requests, every stage, reassigning, limits, practice numbers, roles, edits to products, both ways of disabling, and killing the server.
- **Callers.** A visitor and a customer on the workshop's calls, ids that don't exist, inviting an address that's taken, and two masters disabling each other at once, which always left one.
- **Text and mail.** Reasons with line breaks, a lone dot, control characters, 500 emoji and only Unicode spaces. One full mailbox didn't hold up anyone else's mail.
- **The page.** Dialogs left open while the piece or request changed, a price changed while someone was ordering, a reload while typing, odd numbers and prices, the order book's search and sort, and random clicks in each role. The board and People were looked at in Chromium at 360 px.
- **Size.** With 25 apprentices, 4,005 orders and 1,000 waiting requests, the shop's and the master's lists each took under 50 ms on the server. Serving all 1,000 at once took 90 ms, and all the orders were there after a kill.

## 2027-01-09, at ea1c434

This looked where the review above didn't: accounts and addresses, the built server's page in a real browser, and the data folder. Two bugs were found, both with German email addresses. Both were seen in Chromium 156, and no other browser was tried.

### The bugs

**1. An invitation to a domain with ß is mailed to another domain, whose owner can take the account.**

- **Input.** Under People, invite Otto as a master, at `otto@weiß.de`. The field shows just that when Invite is pressed.
- **Right answer.** The link is mailed to otto@weiß.de, or the address is refused. weiß.de and weiss.de are different domains, and the link is all that shows who the invitee is. The server does mail the right one, `otto@xn--wei-7ka.de`, when it's called without the page.
- **What it did.** It said "The invitation is on its way", and mailed the link to `otto@weiss.de`. That link set a password, and signed in as a master. Otto got nothing, and the only sign is the spelling in the list of people. The form to join does the same, and sent `x@strasse.de` for `x@straße.de`.

**2. A first master whose domain has an umlaut can't sign in.**

- **Input.** Start a new server with `ADMIN_EMAIL=meister@tischlerei-müller.de`, and type that address and its password at /sign-in.
- **Right answer.** The master is signed in, as README.md says. The server accepted the address, and signs them in with it when it's called without the page.
- **What it did.** It said "Those details don't match an account." "Forgot your password?" then said that a link is on its way if the address has an account, and mailed nothing. "Create an account" with the same address made a second account, a customer's, listed as `meister@xn--tischlerei-mller-uzb.de`. So the workshop can't be opened until the server is restarted with another ADMIN_EMAIL, and nothing says so.
- **The other way round.** Mia, invited from the page at `mia@müller.de`, is listed as `mia@xn--mller-kva.de`. Once she had accepted, a sign-in that sent her address as she writes it was refused.

### For the owner to decide

Each of these was seen, and may be what you want.

1. **Mail is dropped after a long outage, and no screen says so.** With the relay down for 48 or 71 hours, Ann still got "Your order is ready". After 80 hours, which is a long weekend, she never did. She was told that she'd be mailed, and the board shows her piece like any other that's ready.
2. **A request can wait for good while its product is on offer.** Cy asks for a frame. The master gives the frame a new skill in place of its two, and sets their numbers to 0. When there's room, Bo orders a frame and gets it at once, while Cy still reads "Number 1 in line for this product". That follows from NOTES.md, since a request keeps its skills. The board points the request out, but Cy isn't told that ordering afresh would work.
3. **Disabling someone who is only invited ends their link, and enabling them doesn't restore it.** They're listed as invited again, but the link is refused, and "Forgot your password?" mails them nothing. Inviting them again works.
4. **Handing over a counter order says "Master owes €19.00".** The dialog doesn't give the name of the person at the counter, which is in the wishes.

### What was tried

- **Accounts.** Joining at an address that's invited or taken, in another case, or with odd characters. Old and replaced links, a master demoting themselves, and restarts with another ADMIN_EMAIL. One customer sent 20 orders at once, and got five.
- **The page, in Chromium.** Double clicks on the bench, two masters editing one product, and 14 ways to write a price in four locales. Markup in names, wishes and reasons. Back after a sign-out or a demotion, and another person signing in at an open screen. Plain http under a local name, and the order book, a piece, the skills, the bench and "My orders" at 360 px.
- **The data folder.** Each file cut short, changed by a bit or removed: the server either refused to start or had every order. It refused a second server on the same folder. Both earlier releases' folders opened, and had the same orders after a kill. Requests kept their turn when the clock was set back, in a scene.
- **Size, in Chromium.** With 5,040 counter orders and about 470 accounts, the master's "My orders" took 4 seconds to show, and the board, the order book, the records and People each under one.
- **Not tried.** Backups, since `stet deploy docker` and the check behind `--verify` need tools that this copy of Stet doesn't have. `stet release` otherwise passed.
