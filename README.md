# Made by Our Apprentices

The order list of a woodworking shop that trains apprentices. Townspeople order stools, boxes and shelves at the cost of the materials. A product is offered only while an apprentice needs the practice, and each order goes to the one who'd gain the most. The master can limit each bench, and customers then join a waiting list while there's no room. Apprentices mark their pieces finished, and the master passes them or sends them back. NOTES.md has the rules and the open questions.

    ADMIN_EMAIL=you@example.com ADMIN_PASSWORD=a-long-password stet run --watch

Open http://127.0.0.1:8081 and sign in with those, as the master. A checklist helps you open the shop, and can add a suggested catalog. `stet run` prints the mail that it would send, including invitations and the codes to join. It needs Node 22.15 or later.

There can be several masters, and each can demote or disable the others. Under People, a master can also disable an account and cancel its own orders in one step. A piece that has passed isn't canceled, and stays on the board.

An order that a master places or asks for is a counter order. It's the workshop's, so they lose it when they're demoted. **Orders that the first release saved are an exception,** since it didn't record who was a master at the time. Those stay with the account that placed them, so a former master still sees their wishes, is mailed about them, has them counted toward their limits, and can cancel one that hasn't been begun. Disabling the account stops that. "Disable and cancel orders" takes them for the account's own, and cancels them too.

An address such as mia@müller.de is the same as mia@xn--mller-kva.de, and People may list either. **If an earlier release gave it an account in both spellings, both are kept, and each spelling reaches the account that People lists under it,** whether to sign in or to reset a password.

**Mail about an order or a request outlasts an outage of up to 14 days.** It's tried for 15 days from its first failure, and only sent while it's still true. After that, or at once if the relay refuses the address or the message, it's given up, which only the log shows.

## What's proved

`stet prove` shows that no call to the server can break these rules. An apprentice *can take* a piece if they're taking orders, have room under their limit, and have an unmet skill in it, counting the work that's already assigned.

Offering and assigning:

- The shop offers exactly the listed products that someone can take.
- A new order is for a listed product, and goes to someone who can take it. Nobody else who can take it has more unmet skills in it, or as many and a shorter queue. That includes an order from the waiting list.
- A reassigned piece goes to the best of the other apprentices, ranked in the same way. It only goes over a limit if none of them has room.
- An apprentice who is enrolled without a password is marked as invited, and takes no orders. That mark can't be taken off before they've chosen one.

Making:

- Only its apprentice begins a piece or marks it finished.
- Only a master passes a piece or sends it back, and only when it's finished. Nobody passes a piece that's assigned to them.
- Only a master hands a piece over, and only after it has passed.
- Only a master reassigns a piece, and only while it's still to be made. So a pass counts for the apprentice who last marked the piece finished.
- Only a master cancels an order, except that its customer may before it's begun, if it isn't a counter order.
- A piece only goes back a stage when a master sends it back. A pass is never undone, and a canceled or collected order never changes again.

Orders and settings:

- An order takes the next number, and copies its product as it was listed when it was placed or asked for. It keeps those, its customer and their wishes, and is never deleted.
- A new order is a counter order exactly when a master placed it or asked for it, and that never changes.
- Each step adds one entry to the order's history, which says what was done, when, and from which account. Nothing else changes that history. The page shows that account's present name, which a customer chooses.
- Only a master changes the catalog, the practice numbers, the bench limits, or who is enrolled or away. A product never has a skill that's been removed.
- Only a master changes someone else's name, or that of a past or present apprentice.

The waiting list:

- No request is left waiting while someone can take it, so a new order can't overtake one. A request is only served when no older one can be taken.
- A request belongs to whoever asked, and has the price that their page sent back as the one shown. It keeps its terms and wishes, and is never deleted.
- It becomes at most one order, for the same person and with the same terms and wishes. Once it has been served or has ended, it never changes again.
- Only whoever asked withdraws a request. If they asked as a master, they have to be one still.
- Only a master declines a request, with a reason that isn't blank. One is only declined as unlisted if its product is unlisted or gone.
- Disabling an account never ends a request that was made as a master. That it ends nobody else's is only tested.

When "Disable and cancel orders" succeeds:

- The reason isn't blank.
- Each of that account's own orders that was still to be made or inspected is canceled, with one new entry that gives who did it, when and why.
- Nobody else's order changes, and nor does a counter order or a piece that has passed.
- None of the account's own requests is left waiting, so none gets the room that's freed.

Whenever a mail about an order is written:

- Its subject is true of that order: "in the workshop" until the piece passes or is canceled, "ready" from its pass until it's handed over, and "canceled" once it is.
- It's addressed to that order's customer, and isn't written if their account is disabled, or if it's a counter order and they aren't a master. Nothing else stops true news from being written. Its wording, and queuing and sending it, are only tested.

Who sees what:

- For anyone but a master, "My orders" has only their own orders, and no counter order. If they try to cancel a counter order, they're refused just as for a stranger's.
- An order in that list, the mail that it's in the workshop, ready or canceled, and a refusal to cancel it never depend on a skill record or the master's remarks. Nor do they tell a finished or sent-back piece from one that's being made. They may give the reason for a cancellation, and the maker's name once the piece has passed.
- People see only their own requests in that list, and those that they made as a master only while they are one. A request there shows nothing of any apprentice. Withdrawing anyone else's is refused as if there were no such request.
- A customer can't open a bench, a skill record or a piece's history. An apprentice can open only their own, and a history doesn't show them how the apprentices compared.
- Only the functions listed in src/main.stet can look inside an order, a request or an apprentice's own numbers. Some of those read every record, to work out the offers. That their other answers give nothing away is only tested.

Two more rules are checked on every call, and not proved. A reassigned piece goes to the apprentice whom the master was shown, or else stays where it is. No order is given to an account that has no password yet, even if it isn't marked as invited.

Where the proofs stop:

- They go by each account's role and by the saved list of apprentices. Who may change a role, and that the list follows the accounts, are only tested.
- They cover what this build saves, and not what an earlier one did. The first release marked no order as a counter order, so the rules for counter orders don't protect any of its orders.
- They trust Stet's store and its sign-in, and that a later request gets a later id. They say nothing of a call that panics, or of how long one takes.

## What's only tested

- That no other reply gives away a skill record or a remark, whether to a customer or to another apprentice. Tests change a record or the remarks, and compare every reply. What can be inferred from the offers is in NOTES.md.
- That an apprentice stops taking orders when their account is disabled or has another role, and starts again when it's restored. That a full tie goes to whoever was enrolled first, and that the master is shown the right apprentice as next in line. That an invited apprentice starts once they accept. Whether a product that isn't on offer takes requests or is spoken for, and which requests the board points out. These are compared with a plain model, in which four apprentices come and go while the catalog, the limits and the waiting list change.
- That a workshop which the first release saved still opens, and that those who haven't accepted are then marked as invited. src/first_release/ has one. That one from before bench limits opens with none, and with the same offers and proposals. src/second_release/ has one.
- That unlisting or removing a product declines all its requests, that plain "Disable" ends an account's own, and that disabling ends nobody else's. A request's place in line, the wording of its mail, and that no other reply shows whose it is or what it says.
- That "Disable and cancel orders" disables the account, is refused to anyone but a master and on their own account, sends that customer no mail, gives the right counts, and is saved whole or not at all in a crash. The plain model has this step too.
- That the server accepts what it should and saves what was asked for, that an order has the price that its customer was shown, and that a customer's list has all of their orders, with the newest first.
- That links and codes go to the address that was typed, and that no spelling of it gets a second account. A drawn test gives look-alike domains on every form and in ADMIN_EMAIL. That accounts which were saved in either spelling, or in both, still sign in. src/third_release/ has those.
- Accounts and roles, the limits on a customer's orders and requests, and when and to whom mail is sent. That includes leaving a former master's counter orders out of both.
- That an order's mail is written afresh at each try, is checked again just before the relay takes it, never follows a later one, and outlasts an outage. A drawn test judges each mail by a plain model, and others play a slow relay and outages of 14 days. That mail which an earlier release left waiting still goes.
- Everything on the page, including its figures and how it reads a price, and what happens with stale screens, races, lost replies and restarts.

Run `stet prove --thorough` and `stet test --thorough --scripts` to check it all. After changing the layout, also run `stet test src/layout.tests --browser`, which needs Chromium.

## Where things are

- src/model/ has the plain rules: an order's stages, a skill record, and the choice of apprentice. Start with matching.stet.
- src/state.stet has what's saved, and with src/rules.stet, the rules for every change. src/access.stet says who may see and do what.
- src/waiting_list.stet serves the requests, at the end of every change and as part of it.
- src/brief.stet states the rules for offering, assigning and serving on the saved rows, src/settling.stet what serving may change, src/disabling.stet which orders and requests go with a disabled account, and src/privacy.stet what a customer may know. Those are only for proofs.
- src/notices.stet writes and sends the mail about orders and requests, and src/addresses.stet finds the account for any spelling of an address.
- The other files in src/ export what the screens in site/src/ call. Their tests are beside them.

The page uses Stet's look, data tables, dialogs, menus, tabs, toasts and icons. It leaves out MultiSelect, since a workshop has few enough skills to show them all as checkboxes, and uploads, since each product has a drawing in place of a photo.

## Putting it online
Stet's pages are experimental, and `stet doc KNOWN.pages` lists their known bugs.

For a hosting service, run `stet release --verify --target x86_64-linux-gnu` and then `stet deploy docker`, which adds a Dockerfile and out/backup. Ship everything in out/, and give it these settings. `stet doc DEPLOY BACKUPS` has the rest.
- HOST=0.0.0.0 serves other machines, and PORT is 8080 by default. HOSTS lists the names that people call it by, separated by commas, such as notes.example.com or a router's nas.lan or nas.fritz.box. The server refuses any other, apart from an address or a local name such as localhost.
- STET_BEHIND_PROXY=https says that a proxy in front of it handles TLS. With no proxy, as on a local network, set it to `none`. Passwords and cookies then travel unencrypted.
- DATA is the folder that it saves in, which has to be on a disk that lasts. After the first start, set DATA_THERE=1, so that it won't start empty if that disk is missing. Back it up with `out/backup --from FOLDER --to NEW_FOLDER`, and never with cp. Do that before upgrading, since an earlier release can't open what this one saves.
- ADMIN_EMAIL and ADMIN_PASSWORD add the master. Use an address that's yours, since its mail can reset the password. If no master can sign in, a new address adds another.
- SMTP is the mail relay's HOST:PORT, and SMTP_LOGIN is user:password@HOST if it needs a login. MAIL_FROM is the sender's address, and SITE_URL is where a mail's links lead. Without mail, nobody can join or be invited.
