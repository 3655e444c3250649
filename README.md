# Made by Our Apprentices

This web app is the order list of a woodworking shop that trains apprentices. Townspeople order stools, boxes and shelves, and pay for the materials when they collect. The app takes no payments.

The shop offers a product only while an apprentice needs the practice, and each order goes to the one who'd gain the most. Apprentices mark their pieces finished, and the master passes them or sends them back. The master can limit how many pieces each bench holds, and customers then join a waiting list while there's no room. NOTES.md has the rules in full.

## From an empty server to a finished stool

You need Stet, and Node 22.15 or later. Start the server in this folder:

    ADMIN_EMAIL=you@example.com ADMIN_PASSWORD=a-long-password stet run

It's running once it prints `ready 8080`. It saves in data/, and prints each mail in this terminal in place of sending it.

1. **Open the shop.** Go to http://127.0.0.1:8080, press "Sign in or join", and sign in with that address and password. You're the master. Press "Start with a suggested catalog".
2. **Invite an apprentice.** Press "Invite your apprentices", enter Lena and lena@example.com, and press "Invite". Her link is in the terminal, on the line after `mail: not sent, to "lena@example.com"`. It begins `http://127.0.0.1:8080/reset#`.
3. **Accept, as Lena.** Open the link, without its quotation marks. Enter a password such as a-long-password, press "Set password", and then "Sign in with it", which signs the master out.
4. **Order, as Ann.** Don't sign in yet, but press "Create an account", and join as Ann, at ann@example.com. Her code is in the terminal, on the line after `"Your code to join"`. Enter it, and press "Join" again. Press "Order" on the kitchen stool, and then "Order for €24.00".
5. **Make it, as Lena.** Sign out, by the menu at the top right, and sign in as Lena. The stool is on her bench. Press "Begin", and then "Mark finished".
6. **Pass it and hand it over, as the master.** Sign out, and sign in as you@example.com. Press "Pass" and confirm, and the terminal shows Ann's mail, "Your order is ready". Press "Hand over" and confirm. Under "Orders", the stool is now collected.

While you edit the code, `stet run --watch` rebuilds it as you go. The page is then on port 8081, so change 8080 to that in a mailed link.

## What a master should know

- **There can be several masters,** and each can demote or disable the others, under People. There a master can also disable an account and cancel its orders in one step.
- **An invitation outlives the master who sent it.** Its link still works after they're demoted or disabled, even if it makes someone a master. So when you remove a master, look under People for invitations too, and withdraw any that you don't trust.
- **What a master orders is a counter order,** for someone who has come to the counter. It belongs to the workshop, and not to that master.
- **Mail about an order or a request outlasts an outage of up to 14 days.** It's tried for 15 days from its first failure. After that, or at once if the relay refuses the address or the message, it's given up, which only the log shows.

## What's proved

`stet prove` shows that no call to the server can break these rules. An apprentice *can take* a piece if they're taking orders, have room under their limit, and have an unmet skill in it, counting the work that's already assigned.

Offering and assigning:

- The shop offers exactly the listed products that someone can take.
- A new order is for a listed product, and goes to someone who can take it. Nobody else who can take it has more unmet skills in it, or as many and a shorter queue.
- A reassigned piece goes to the best of the other apprentices, and only goes over a limit if none of them has room.
- An apprentice who is enrolled without a password is marked as invited, and takes no orders. That mark can't be taken off before they've chosen one.

The waiting list:

- No request is left waiting while someone can take it, and none is served while an older one can be taken.
- A request belongs to whoever asked, has the price that their page sent back, and keeps its terms. It becomes at most one order, for that person and on those terms. It's never deleted, and never changes once it has been served or has ended.
- Only whoever asked withdraws a request, and if they asked as a master, they have to be one still. Only a master declines one, with a reason, unless its product is unlisted or gone.

Orders and their pieces:

- An order takes the next number, and keeps its customer, their wishes, and its product as that was when it was placed or asked for. It's a counter order exactly when a master placed it or asked for it, and is never deleted.
- Only its apprentice begins or finishes a piece. Only a master passes it or sends it back, once it's finished, and nobody passes their own.
- Only a master hands a piece over, once it has passed, or reassigns it, while it's still to be made. So a pass counts for whoever last finished the piece.
- Only a master cancels an order, except that its customer may before it's begun, if it isn't a counter order.
- A piece only goes back a stage when it's sent back. A pass is never undone, and a canceled or collected order never changes again.
- Each step adds one entry to the order's history, with the time and the account, and nothing else changes that. The page shows the account's present name, which a customer chooses.

Settings and accounts:

- Only a master changes the catalog, the practice numbers, the bench limits, who is enrolled or away, someone else's name, or that of a past or present apprentice. A product never has a skill that's been removed.
- Disabling an account never ends a request that it made as a master.
- When "Disable and cancel orders" succeeds, none of the account's own requests is left waiting. Each of its own orders that was still to be made or inspected is canceled, with a reason that isn't blank, and no other order changes.

Who sees what:

- Anyone but a master has only their own orders and requests in "My orders", and none that they made as a master. They can't tell a counter order from a stranger's by trying to cancel it, or someone else's request from none by trying to withdraw it.
- An order in that list, its mail and a refusal to cancel it never depend on a skill record or the master's remarks, or tell a finished or sent-back piece from one that's being made. They may give the reason for a cancellation, and the maker's name once the piece has passed. A request there shows nothing of any apprentice.
- A customer can't open a bench, a skill record or a piece's history. An apprentice can open only their own, and isn't shown how the apprentices compared.
- Only the functions listed in src/main.stet can look inside an order, a request or an apprentice's own numbers.
- When a mail about an order is written, its subject is true of that order, and it's addressed to its customer. It isn't written if their account is disabled, or if it's a counter order and they aren't a master, and nothing else stops true news from being written.

Two more rules are checked on every call, and not proved. A reassigned piece goes to the apprentice whom the master was shown, or else stays where it is. No order is given to an account that has no password yet, even if it isn't marked as invited.

The proofs go by each account's role and by the saved list of apprentices, and cover only what this build saves. They trust Stet's store and its sign-in, and that a later request gets a later id. They say nothing of a call that panics, or of how long one takes.

## What's only tested

- **Offers and the waiting list.** The server is compared with a plain model while apprentices come and go. That covers who wins a full tie, who is shown as next in line, which products take requests, and which requests the board points out. Other tests cover a request's place in line, and that unlisting a product declines its requests.
- **Orders.** Tests show that the server accepts what it should and saves what was asked for, at the price that was shown. They also cover a customer's limits, and that their list is complete and has the newest first.
- **Accounts.** Tests cover who may change a role, that the list of apprentices follows the accounts, and the rest of what disabling does, including that it ends nobody else's request. They also show that links and codes go to the address that was typed, and that no spelling of it gets a second account.
- **Privacy in every other reply.** Tests change a skill record, a remark or a request, and compare all that an outsider is sent. That includes the functions that read every record to work out the offers. NOTES.md says what can be inferred from those.
- **Mail.** Its wording, and when and to whom it's sent, are tested. So is that an order's mail is still true as the relay takes it, never follows a later one, and outlasts an outage.
- **Workshops that earlier releases saved.** Tests open them, sign in, and see that their waiting mail still goes.
- **The page.** All of it is only tested, including its figures and how it reads a price, as are stale screens, races, lost replies, crashes and restarts.

Run `stet prove --thorough` and `stet test --thorough --scripts` to check it all. After changing the layout, also run `stet test src/layout.tests --browser`, which needs Chromium.

## Where things are

- src/model/ has the plain rules: an order's stages, a skill record, and the choice of apprentice. Start with matching.stet.
- src/state.stet has what's saved, and the rules for every change, by subject. src/rules.stet has the test behind most of them, and src/access.stet says who may see and do what.
- src/dispatch.stet works out what's on offer and gives out orders, and src/waiting_list.stet serves the requests at the end of every change.
- src/notices.stet writes and sends the mail about orders and requests, and src/addresses.stet finds the account for any spelling of an address.
- Four files are only for proofs. src/brief.stet states the rules for offering, assigning and serving, src/settling.stet what serving may change, src/disabling.stet what goes with a disabled account, and src/privacy.stet what a customer may know.
- Most other files in src/ export what the screens in site/src/ call. Their tests are beside them, and what the tests share is in src/helpers/.

The page uses Stet's look, data tables, dialogs, menus, tabs, toasts and icons. It leaves out MultiSelect, since a workshop has few enough skills to show them all as checkboxes, and uploads, since each product has a drawing in place of a photo.

## Putting it online

Stet's support for web pages is experimental. For a hosting service, run `stet release --verify --target x86_64-linux-gnu` and then `stet deploy docker`, which adds a Dockerfile and out/backup. Ship everything in out/, and give it these settings.

- HOST=0.0.0.0 serves other machines, and PORT is 8080 by default. HOSTS lists the names that people call it by, separated by commas, such as notes.example.com or a router's nas.lan or nas.fritz.box. The server refuses any other, apart from an address or a local name such as localhost.
- STET_BEHIND_PROXY=https says that a proxy in front of it handles TLS. With no proxy, as on a local network, set it to `none`. Passwords and cookies then travel unencrypted.
- DATA is the folder that it saves in, which has to be on a disk that lasts. After the first start, set DATA_THERE=1, so that it won't start empty if that disk is missing. Back it up with `out/backup --from FOLDER --to NEW_FOLDER`, and never with cp. Do that before upgrading, since an earlier release can't open what this one saves.
- ADMIN_EMAIL and ADMIN_PASSWORD add the master. Use an address that's yours, since its mail can reset the password. If no master can sign in, a new address adds another.
- SMTP is the mail relay's HOST:PORT, and SMTP_LOGIN is user:password@HOST if it needs a login. MAIL_FROM is the sender's address, and SITE_URL is where a mail's links lead. Without mail, nobody can join or be invited.

## If an earlier release saved your workshop

A new workshop can skip this. This program opens the data folder of any earlier release of it, and the tests keep folders from three of those. src/first_release/ is from the very first version, src/second_release/ from the last without bench limits, and src/third_release/ from the last that took each spelling of an address for a different one. Old data has three exceptions to the rules.

- **Orders from the first release are never counter orders,** since it didn't record who was a master at the time. They stay with the account that placed them. So a former master still sees their wishes, is mailed about them, has them counted toward their limits, and can cancel one that hasn't been begun. Disabling the account stops that, and "Disable and cancel orders" cancels them with the account's own.
- **One address may have two accounts,** such as mia@müller.de and mia@xn--mller-kva.de. Both are kept, and each spelling reaches the account that People lists under it, whether to sign in or to reset a password. For any other account, People may list either spelling.
- **Mail that was left waiting may go as it was written,** even if it's no longer true.
