# Made by Our Apprentices

The order list of a woodworking shop that trains apprentices. Townspeople order stools, boxes and shelves at the cost of the materials. A product is offered only while an apprentice needs the practice, and each order goes to the one who'd gain the most. Apprentices mark their pieces finished, and the master passes them or sends them back. NOTES.md has the rules and the open questions.

    ADMIN_EMAIL=you@example.com ADMIN_PASSWORD=a-long-password stet run --watch

Open http://127.0.0.1:8081 and sign in with those, as the master. A checklist helps you open the shop, and can add a suggested catalog. `stet run` prints the mail that it would send, including invitations and the codes to join. It needs Node 22.15 or later.

There can be several masters, and each can demote or disable the others.

## What's proved

`stet prove` shows that no call to the server can break these. They're also checked each time that something is saved.

- An order is placed only for a listed product that exercises someone's unmet skill, counting the work that's already assigned.
- It goes to an apprentice with the most unmet skills in it, and of those, to one with the shortest queue. So does a reassigned piece, among the other apprentices.
- Only its apprentice begins a piece or marks it finished.
- Only the master passes a piece or sends it back, and only when it's finished. It's handed over only after it has passed, and a pass is never undone or moved to someone else.
- Only the master reassigns a piece or cancels it, except that its customer may cancel before it's begun.
- An order keeps its customer, price and skills, and is never deleted.
- Only the master changes the catalog, who is enrolled or away, and the practice numbers.

The first two start from each apprentice's orders and practice numbers. Gathering those, and finding who is taking orders, is only tested, against a plain model.

About who sees what, it's proved that the function which opens an apprentice's pieces and record works only for them and for the master. A customer gets a receipt only for their own order, and while the piece is being made, it doesn't depend on who has it, its skills or the master's remarks. The compiler checks that only the functions listed in src/main.stet open those rows.

## What's only tested

- That no reply to a customer gives a skill record away. A test changes a record, and compares every reply. What can be inferred from the offers is in NOTES.md.
- That the server accepts what it should, that the shop lists all that can be ordered, and that a full tie goes to whoever was enrolled first.
- Accounts and roles, the limits on a customer's orders, and the mail.
- Everything on the page, including its figures, and what happens with stale screens, races, lost replies and restarts.

Run `stet prove --thorough` and `stet test --thorough --scripts` to check it all.

## Where things are

- src/model/ has the plain rules: an order's stages, a skill record, and the choice of apprentice. Start with matching.stet.
- src/state.stet has what's saved, and with src/rules.stet, the rules for every change. src/access.stet says who may see and do what.
- The other files in src/ export what the screens in site/src/ call. Their tests are beside them.

The page uses Stet's look, data tables, dialogs, menus, tabs, toasts and icons. It leaves out MultiSelect, since a workshop has few enough skills to show them all as checkboxes, and uploads, since each product has a drawing in place of a photo.

## Putting it online
Stet's pages are experimental, and `stet doc KNOWN.pages` lists their known bugs.

For a hosting service, run `stet release --verify --target x86_64-linux-gnu` and then `stet deploy docker`, which adds a Dockerfile and out/backup. Ship everything in out/, and give it these settings. `stet doc DEPLOY BACKUPS` has the rest.
- HOST=0.0.0.0 serves other machines, and PORT is 8080 by default. HOSTS lists the names that people call it by, separated by commas, such as notes.example.com or a router's nas.lan or nas.fritz.box. The server refuses any other, apart from an address or a local name such as localhost.
- STET_BEHIND_PROXY=https says that a proxy in front of it handles TLS. With no proxy, as on a local network, set it to `none`. Passwords and cookies then travel unencrypted.
- DATA is the folder that it saves in, which has to be on a disk that lasts. After the first start, set DATA_THERE=1, so that it won't start empty if that disk is missing. Back it up with `out/backup --from FOLDER --to NEW_FOLDER`, and never with cp.
- ADMIN_EMAIL and ADMIN_PASSWORD add the master. Use an address that's yours, since its mail can reset the password. If no master can sign in, a new address adds another.
- SMTP is the mail relay's HOST:PORT, and SMTP_LOGIN is user:password@HOST if it needs a login. MAIL_FROM is the sender's address, and SITE_URL is where a mail's links lead. Without mail, nobody can join or be invited.
