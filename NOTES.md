# Notes

## Open questions

None.

## Rules that always hold

Who may see and do what:

- **Anyone** may see the products that are on offer or taking requests, and may create a customer's account.
- **A customer** may order what's on offer, follow their own orders, and cancel one that hasn't been begun. They may ask for a product that's taking requests, and withdraw their own request. They never see anyone else's order.
- **An apprentice** may also see their own pieces and their own skill record, and nobody else's. They may begin their own pieces and mark them finished.
- **The master** sees every order and every record. Only the master changes skills, products, practice numbers, bench limits and roles, or the name of someone who is or has been an apprentice.
- **Someone who isn't a master** has among their orders, and can cancel or withdraw, only what they ordered or requested for themselves. README.md gives the limit on old orders.

Addresses and mail:

- A link or a code only goes to the address that was typed, and one address never gets a second account.
- Wherever an address is given, a domain with an umlaut or ß is the same as its `xn--` spelling, and never the same as one with "ue" or "ss". README.md has the rule for an address that already has two accounts.
- Mail about an order is true when it's sent, and never follows a later mail about that order. Mail that an earlier release left waiting may go as it is.

Offering and assigning:

- A skill is unmet for an apprentice while their passed pieces and their assigned pieces that exercise it are, together, fewer than their practice number.
- An apprentice has room while their queue is below their limit, or they have none. They can take a piece if they're taking orders, have room, and have an unmet skill in it.
- A listed product is offered, and can be ordered, only while someone can take it.
- No new order goes to an apprentice without room. Lowering a limit takes no piece away.
- No order is ever given to someone who hasn't accepted their invitation, and only a master decides who is an apprentice or is away.
- Of those who can take it, an order goes to the apprentice with the most unmet skills in it. A tie goes to the shorter queue.
- Customers never see an apprentice's skill record, or the master's remarks on a piece, apart from the reason for canceling it.

The waiting list:

- A listed product that isn't on offer takes requests only if it would be on offer with no limits, once the waiting requests had been served.
- No request is left waiting while someone can take it, or is overtaken by a later request or order when it could have been taken. One that nobody can take keeps its place, and holds up nobody.
- A request becomes at most one order, for whoever asked, with their wishes and the name, description, price and skills that its product had when they asked. Until then it has no number or apprentice, and counts in no record.
- Only whoever asked and the masters see a request, and it shows a customer nothing of any apprentice.
- A request that a master makes is the workshop's, and becomes a counter order. Their role when they asked decides that.
- Only a master declines a request, and has to give a reason. An ended request never comes back.

Disabling an account and canceling its orders:

- Only a master does it, never to their own account, and it happens whole or not at all.
- It cancels all of that account's own orders that are still to be made or inspected, and never anyone else's or the workshop's. README.md gives the limit on old orders.
- The room that it frees goes to the waiting list in the usual turn, and never to that account's own requests.

Making:

- Only the apprentice who has a piece can begin it or mark it finished.
- Only the master can pass a piece or send it back, and only once it's finished.
- A piece is passed only by a master who didn't make it. A reassigned piece was made by whoever last finished it. Earlier passes stand.
- A piece is only handed to its customer after it has passed.
- A piece that has passed stays passed, and stays in the record of the apprentice who finished it.
- A piece only goes back a stage when the master sends it back. A canceled order stays canceled.
- A piece is only reassigned while it's still to be made, so a finished one has to be sent back first.
- An order keeps its number, its customer and their wishes, and the name, description, price and skills that its product had when it was placed or asked for. Orders are never deleted.
- Every step is added to the order's history, with who took it and when. Nothing there is ever changed or removed.

## Other rules that a user would notice

- The rule chooses the apprentice, at the moment of ordering, and the master can't pick another.
- A changed practice number applies at once to everyone who has none of their own.
- A bench limit is from 1 to 20. An apprentice's own comes before the usual one, which may be none, as it is at first. Their own is kept if they leave and come back.
- An apprentice may order something, and be the one to make it.
- An apprentice's queue is their pieces that haven't passed yet, including those that wait for inspection. If the queues tie too, the order goes to whoever was enrolled first.
- One piece counts once for each of its skills, however often it's sent back. A canceled piece doesn't count, so its product may be offered again.
- An invited apprentice takes orders only once they've chosen a password. Until then no product is offered for their sake, they're never proposed or next in line, and the master's list marks them as invited. Their own numbers, and being away, can be set beforehand and then hold. For a full tie, they're enrolled from the invitation.
- A piece that was already given to someone who hasn't accepted stays with them until the master reassigns it, and the board points it out.
- Someone who has a password is given orders from when the master makes them an apprentice. They get none while they're away, or once their account is disabled or has another role. When it's restored they take orders again, even if they had been away. Their record stays, and so do their pieces, until the master reassigns those.
- A piece that's reassigned goes, by the same rule, to the best of the other apprentices who are taking orders and have room. If none of those needs it, it goes to the shortest of their queues, since the customer is still waiting. If nobody else has room, it goes to the best of all the others, over their limit. Only the master reassigns, and all of the practice goes to whoever finishes the piece.
- A piece is only reassigned to the apprentice whom the master was shown. If someone else has become next in line, the master is asked again.
- Whoever is given a reassigned piece reads its whole history, including who had it and why it was sent back.
- An apprentice who is made a master keeps their pieces. They may finish, send back, reassign, cancel or hand over one of those, but get no Pass button on it, even if they're the only master.
- The master can cancel any order that hasn't passed, and has to give a reason, which the customer sees.
- The catalog's "On offer for 3 more orders" counts only those that the benches have room for now.
- Someone who presses Order just as the benches fill, or joins the waiting list just as the product comes on offer, is refused and shown the other button, with their wishes kept.
- The board points out a request only once nobody who is taking orders has an unmet skill in it, counting their pieces and not the waiting list.
- A request that becomes an order is dated from then. A customer sees its place among all the requests for that product, including the workshop's.
- Unlisting or removing a product declines its requests, and listing it again doesn't bring them back.
- Disabling an account ends its own requests, with no mail, but not the workshop's. A request that has ended stays in its customer's list, which says why.
- "Disable" leaves an account's orders alone. "Disable and cancel orders" asks for one reason, which can't be blank, and says how many it canceled. Each is an ordinary cancellation, but with no mail, and enabling the account brings none back. It also works on an account that's already disabled. A piece that has passed stays in its maker's record and on the board, to be handed over, and the master is told how many were left.
- Once an invitation is sent, its form is cleared and the role goes back to Apprentice. A refused one keeps the name, the address and the role.
- Spaces around a typed address are left out. Joining and inviting take only ASCII before the @. A domain with an emoji or a look-alike character, such as a full-width letter, has to be typed in its ASCII spelling.
- Customers join by themselves, and the limits are for each account, even if one person has several.
- A customer's account may have five orders in the workshop at a time, and place fifteen in 24 hours. A waiting request counts toward the five. Each request counts once toward the fifteen, from when it was made, whatever becomes of it. The master has no limit, and orders for people who come to the counter.
- Any order or request that a master makes is the workshop's. While they aren't a master, they get no mail about it, even mail that was still waiting to be sent, and it doesn't count toward their limits. It's among their orders again if they're made a master again. The workshop still shows it under their name.
- A customer is mailed when their piece has passed, and if the master cancels it, unless that's done as their account is disabled. They're also mailed when their request becomes an order, with its price, or is declined, even if it was their own step that did it.
- "Your order is in the workshop" is dropped if it's still waiting when the piece passes or is canceled, by anyone, and "Your order is ready" when it's handed over. That one gives the maker's name and the details for collecting as they are when it's sent.
- A customer is told the maker's name once the piece has passed, and not before.
- What can be inferred from the offers is accepted. A customer who orders or asks for a product until it closes learns how much practice and room were left, and an apprentice learns a little about the others from which orders come to them.
- Customers pay when they collect. The app takes no payments. A piece that nobody collects stays on the board until the master hands it over to someone.
- A price may have a decimal point or a decimal comma, and so no mark between its thousands. 1.250 is refused, and not read as 1.25.
- A skill can't be removed while a product exercises it. Removing one takes it out of every record.
- Under People, a master can correct anyone's name. Someone who is or has been an apprentice sees theirs on their account screen, and is told to ask a master. That includes someone who was only invited as one. Masters and everyone else choose their own.
- The page is in English, with prices in euros.
