# Notes

## Rules that always hold

Who may see and do what:

- **Anyone** may see the products that are on offer or taking requests, and may create a customer's account.
- **A customer** may order what's on offer, follow their own orders, and cancel one that hasn't been begun. They may ask for a product that's taking requests, and follow and withdraw their own request. They never see anyone else's order or request, an apprentice's skill record, or the master's remarks on a piece, apart from the reason for canceling it.
- **An apprentice** may also see their own pieces and their own skill record, and nobody else's.
- **The master** sees every order, request and record. Only a master changes skills, products, practice numbers, bench limits and roles, who is away, or the name of someone who is or has been an apprentice.
- **A counter order or request is the workshop's.** That's any that someone makes while they're a master, and such a request becomes a counter order. While they aren't a master, it isn't among their orders, they can't cancel or withdraw it, it doesn't count toward their limits, and they get no mail about it, even mail that was already waiting. It's theirs again if they're made a master again, and the workshop always shows it under their name. README.md has the exception for the oldest orders.

Offering and assigning:

- A skill is unmet for an apprentice while their passed pieces and their assigned pieces that exercise it are, together, fewer than their practice number.
- An apprentice has room while their queue is below their limit, or they have none. They can take a piece if they're taking orders, have room, and have an unmet skill in it.
- A listed product is offered, and can be ordered, only while someone can take it.
- Of those who can take it, an order goes to the apprentice with the most unmet skills in it. A tie goes to the shorter queue.
- No new order goes to an apprentice without room. Lowering a limit takes no piece away.
- **An invited apprentice takes no orders until they've chosen a password.** So no product is offered for their sake, they're never proposed or next in line, and the master's list marks them as invited. Their own numbers, and being away, can be set beforehand and then hold.

The waiting list:

- A listed product that isn't on offer takes requests only if it would be on offer with no limits, once the waiting requests had been served.
- No request is left waiting while someone can take it, or is overtaken by a later request or order when it could have been taken. One that nobody can take keeps its place, and holds up nobody.
- A request becomes at most one order, for whoever asked and with their wishes. Until then it has no number or apprentice, counts in no record, and shows a customer nothing of any apprentice.
- Only a master declines a request, and has to give a reason. An ended request never comes back.

Making:

- Only the apprentice who has a piece can begin it or mark it finished.
- Only a master passes a piece or sends it back, and only once it's finished. Nobody passes a piece that they made, and a reassigned piece was made by whoever last finished it.
- A piece is only handed to its customer after it has passed.
- A piece that has passed stays passed, and stays in the record of the apprentice who finished it.
- A piece only goes back a stage when a master sends it back. A canceled order stays canceled.
- Only a master reassigns a piece, and only while it's still to be made, so a finished one has to be sent back first.
- An order keeps its number, its customer and their wishes, and the name, description, price and skills that its product had when it was placed or asked for. Orders are never deleted.
- Every step is added to the order's history, with who took it and when. Nothing there is ever changed or removed.

Disabling an account:

- Only a master does it, never to their own account, and it happens whole or not at all. It sends that account no mail, and never ends a counter order or request, or anyone else's.
- "Disable" ends the account's own requests, and leaves its orders alone.
- "Disable and cancel orders" also cancels all of its own orders that are still to be made or inspected, even if it's already disabled. Each is an ordinary cancellation, with the one reason that the master gave, which can't be blank. The room that's freed goes to the waiting list in the usual turn, and never to that account's own requests.
- A piece that has passed stays on the board, to be handed over. The master is told how many orders were canceled and how many were left, and enabling the account brings none back.

Addresses and mail:

- A link or a code only goes to the address that was typed, and one address never gets a second account.
- Wherever an address is given, a domain with an umlaut or ß is the same as its `xn--` spelling, and never the same as one with "ue" or "ss". README.md has the rule for an address that already has two accounts.
- Mail about an order is true when it's sent, and never follows a later mail about that order. README.md has the exception for mail that an earlier release left waiting.

## Other rules that a user would notice

Apprentices:

- Someone who has a password is given orders from when the master makes them an apprentice. They get none while they're away, or once their account is disabled or has another role. When it's restored they take orders again, even if they had been away. Their record stays.
- A piece stays with an apprentice who is away, has left or hasn't accepted their invitation until the master reassigns it, and the board points it out.
- An apprentice's queue is their pieces that haven't passed yet, including those that wait for inspection.
- A bench limit is from 1 to 20. An apprentice's own comes before the usual one, which may be none, as it is at first. Their own is kept if they leave and come back.
- A changed practice number applies at once to everyone who has none of their own.
- One piece counts once for each of its skills, however often it's sent back. A canceled piece doesn't count, so its product may be offered again.
- An apprentice may order something, and be the one to make it.
- An apprentice who is made a master keeps their pieces. They may finish, send back, reassign, cancel or hand over one of those, but get no Pass button on it, even if they're the only master.

Who gets a piece:

- The rule chooses the apprentice, at the moment of ordering, and the master can't pick another. If the queues tie too, the order goes to whoever was enrolled first. An invited apprentice is enrolled from the invitation.
- A piece that's reassigned goes, by the same rule, to the best of the other apprentices who are taking orders and have room. If none of those needs it, it goes to the shortest of their queues, since the customer is still waiting. If nobody else has room, it goes to the best of all the others, over their limit. All of the practice goes to whoever finishes it.
- A piece is only reassigned to the apprentice whom the master was shown. If someone else has become next in line, the master is asked again.
- Whoever is given a reassigned piece reads its whole history, including who had it and why it was sent back.

Orders and requests:

- A customer's account may have five orders in the workshop at a time, and place fifteen in 24 hours. A waiting request counts toward the five. Each request counts once toward the fifteen, from when it was made, whatever becomes of it. The limits are for each account, even if one person has several, and a master has none.
- Someone who presses Order just as the benches fill, or joins the waiting list just as the product comes on offer, is refused and shown the other button, with their wishes kept.
- A customer sees a request's place among all those for that product, including the workshop's. One that becomes an order is dated from then, and one that has ended stays in their list, which says why.
- The board points out a request only once nobody who is taking orders has an unmet skill in it, counting their pieces and not the waiting list.
- The master can cancel any order that hasn't passed, and has to give a reason, which the customer sees.
- A customer is told the maker's name once the piece has passed, and not before.
- A piece that nobody collects stays on the board until the master hands it over to someone.
- What can be inferred from the offers is accepted. A customer who orders or asks for a product until it closes learns how much practice and room were left, and an apprentice learns a little about the others from which orders come to them.

Mail:

- A customer is mailed when their piece has passed, and if the master cancels it. They're also mailed when their request becomes an order, with its price, or is declined, even if it was their own step that did it. Mail about an order or a request is dropped if it's tried while their account is disabled.
- "Your order is in the workshop" is dropped if it's still waiting when the piece passes or is canceled, by anyone, and "Your order is ready" when it's handed over. That one gives the maker's name and the details for collecting as they are when it's sent.

The catalog:

- "On offer for 3 more orders" counts only those that the benches have room for now.
- Unlisting or removing a product declines its requests, and listing it again doesn't bring them back.
- A skill can't be removed while a product exercises it. Removing one takes it out of every record.
- A price may have a decimal point or a decimal comma, and so no mark between its thousands. 1.250 is refused, and not read as 1.25.
- The page is in English, with prices in euros.

Accounts:

- Once an invitation is sent, its form is cleared and the role goes back to Apprentice. A refused one keeps the name, the address and the role.
- Spaces around a typed address are left out. Joining and inviting take only ASCII before the @. A domain with an emoji or a look-alike character, such as a full-width letter, has to be typed in its ASCII spelling.
- Under People, a master can correct anyone's name. Someone who is or has been an apprentice sees theirs on their account screen, and is told to ask a master. That includes someone who was only invited as one. Masters and everyone else choose their own.
