# Gift Bags That Match

A page for a committee with a table full of donations. It shares them evenly among gift bags, and
lists what to buy to bring the thinner bags up to the rest. It opens on an example, and
**Start our own** clears that away.

1. **People.** Type or paste the names. Beside each, enter what they'd rather not get: a kind of
   gift, one gift, or a word such as "nuts".
2. **Gifts.** Enter what there is and its rough value, and how many of each kind every bag should
   contain. Those are the essentials.
3. **Bags.** Set the budget, and **Stop at** if a bag need only be worth so much. Tap one thing and
   then another to swap them. What you move is pinned there. Tick **Packed**, and later changes
   won't reshuffle that bag.
4. **Shopping.** Tick things off as they're bought, or record what was really bought, what it cost
   and who paid.
5. **Print** large packing slips and the shopping total, or the treasurer's spending report.

The plan is saved in the browser, changes can be undone, and the **Plan** menu saves it as a file for
someone else to open. There's no server. It's written in Stet, whose pages are experimental.

    stet run --watch    # serves it at http://127.0.0.1:8080
    stet test           # runs the tests, some of them in Chromium
    stet prove          # proves the claims
    stet release        # writes the site to site/dist

## What someone declines

- **One entry can name several things.** The whole words "and" and "or", the marks & and /, commas
  and semicolons all separate them. Each is declined as if it had been entered alone, without its
  leading "no". Words with only spaces between them stay one phrase, as in "wool socks".
- **A gift or kind that's chosen from the list is just that,** whatever its name. If it's removed,
  its whole name stays declined as one phrase. An older page kept some such names as if they had
  been typed, so one of those that ends in "free" counts both ways, as below.
- **A word is looked for in a gift's name, its contents and its kind's name,** and no mark beside it
  hides it, there or in the entry. It's found in the singular or the plural. Odd plurals, such as
  "scarves", come from a short list in plurals.stet.
- **A singular or plural is a guess, and can rule out too much.** "News" rules out "New Year cards".
  But a word that ends in "ss" is never a plural, and a four-letter word that ends in "ies" loses
  only its "s", even at the end of a phrase. So "chess" leaves peaches alone, and "ties" finds "Bow
  tie" but not "Party mix".
- **A word of three letters or more is found anywhere in a longer word,** so "nuts" rules out
  "Peanutbutter cups", and "Five-minute puzzles" too. A phrase may begin and end inside words. A
  shorter word is found only at either end, as is a two-letter singular. A three-letter word is never
  taken for a plural, so "gas" leaves sugar alone, and "CDs" doesn't find "CD".
- **A kind that was declined by a word stays declined when it's renamed.** If the word was its whole
  name, or isn't in the new one, the kind itself is added to what that person declines.
- **"Free" cancels the word before it** only when just a hyphen or spaces come between them. So
  "sugar" doesn't rule out "Sugar-free mints", but "nuts" does rule out "walnuts; free-range eggs".
  It cancels only the end of a longer word, so "nuts" rules out "Peanutbutter-free" too.
- **A typed thing that ends in "free",** after a hyphen or spaces, may be a diet or a dislike. So
  "sugar free" counts as both "sugar free" and "sugar", and the People screen adds: To keep out only
  sugar, enter just “sugar”. Either one that matches no gift is pointed out, as any word is.
- **It errs toward caution.** "Salt and vinegar" rules out both. "Nuts" rules out "Peanut brittle",
  "Doughnuts" too, and even "nuts-free" in the plural. A single letter, as in "M&M" or "n/a", rules
  out much more than was meant. The People screen lists what each person won't get.
- **The page doesn't guess at other wording.** "Nut allergy" and "nuts + wool" are each one phrase,
  and won't keep peanuts out of a bag. "Werther's" doesn't find "Werthers", though "Werthers" finds
  both. A gift that's "not nut-free" counts as free of nuts.
- **Whenever a declined word or phrase matches no gift,** the People screen says so, and so does
  that person's bag: Check by hand: no gift mentions “nut allergy”. That line isn't printed, and a
  kind that's chosen from the list never needs it.
- **An edit that lets a gift in is saved, with a warning,** since it may be a correction: "Brittle
  can now go to Ruth, Walter." It names everyone whom a new name, contents or kind makes the gift
  suit, in the People screen's order, whether or not they're given it. It stays, in every window and
  after a reload, until it's dismissed or Undo takes that edit back. Redo shows it again. Undo
  itself warns of nothing.
- **A saved plan follows these rules when it's opened.** What has to come out of a bag becomes
  spare, and a packed bag loses its tick, with the usual "Please repack" notice. That goes for a
  plan from the browser, a file or another window. The browser's plan gives the notice again at each
  reload, until something is changed. A gift that an older page ruled out by mistake stays where it
  was, but an essential that can now be bought is listed.

## How well the bags match

- **Sharing out leaves no two bags over $1.00 apart if one move or swap would bring them closer.**
  That means moving one thing on the table, or swapping one for one. Declines, essentials, pins and
  packed bags come first, and variety comes after. A bag is valued with its essentials and pinned
  purchases, and before the page lists any extras. Each essential that sharing out lists is the
  cheapest that suits that bag.
- **With money enough, each bag comes within $1.00 of the most that extras could make it** without
  passing the mark, whenever the list is worked out. The mark is the fullest bag, or Stop at if
  that's lower. The money is enough if it covers the essentials and every bag's gap to the mark.
  This holds for a gap of up to $100. With less money, the page aims in the same way for the highest
  mark that it can afford for all.
- **Extras stop at six of one gift in a bag.** One that the page lists as an essential counts toward
  the six, and a pinned one doesn't.

## What leaves the bags alone

- **Adding or removing a kind that has no gifts and isn't essential** changes neither the bags nor
  the list.
- **Once every bag has its essentials on the table, what's for sale moves nothing,** and only works
  out the list again, as a swap does. That means changing just whether we could buy more of a gift,
  or adding, changing or removing one of which none was donated or bought. A new name or contents
  that changes nobody's declines leaves the list alone too.
- **Declines come before both.** Someone who declined a gift or a kind goes on declining its name
  once it's removed. If that name is found in something in their own bag, the bags are shared out
  afresh. If it's only in something to buy for them, that comes off the list.

## What was really bought

- **Record a purchase** takes any gift that's been entered, a count from 1 to 999, the total paid
  and who paid. The total is typed and limited as the budget is, and a blank payer is "Committee".
  Overspending is recorded and shown. **Tick off** records a whole row, however long, at its listed
  cost, paid by Committee.
- **Spent is the sum of what was paid.** Bags are valued, and the list is priced, by worth.
- **What's bought goes round the bags** in the People screen's order, one thing at a time. It goes
  first to those that list it as an essential, then to those that list it to even out, and then to
  those that it suits and that lack an essential of its kind on the table. The rest are spare.
- **In that third round it replaces what was listed for the gap,** and skips a gap that a pinned
  purchase fills. If a bag has several gaps of the kind, one that has nothing listed is filled
  first, and then the one with the dearest purchase.
- **Nothing on the table moves, and nothing is newly pinned.** A pinned purchase arrives with its
  pin. A packed bag that receives something loses its tick, with the usual notice.
- **Sold out** marks a gift as one that we can't buy more of. Its gaps get the cheapest other gift
  that suits, or show as missing. A bag that lists another gift of that kind to even out has no gap,
  as that one becomes its essential.
- **Recording and Sold out leave the rest of the list as it was,** and add no extras. But money
  that's saved goes to missing essentials, and if money runs short, just what has to go is dropped.
  A notice says what was added or dropped, and for whom, or for how many bags if that's over six.
- **Extras are dropped first, and then essentials,** as the list labels them. Within each, the
  money goes first to pinned purchases, and then to the cheapest, from the thinnest bag. No extra
  stays while an essential is missing for want of money. An essential that's listed is never dropped
  to pay for one that isn't.
- **A purchase's amount and payer can be corrected.** A new amount works out the list again, as a
  swap does, with the same notice. A new payer changes nothing else. The form won't correct a
  purchase that another window has changed since it was opened.
- **Not bought after all** removes one purchase, and shares out afresh whatever isn't pinned or
  packed. A gift that has any purchase can't be removed, even if it cost nothing.
- **Each payer has a total,** in order of first purchase. Names that differ only in capitals or
  surrounding spaces are one payer, who is shown everywhere as the oldest purchase spells it.
- **In an older plan,** each gift that was bought becomes one purchase by Committee, at its worth.
  Older versions of the page can't read the purchases in a plan that this one has saved.

## When a bag is worth enough

- **Stop at** is one amount for all the bags, typed, limited and refused as the budget is. Blank
  means none, and the example, a new plan and older plans begin that way. It's saved with the plan.
  An older version of the page ignores it, and loses it if it saves.
- **A budget or Stop at that's refused is put back** to the plan's amount. The refusal shows until
  the plan changes in any way, or until Enter is pressed in that field again.
- **When the list is worked out, no extra takes a bag past it,** counting what's on the table and
  what's to buy, by worth. Reaching it exactly is fine, and money that isn't needed is left over.
- **It never holds back an essential.** The cheapest that suits is listed, even past the amount.
- **It's never a reason to buy more.** The list never costs more than it would with a blank, and an
  amount that no bag would pass gives the very same list.
- **Setting, changing or clearing it works out the list again,** as a swap does, and is one step to
  undo. It moves nothing on the table, even when money is short. Entering the same amount again
  changes nothing.
- **It doesn't limit what's on the table, or a pinned purchase.** Recording, ticking off and Sold
  out still leave the rest of the list alone, even in a bag that's then over.
- **A bag that's worth more says so** on the Bags screen, as in "Over $23.50". That isn't printed.

## The rules, and what's proved

The page only ever shows a `Plan` (site/src/plan.stet), and these are proved of every one, whether
it came from the page's own sharing, a swap or a file. No proof speaks of a call that panics or never
ends.

The rules about typed words share one gap. They're proved of whatever the page's word search finds,
but **the search itself is only tested,** and so is splitting an entry into words. The search can
miss a gift that's worded differently, and a guess at a singular or plural can find too much.

- **Nobody's bag contains something they have declined,** whether it's donated or still to buy. The
  page can't know of an ingredient that nobody entered.
- **Nothing else is ruled out.** A gift is kept from someone only if they declined it or its kind,
  or the search found one of their words in it.
- **A bag is excused an essential only if its owner declines that whole kind,** and never while a
  gift of that kind would suit them. Renaming a kind can add it to what they decline.
- **Each declined word or phrase keeps at least one gift out of that bag, or is listed to check by
  hand.** Once it matches one gift, nothing warns of another that it missed.
- **Every donated or bought item is in exactly one bag or on the spare list.** For each gift, the
  bags and the spare list together hold just as many as were donated and bought.
- **Missing essentials are bought first.** Nothing that only evens out value is suggested while a
  bag is missing an essential that's for sale and would suit. Such an essential goes unbought only
  if it costs more than the money that remains, whatever Stop at is. What a bag holds, lacks and is
  worth, and whether that's over the amount, is proved from the gifts as they were entered.
- **Suggested purchases stay within the budget,** less what was really paid.

These are proved of each change. Unless they say otherwise, they're about things on the table, which
means donated or already bought, and not about things still to buy.

- **A swap or a move carries just the things that were tapped, and pins them.** A bag that something
  leaves or enters loses its Packed tick, and every other keeps its things and its tick. It's never
  refused if the things are there and would suit where they're going.
- **Pins and packed bags stay put** when the people, the gifts or the budget change, unless a gift
  is now declined, or there are fewer of it than were pinned and packed. A bag that's still ticked
  holds just what it did. **Unpin and even out** leaves packed bags packed, with the same gifts.
- **Ticking off a gift** puts each one in the bag that it was for, and leaves the rest of the
  shopping list exactly as it was. What comes off the list's total is added to what's been spent.
- **Spent is the sum of what was paid, and of the payers' totals,** to the cent. Each total is the
  sum of that payer's purchases. Which names are one payer, and their order and spelling, are only
  tested.
- **Recording, correcting or removing a purchase changes that one and no other.** Adding, changing
  or removing a gift or a kind changes none, and a gift that has a purchase can't be removed.
- **Recording a purchase moves nothing that was on the table.** Each bag keeps what it had, gains
  only that gift, and loses its tick just if it gains. It gets no pin that its list didn't have. The
  spare list loses nothing, and keeps its pins. Which bags gain is only tested.
- **Correcting a purchase, or Sold out, changes no bag's things or tick,** nor what's spare.
- **Setting, changing or clearing Stop at changes no bag's things or tick,** nor what's spare, nor
  Spent, nor anything else that was entered.
- **Once every bag has its essentials on the table, changing only what's for sale changes no bag's
  things or tick,** nor what's spare. Removing a gift that someone declined from the list rewords
  their decline too, so that case is only tested.
- **Renaming a kind lets nothing into a bag** that was kept out of it, on the table or to buy.
- **When a gift is edited, the page finds everyone it can newly go to,** and nobody else. Showing
  their names is only tested.
- **Opening a plan leaves each packed bag as it was saved, or finds that it needs repacking.**
  Showing the notice is only tested.
- **Ticking Packed moves nothing,** and nor does reopening a plan that this version of the page
  saved. Writing and reading the saved text are only tested.

It's also proved that **the page finds a spare for a bag exactly when one would fill a gap.** The
spare has to be unpinned and suit that person. A gap is an essential that's neither in the bag nor
pinned to buy for it. That just the first such spare is offered is only tested.

**Checked on every call:**

- A thing to buy that's moved to another bag arrives there, or the move is refused.
- One press of **Raise it to** leaves no essential missing that money could buy. The page tries each
  figure before it offers it. That it finds one, and no higher than it should, is only tested.

**Only tested.** Most of these are checked against a separate, plain statement of the rules
(model.tests and spending_model.tests), on generated parties and on whole sittings of changes
(sessions.tests).

- That everything somebody will take is given out, and that donations fill as many essentials as
  they can.
- That sharing and shopping together fill the most gaps around what's pinned and packed, against a
  search of every way to do it.
- That no move or swap would bring closer two bags that are over $1.00 apart, with up to 300 people.
  A longer chain of trades still might. In a test of 200 small tables, sharing has to find the most
  even split for at least 190, and come within $2 for the rest.
- That what someone declined stays declined when a gift or a kind is removed.
- That extras never take a bag past the fullest, or past Stop at, and that an essential which does
  pass that amount is the cheapest.
- That with money enough, each bag is within $1.00 of the most that extras could make it, against a
  search of every list.
- That Stop at makes no difference to how the table is shared out, to the pinned purchases or to how
  many gaps are filled, and never makes the list cost more. Each is compared with a blank.
- That a pinned purchase outlasts a changed entry while the rules allow it, and that ticking Packed
  or opening a saved plan leaves the shopping list as it was.
- That recording and Sold out leave the rest of the list alone, add no extras and drop only what has
  to go, and what their notice says. That a new payer leaves the list alone.
- That an empty kind changes neither the bags nor the list, and that a change to what's for sale
  gives the list that a swap would.
- That changing the people leaves what was spent alone.
- Reading a budget, Stop at or a purchase as it was typed, and turning an older plan's counts into
  purchases.
- That each control calls the right rule, when a refusal goes, all that's drawn or printed, and
  saving, undo and files. The tests check the sheets under print styles, but not that the Print
  button opens the browser's dialog.

## What the brief left open

- A gift's value is also its price on the list. Anything can be bought again unless you say
  otherwise, and something that only a shop has is entered with 0 donated. Amounts are in dollars,
  and may be typed with the sign.
- If an essential is too dear for what's left, that money stays unspent. But an essential that can't
  be bought at all doesn't hold up the extras. Both are shown on the bag and its slip.
- When money is short, sharing out fills the most gaps that it can around what's pinned and packed.
  The cheapest essentials are bought first. Donations go round all the bags before any gets a second
  of a kind, unless more gaps can be filled if they don't. A swap or a pinned purchase is followed
  even if that leaves more gaps. So dear socks that are pinned for one person are bought even when
  money is short, and another goes without.
- **Raise it to** offers the price of the gaps as they stand, if that's enough once the bags are
  shared out again, and otherwise a higher figure that is. It may not be the least that would do.
  There's no offer above $999,999.99. While the offer is showing, each change takes an extra sharing
  to work it out.
- Someone who declines a whole kind isn't missing it, and gets other things to make up the value. A
  word that's only part of the kind's name rules out its gifts, but the bag still shows it missing.
- A single line of names is split at its commas, so "Smith, Jo" alone is two people. In a list of
  several lines, it's one.
- A gift's form won't save or remove a gift that another window has changed since it was opened.
- Sharing out holds a donation back only if no bag can take it, or a volunteer says so. If one large
  gift unbalances the bags, the page offers to keep it spare.
- A swap works out the shopping list again. Changing the people, the gifts or the essentials, or a
  budget that's too small for them, shares out afresh whatever isn't pinned or packed, apart from
  the changes under "What leaves the bags alone".
- A packed bag may still have things bought for it. It loses its tick, with a notice, when they
  arrive or when something has to come out. If a changed entry is why, the rest of that bag is
  shared out again, apart from its pins.
- A bag that lacks an essential on the table offers "Use spare Cotton socks" if an unpinned spare of
  that kind would suit. It makes one offer for each such kind, naming the first on the spare list,
  and none for a gap that a pinned purchase fills. Nothing moves until it's pressed, which is just
  like moving that spare by hand. So if another of the same gift is pinned on the spare list, that
  pin goes. The Shopping screen names the bags that have an offer, and neither is printed.

## Limits

The owner knows of these, and has chosen to leave them.

- **A declined food can go in with no warning.** "Peanut butter" doesn't find "Peanutbutter cups",
  and if it finds some other gift, the bag doesn't say to check by hand.
- **The list may buy extras of a gift that's lying spare.** Only a spare essential is offered.
- **Renaming a kind and renaming it back can take away an essential.** Once Sweets has been "Sweets
  and nuts", someone who declined nuts may go on declining all Sweets, with no notice.
- **Removing a gift can make someone decline its whole kind,** with no notice, if they declined that
  gift and it had the kind's name, such as "Tea".
- **Not bought after all may take the thing from the wrong bag,** since a bought one and a donated
  one are alike. If both bags are packed, the page may ask to repack the one that had the donation.
- **A late donation can pass by a packed bag that needs it.** Unticking Packed doesn't share out
  again, and the page doesn't point to another bag's second one.
- **Following the advice to add an initial can add two people,** as "Smith, Jo B" on a line by
  itself is split at its comma.
- **The list may cost more than it has to,** since every bag is brought up to the fullest. The
  example needs $22.00, but with three times its people, gifts and budget, the list is $124.50.
- **A long slip runs onto a second sheet,** even with a whole page for each. The name is only at its
  top, and "Please leave out" only at its end.
- **A change fails if it would put one bag some $40 million ahead of another,** and can from about
  $30 million. The plan stays as it was.

## The code

It's all in site/src, with each file's tests and styles beside it.

| For | Files |
|-|-|
| What's entered | setup, setup_v1, amount_text, roster, catalog, example |
| Reading words | words, entries, search, plurals, naming |
| The proved rules | bag, plan, stock, settled, shopping |
| Their longer proofs | plan_proofs, moves_proofs, catalog_proofs, spending_proofs, refilling_proofs |
| Proposing a good plan | filling, which runs essentials, evening and top_up on a board |
| Evening out | evening, whose two rounds of trades are mixing and narrowing |
| Following a change | refilling, budgeting |
| What was really bought | spending, arrival, payers |
| Changes by hand, and figures | moves, shopping_list, standout, tally, wording |
| State | party, warnings, holding, screens |
| Views | app, the five screens, and their parts |

It uses Stet's look, tabs, dialogs, menus, toasts, MultiSelect, data tables, avatars, icons, file
button and undo. It leaves out extra/sortable, since the brief asks for swaps by tapping and the
order within a bag means nothing. The lists of people and kinds aren't data tables, as each row is a
small form, and nor is the printed shopping list, which is a checklist that mustn't be paged. Nor
are the purchases and the payers' totals, which have to stay whole and oldest first.
