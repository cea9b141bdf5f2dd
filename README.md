# Gift Bags That Match

This is a page for a committee with a table full of donations. It shares them evenly among gift
bags, and lists what to buy to bring the thinner bags up to the rest. It runs in the browser, with
no server, and is written in Stet, whose pages are experimental.

    stet run --watch    # serves it at http://127.0.0.1:8080
    stet test           # runs the tests, some of them in Chromium
    stet prove          # proves the claims
    stet release        # writes the site to site/dist

## A first party

1. The page opens on an example. Press **Start our own** to clear that away.
2. On **People**, type "Ann, Bob, Cy" under **Add names** and press Enter. Beside Ann, enter "nuts"
   as something that she'd rather not get.
3. On **Gifts**, under **Every bag should contain**, take Puzzles and Sweets down to 0. That leaves
   one Tea and one Socks. Press **Add gifts**, add these four, and close the form.

   | What is it? | Kind | Number donated | Worth each |
   |-|-|-|-|
   | Earl Grey | Tea | 3 | 4 |
   | Wool socks | Socks | 2 | 6 |
   | Peanut brittle | Sweets | 2 | 3 |
   | Note cards | Other treats | 0 | 3 |

4. On **Bags**, enter 20 as the **Budget**. The page says "3 bags, each worth $13.00", with $9.00 to
   buy and $11.00 left over.

   | Bag | From the table | To buy |
   |-|-|-|
   | Ann | Earl Grey, Wool socks | Note cards |
   | Bob | Earl Grey, Wool socks, Peanut brittle | |
   | Cy | Earl Grey, Peanut brittle | Wool socks |

5. On **Shopping**, tick off each row as it's bought. On **Print**, print the large packing slips
   and the shopping total, or the treasurer's spending report.

In what follows, a thing is *on the table* if it was donated or has been bought, even once it's in a
bag. Otherwise it's *to buy*, and is on *the list*. A *purchase* is something that was really
bought. Cy's socks are an *essential*, since every bag should contain some, and a bag that lacks one
has a *gap*. Ann's cards are an *extra*, which only evens out value. Whatever a volunteer moves is
*pinned* there, and a bag is *packed* once they tick it.

## The rules that always hold

1. **Nobody's bag contains something they have declined,** whether it's on the table or to buy.
   Nothing else is ruled out. A gift is kept from someone only if they declined it or its kind, or
   the search finds one of their words in it.
2. **Every donated or bought item is in exactly one bag or on the spare list.**
3. **Missing essentials are bought first.** No extra is listed while a bag lacks an essential that's
   for sale and would suit. Such an essential goes unbought only if it costs more than the money
   that remains, whatever Stop at is.
4. **The list stays within the budget,** less what was really paid.
5. **A bag is excused an essential only if its owner declines that whole kind,** and never while a
   gift of that kind would suit them.
6. **Each declined word or phrase keeps at least one gift out of that bag, or is listed to check by
   hand.**
7. **Packed bags, and pinned things on the table, stay put** when the people, the gifts or the
   budget change, unless a gift is now declined, or there are fewer of it than were pinned and
   packed. A bag that's still ticked holds just what it did.

## Entering the people, and what they decline

Type or paste the names. A single line is split at its commas, so "Smith, Jo" alone is two people,
though in a list of several lines it's one. Each person can decline kinds, gifts or words.

- **A gift or kind that's chosen from the list is just that,** whatever its name. If it's removed,
  its whole name stays declined as one phrase. An older page kept some such names as if they had
  been typed, so one of those that ends in "free" counts both ways, as below.
- **Someone who declines a whole kind isn't missing it,** and gets other things to make up the
  value. A word that's only part of the kind's name rules out its gifts, but the bag still shows it
  missing.
- **One entry can name several things.** The whole words "and" and "or", the marks & and /, commas
  and semicolons all separate them, so "salt and vinegar" rules out both. Each loses a leading "no".
  Words with only spaces between them stay one phrase, as in "wool socks".
- **A word is looked for in a gift's name, its contents and its kind's name,** and no mark beside it
  hides it, there or in the entry.
- **The search errs toward caution.** A word of three letters or more is found anywhere in a longer
  one, so "nuts" rules out "Peanut brittle", "Doughnuts" and "Five-minute puzzles". A phrase may
  begin and end inside words. A shorter word is found only at either end, as is a two-letter
  singular. Even so, a single letter, as in "M&M" or "n/a", rules out much more than was meant.
- **A word is found in the singular or the plural.** That's a guess, so "news" rules out "New Year
  cards". Odd plurals, such as "scarves", come from a short list in plurals.stet. A word that has
  three letters or ends in "ss" is never a plural, so "gas" leaves sugar alone, "CDs" doesn't find
  "CD", and "chess" leaves peaches alone. A four-letter word in "ies" loses only its "s", even at
  the end of a phrase, so "ties" finds "Bow tie" but not "Party mix".
- **In a gift, "free" cancels the word before it** if just a hyphen or spaces come between them. So
  "sugar" doesn't rule out "Sugar-free mints", but "nuts" does rule out "walnuts; free-range eggs".
  It cancels only the end of a longer word, so "nuts" rules out "Peanutbutter-free", and even
  "nuts-free" in the plural.
- **A typed thing that ends in "free",** after a hyphen or spaces, may be a diet or a dislike. So
  "sugar free" counts as both "sugar free" and "sugar", and the People screen adds: To keep out only
  sugar, enter just “sugar”.
- **The page doesn't guess at other wording.** "Nut allergy" and "nuts + wool" are each one phrase,
  and won't keep peanuts out of a bag. "Werther's" doesn't find "Werthers", though "Werthers" finds
  both. A gift that's "not nut-free" counts as free of nuts.
- **The People screen lists what each person won't get, and each word or phrase that matches no
  gift.** Their bag points that out too: Check by hand: no gift mentions “nut allergy”. A kind
  that's chosen from the list never needs that line.

## Entering the gifts

- **A gift's worth is also its price on the list.** Anything can be bought again unless you say
  otherwise, and something that only a shop has is entered with 0 donated. Amounts are in dollars,
  and may be typed with the sign.
- **An edit that lets a gift in is saved, with a warning,** since it may be a correction: "Brittle
  can now go to Ruth, Walter." It names everyone whom a new name, contents or kind makes the gift
  suit, in the People screen's order, whether or not they're given it. It stays, in every window and
  after a reload, until it's dismissed or Undo takes that edit back. Redo shows it again, and Undo
  itself warns of nothing.
- **A kind that was declined by a word stays declined when it's renamed.** If the word was its whole
  name, or isn't in the new one, the kind itself is added to what that person declines.
- **A gift that has any purchase can't be removed,** even if it cost nothing.
- **A gift's form won't save or remove a gift that another window has changed** since it was opened.

## Getting the bags to match

**Sharing out** deals what's on the table around whatever is pinned or packed.

- **It holds a donation back only if no bag can take it,** or a volunteer says so. If one large gift
  unbalances the bags, the page offers to keep it spare.
- **It leaves no two bags over $1.00 apart if one move or swap would bring them closer.** That means
  moving one thing on the table, or swapping one for one. Declines, essentials, pins and packed bags
  come first, and variety comes after. For this, a bag is valued with its essentials and what's
  pinned to buy, but not the page's extras.
- **It fills the most gaps that it can,** with donations first and then with the money. The cheapest
  essentials are bought first, and each is the cheapest that suits its bag. Donations go round all
  the bags before any gets a second of a kind, unless more gaps can be filled if they don't.
- **If an essential is too dear for what's left, that money stays unspent.** One that can't be
  bought at all doesn't hold up the extras. Both are shown on the bag and its slip.

**Working out the list** then adds extras, toward a *mark*. That's the fullest bag, or Stop at if
it's lower.

- **No extra takes a bag past the mark,** counting what's on the table and what's to buy, by worth.
  Reaching it exactly is fine, and money that isn't needed is left over.
- **With money enough, each bag comes within $1.00 of the most that extras could make it.** The
  money is enough if it covers the essentials and would bring every bag up to the mark. This holds
  for a bag that's up to $100 short. With less money, the page aims in the same way for the highest
  mark that it can afford for all.
- **Extras stop at six of one gift in a bag.** One that the page lists as an essential counts toward
  the six, and a pinned one doesn't.

## Setting the budget and Stop at

- **Stop at is one amount for all the bags,** typed and limited as the budget is, and saved with the
  plan. Blank means none, and the example and a new plan begin that way. It limits only the page's
  extras, and makes no difference to the sharing, the essentials or what's pinned to buy. A bag
  that's worth more says so, as in "Over $23.50".
- **Stop at is never a reason to buy more.** The list never costs more than it would with a blank,
  and an amount that no bag would pass gives the very same list.
- **An amount that's refused is put back** to the plan's. The refusal shows until the plan changes
  in any way, as by Undo, Redo or another window, or until Enter is pressed in that field again.
- **Raise it to** offers a budget that buys every essential that money could. That's the price of
  the gaps as they stand, if it's enough once the bags are shared out again, and otherwise a higher
  figure that is. It may not be the least that would do, and there's no offer above $999,999.99.
  While the offer is showing, each change takes an extra sharing to work it out.

## Swapping and packing

- **Tap one thing and then another to swap them,** or put the first in another bag or on the spare
  list. What you move is pinned where it lands.
- **A swap or a pin is followed even if that leaves more gaps.** So dear socks that are pinned for
  one person are bought even when money is short, and another goes without. A pin on the list
  outlasts other changes for as long as the rules allow.
- **Tick Packed to keep a bag as it is.** Things may still be bought for it. It loses its tick, with
  a "Please repack" notice, when something arrives or comes out. If a changed entry is why, the rest
  of that bag is shared out again, apart from its pins.
- **A bag that lacks an essential on the table offers "Use spare Cotton socks"** if an unpinned
  spare of that kind would suit. It makes one offer for each such kind, naming the first on the
  spare list, and none for a gap that something pinned to buy fills. Pressing it is just like moving
  that spare by hand, so if another of the same gift is pinned on the spare list, that pin goes. The
  Shopping screen names the bags that have an offer.

## Changing your mind

Slips may have been printed, so some changes leave the bags alone. Each is one step to undo.

| These changes | Do this |
|-|-|
| A name, contents or decline that makes no difference to who would take or need what. Adding or removing a kind that has no gifts and isn't essential. Ticking Packed, correcting a payer, or entering the same Stop at again. | They leave the bags and the list alone. |
| A swap or a move. Setting, changing or clearing Stop at, even when money is short. Correcting an amount paid. A new budget, if no essential is missing for want of money before or after. A change to what's for sale, once every bag has its essentials on the table. | They work out the list again, and move nothing else on the table. |
| Any other change to the people, the gifts, the essentials or the budget. **Not bought after all**, **Unpin and even out**, and keeping a large gift spare. | They share out afresh whatever isn't pinned or packed. |

A change to what's for sale means changing just whether we could buy more of a gift, or adding,
changing or removing one of which none was donated or bought.

Declines come before the table above. If the name of a removed gift or kind is found in the bag of
someone who declined it, the bags are shared out afresh. If it's only in something to buy for them,
that comes off the list.

## Shopping

- **Record a purchase** takes any gift that's been entered, a count from 1 to 999, the total paid
  and who paid. The total is typed and limited as the budget is, and a blank payer is "Committee".
  **Tick off** records a whole row, however long, at its listed cost, paid by Committee.
- **Spent is the sum of what was paid,** and overspending is recorded and shown. Changing the people
  or the gifts leaves it alone. Bags are valued, and the list is priced, by worth.
- **What's bought goes round the bags** in the People screen's order, one thing at a time. It goes
  first to those that list it as an essential, then to those that list it as an extra, and then to
  those that it suits and that lack an essential of its kind on the table. The rest are spare.
  Nothing on the table moves, and only what was pinned to buy arrives pinned.
- **In that third round it replaces what was listed for the gap,** and skips a gap that something
  pinned to buy fills. If a bag has several gaps of the kind, one that has nothing listed is filled
  first, and then the one with the dearest thing listed.
- **Sold out** marks a gift as one that we can't buy more of. Its gaps get the cheapest other gift
  that suits, or show as missing. If a bag lists another gift of that kind as an extra, that one
  becomes its essential.
- **Recording, ticking off and Sold out add no extras, and keep to the rest of the list,** even in a
  bag that's then over Stop at. But money that's saved goes to missing essentials, and if money runs
  short, just what has to go is dropped. A notice says what was added or dropped, and for whom, or
  for how many bags if that's over six.
- **Extras are dropped first, and then essentials,** as the list labels them. Within each, the money
  goes first to what's pinned, and then to the cheapest, from the thinnest bag. An essential that's
  listed is never dropped to pay for one that isn't.
- **A purchase's amount and payer can be corrected,** and a new amount gives the same notice. The
  form won't correct a purchase that another window has changed since it was opened. **Not bought
  after all** removes one purchase.
- **Each payer has a total,** in order of first purchase. Names that differ only in capitals or
  surrounding spaces are one payer, who is shown everywhere as the oldest purchase spells it.

## Printing, saving and opening

The "Check by hand" and "Over" lines and the offers of spares are never printed. The plan is saved
in the browser, and the **Plan** menu saves it as a file for someone else to open.

- **A saved plan follows today's rules when it's opened,** from the browser, a file or another
  window. What has to come out of a bag becomes spare, and a packed bag then loses its tick, with
  the usual notice. The browser's plan gives that notice at each reload, until something is changed.
  Nothing else moves, even a gift that an older page ruled out by mistake, but an essential that can
  now be bought is listed.
- **In an older plan,** Stop at is blank, and each gift that was bought becomes one purchase by
  Committee, at its worth.
- **Older versions of the page** can't read the purchases in a plan that this one has saved. They
  ignore Stop at, and lose it if they save.

## Limits

The owner knows of these, and has chosen to leave them.

- **A declined food can go in with no warning.** The page can't know of an ingredient that nobody
  entered. "Peanut butter" doesn't find "Peanutbutter cups", and if it finds some other gift, the
  bag doesn't say to check by hand.
- **The list may buy extras of a gift that's lying spare.** Only a spare essential is offered.
- **Renaming a kind and renaming it back can take away an essential.** Once Sweets has been "Sweets
  and nuts", someone who declined nuts may go on declining all Sweets, with no notice.
- **Removing a gift can make someone decline its whole kind,** with no notice, if they declined that
  gift and it had the kind's name, such as "Tea".
- **Not bought after all may take the thing from the wrong bag,** since a bought one and a donated
  one are alike. If both bags are packed, the page may ask to repack the one that had the donation.
- **A late donation can pass by a packed bag that needs it.** Unticking Packed doesn't share out
  again, and the page doesn't point to another bag's second one.
- **Following the advice to add an initial can add two people,** as "Smith, Jo B" on a line by
  itself is split at its comma.
- **The list may cost more than it has to,** since every bag is brought up to the fullest. The
  example needs $22.00, but with three times its people, gifts and budget, the list is $124.50.
- **A long slip runs onto a second sheet,** even with a whole page for each. The name is only at its
  top, and "Please leave out" only at its end.
- **A change fails if it would put one bag some $40 million ahead of another,** and can from about
  $30 million. The plan stays as it was.

## How sure you can be

### What's proved

The page only ever shows a `Plan` (plan.stet). Rules 1 to 6 are proved of every one, whether it came
from sharing out, a swap or a file. So is what a bag holds, lacks and is worth, and whether that's
over Stop at. The rules about typed words are proved of whatever the search finds, but **the search
itself is only tested,** and so is splitting an entry. No proof speaks of a call that panics or
never ends.

These are proved of each change. They're about things on the table, unless they mention the list.

- Rule 7 holds, and **Unpin and even out** leaves packed bags packed, with the same gifts.
- A swap or a move carries and pins just what was tapped, and isn't refused if the things are there
  and would suit. Just the bags that something leaves or enters lose their ticks.
- Ticking off puts each thing in the bag that it was for, and changes nothing else on the list. What
  comes off the list's total is added to Spent.
- Recording a purchase takes nothing from a bag or the spare list, and adds only that gift. A bag
  loses its tick just if it gains, and gets no pin that its list didn't have. The spare list keeps
  its pins.
- Correcting a purchase, Sold out and Stop at change no bag's things or tick, nor what's spare. Stop
  at changes nothing else that was entered or spent.
- Nor does a change to what's for sale move or untick anything, once every bag has its essentials on
  the table. This leaves out removing a gift that someone declined from the list.
- Recording, correcting or removing a purchase changes no other. Adding, changing or removing a gift
  or a kind changes none, and a gift that has a purchase can't be removed.
- Spent is the sum of what was paid, and of the payers' totals, and each total is the sum of that
  payer's purchases.
- Renaming a kind lets nothing into a bag or its list that was kept out. When a gift is edited, the
  page finds everyone it can newly go to, and nobody else.
- Opening a plan leaves each packed bag as it was saved, or finds that it needs repacking. Ticking
  Packed moves nothing, and nor does reopening a plan that this version saved.
- The page finds a spare for a bag exactly when an unpinned one would suit, and would fill a gap
  that nothing pinned to buy fills.

### What's checked on every call

- A thing to buy that's moved to another bag arrives there, or the move is refused.
- One press of **Raise it to** leaves no essential missing that money could buy, since the page
  tries each figure before it offers it.

### What's only tested

Every other rule is only tested. That includes how even the bags are, which gifts are listed, which
bags gain from a purchase, which names are one payer, which spare is offered, and that Raise it to
finds a figure. It also includes reading what's typed or saved, and all that the page draws, prints
or does when it's pressed.

Most are checked against a separate, plain statement of the rules (model.tests and
spending_model.tests), on generated parties and on whole sittings of changes (sessions.tests). The
gaps that are filled and the extras are compared with a search of every possibility, and Stop at
with a blank. Every move and swap is tried with up to 300 people, though a longer chain of trades
might still do better. Of 200 small tables, at least 190 must get the most even split, and the rest
must come within $2. The sheets are checked under print styles, but nothing checks that the Print
button opens the browser's dialog.

## The code

It's all in site/src, with each file's tests and styles beside it.

| For | Files |
|-|-|
| What's entered | setup, setup_v1, roster, catalog, amount_text, example |
| Reading words and names | words, entries, search, plurals, naming |
| The proved rules of a plan | bag, plan, stock, settled, shopping |
| Proposing a good plan | filling, which runs essentials, evening and top_up on a board |
| Evening's two rounds | mixing and then narrowing, which share trades |
| Following a change | refilling, budgeting, moves |
| What was really bought | spending, arrival, payers |
| The longer proofs | plan_proofs, moves_proofs, catalog_proofs, spending_proofs, refilling_proofs |
| Lists, figures and phrases | shopping_list, tally, standout, wording |
| State | party, warnings, holding, screens |
| The frame and the screens | app, plan_menu, people_screen, gifts_screen, bags_screen, shopping_screen, print_screen |
| Parts of screens | overview, chart, verdicts, money_controls, bag_card, kinds_panel, bought_panel, sheets |
| Forms | gift_form and receipt_form, which share forms |
| What the tests share | helpers and sketches for parties, model and spending_model for rules, visits for the page |

It uses Stet's look, tabs, dialogs, menus, toasts, MultiSelect, data tables, avatars, icons, file
button and undo. It leaves out extra/sortable, since the brief asks for swaps by tapping and the
order within a bag means nothing. The lists of people and kinds aren't data tables, as each row is a
small form, and nor is the printed shopping list, which is a checklist that mustn't be paged. Nor
are the purchases and the payers' totals, which have to stay whole and oldest first.
