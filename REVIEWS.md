# Reviews

## 2027-01-09, at adeef78

I read all the code, and drove the built page in Chromium. I tried odd declines and amounts, each way
to end a typed decline, double clicks, two windows, a shopping list of two pages, the print styles,
and replacing a plan and getting it back. With 200 people and 150 gifts, no step took over 2.5 s.
Through the rules alone, I shared out parties of up to 300, and set a high Stop at on 75,000 small
ones, where it never raised To buy. I didn't try a real printer, or another browser.

### Bugs

**1. In a larger party, the bags are left uneven when they could match exactly, and the list spends
hundreds of dollars to make up for it.**

- Input: Start our own, and paste 80 names, with no declines. For each of Tea, Socks, Puzzles and
  Sweets, add a small gift (40 donated, $3) and then a large one (40 donated, $9). Set the budget to
  500.
- Right: every bag has two small gifts and two large, $24.00, and there's nothing to buy. SPEC.md
  says that the page "fills the bags as evenly as it can". It does that with 60 people and 30 of each.
- Seen: before the budget is set, 76 bags are $24.00, two are $18.00 and two are $30.00. Two plain
  swaps would even them. With the budget, **To buy is $480.00**, to bring every bag up to $30.00.
- With 120 people and 60 of each, the bags run from $12.00 to $36.00, and a budget of 2000 lists
  $1,440.00. README.md says that the search isn't exhaustive, but nothing warns of this.
- It starts sooner with more variety. Through `filling.fill`, with 40 gifts of mixed worth and two of
  each kind in a bag, 20 bags came out equal. With twice as many of each gift, 40 bags ran from
  $44.00 to $62.50, and listed $359.50.

**2. A declined word rules out gifts that don't mention it, and so can cost someone an essential.**

- Input: Start our own, and add Ann, who declines "chess", and Bob, who declines "ties". Add
  Specialty tea (Tea, 2 donated, $4) and Dried peaches (Sweets, 2 donated, $3).
- Right: each gets one tea and one of the peaches, and each bag says that no gift mentions the word.
  Neither word, nor its singular or plural, is in either gift. README.md says "Nothing else is ruled
  out".
- Seen: "Won't get: Dried peaches" for Ann, and "Won't get: Specialty tea" for Bob. Ann has both teas
  and "Missing: Sweets", and Bob has both peaches and "Missing: Tea". Neither bag says "Check by hand".
- `words.mentions` also finds "ties" in "Party mix", "pies" in "Puppy calendar" and "chess" in
  "Chestnuts".

### For the owner to decide

README.md allows each of these. I saw each in the page, and each could hurt someone.

- **A declined food can go in with no warning.** Ann declines "peanut butter" and gets Peanutbutter
  cups. If Peanut butter cookies are on the table too, her bag has no "Check by hand". Bob declines
  "nuts" and gets "Fudge (not nut-free)".
- **Stop at doesn't hold back an essential,** though its ticket says to list nothing past the amount.
  In the example with Stop at 20, Harold has $17.00 on the table and $5.50 to buy. This is README.md's
  open question.
- **The list buys what's already spare.** In the example, record 10 Lip balm for $10, and swap Ruth's
  Wool socks with Mei's Slipper socks. Three more Lip balm are listed while eight are spare, and the
  Shopping screen doesn't mention those.
- **Renaming a kind and renaming it back takes away an essential.** In the example, rename Sweets to
  "Sweets and nuts", and then back. Ruth, who declined only nuts, now declines all Sweets. There's no
  notice, and the page says "No essential is missing."
- **"Not bought after all" can take a donation from the wrong bag.** Bob's packed bag has the only
  donated socks. Tick off a pair for Ann, tick her bag Packed, and take the purchase back. Ann keeps
  her socks and her tick, and the page asks to repack Bob's.
- **Following the page's advice can add two people.** "Smith, Jo", pasted in a list, is refused as a
  repeat with "add an initial". Changing it to "Smith, Jo B" then adds "Smith" and "Jo B".
- **Even a small party can cost far more than it needs to.** The example needs $22.00. With three
  times its people, gifts and budget, the list is $124.50, where three copies of its bags need $66.00.

## 2027-01-09, a second look, at 9a3605f

I read the code, and drove the built page in Chromium where the first review hadn't. I tried changes
made after the shopping, hundreds of cheap things, very cheap extras, and a few people with up to 300
gifts. These held up: correcting a typed decline, standing warnings among many notices, damaged files,
full or blocked storage, going Back to an older copy of the page, and the example's slips as a PDF on
Letter and A4. So did about 2,100 random steps in the example, checked against SPEC.md's three rules,
Undo, Redo and reopening. No step took over 2 s, with up to 300 people or 9,990 things.

A change panics if it would put one bag about $40 million ahead of another. The limits allow that,
but no real party has it, so I don't count it. I didn't try a real printer, or another browser.

### Bugs

**1. Once the shopping is done, adding an empty kind changes every bag and starts a new shopping list.**

- Input: In the example, tick off all four rows on the Shopping screen. The bags are $22.50 to
  $23.50, Spent is $22.00, and there's nothing to buy. On the Gifts screen, add the kind "Books", and
  leave it at 0 with no gifts.
- Right: the bags stay as they are, and To buy stays $0.00. README.md says that changing "the people,
  the gifts or the essentials" shares out afresh, and none of those has changed. Even a fresh sharing
  should be no less even than the one that the page already had for these very things.
- Seen: all eight bags change, with no notice, so any slips that were printed are wrong. What's on the
  table now runs from $22.00 to $25.50, and **To buy is $19.50**. Removing Books doesn't put it back,
  though Undo does.
- Clearing "We could buy more at this price" on Note cards, in place of adding the kind, lists $19.00.
  README.md allows a fresh sharing there, but it's again less even than the one that it replaces.

**2. With many cheap things, someone who declines one kind gets a far thinner bag, even in a small
party.**

- Input: Start our own, and add eight people, of whom Walter declines "sweets". Add Tea bag (Tea, 200
  donated, $0.25) and Toffee (Sweets, 400 donated, $0.20).
- Right: about $16.25 each, since SPEC.md says "as evenly as it can". It can be exact. Walter has 65
  tea bags, three people have 17 and 60 toffees, and four have 21 and 55.
- Seen: **Walter has $9.75, and everyone else $17.15 or more.** They each hold 23 tea bags, and moving
  any one of those to him would help. A budget of 50 only brings him to $11.25, with $47.30 left over.
  README.md says that sharing gives up "a little evenness for variety", but he's 40% short.
- With just Ann, who declines "sweets", and Bob, and 100 of each gift, the bags are $15.75 and $29.25.
  They could both be $22.50. With the eight, 40 tea bags and 80 toffees, they run from $2.00 to $3.45.

**3. Entering a cheap thing that could be bought stops the list from closing a gap that it closed
before.**

- Input: Start our own, and add Ann and Bob. Add Wool socks (Socks, 3 donated, $9), and set the budget
  to 100. One pair is listed for Bob, and both bags are $18.00. Now add Bookmark (Other treats, 0
  donated, $0.50).
- Right: both bags are still $18.00. The socks are still for sale, and SPEC.md says that the list is
  to "bring the thinner bags up to the rest" and "close the gaps within the budget".
- Seen: the socks come off the list, and Bob gets six Bookmarks. **His bag is $12.00 against Ann's
  $18.00, with $97.00 left over,** and the page suggests keeping one of her donated pairs spare.
- With four people, 5 pairs and Bookmarks at $0.25, three bags are $10.50 and one is $18.00, with
  $95.50 left over.

### For the owner to decide

README.md allows each of these. I saw each in the page, and each could hurt someone.

- **Removing a gift can make someone decline its whole kind.** Ann declines one gift that's called
  "Tea", chosen from the list, and gets Chamomile. Remove that gift, and she loses the Chamomile too.
  Her bag doesn't say that tea is missing, and there's no notice of it.
- **A late donation can pass by the bag that needs it, and unticking Packed doesn't mend that.** Ann
  has the only socks, which can't be bought, and Bob's bag is ticked. Change them to 2 donated, and
  untick Bob's bag. Ann has both pairs. Bob's says "Missing: Socks" and that there's nothing suitable
  to buy, and the page doesn't point to her second pair.
- **A long slip runs onto a second sheet,** even with "A whole page for each slip". Two bags of 18
  different gifts took four pages. The name is only at a slip's top, and "Please leave out" at its end.
