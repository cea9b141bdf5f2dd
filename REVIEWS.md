# Reviews

## 2027-01-09, at adeef78

I read all the code, and drove the built page in Chromium. I tried odd declines and amounts, each way
to end a typed decline, double clicks, two windows, a shopping list of two pages, the print styles,
and replacing a plan and getting it back. With 200 people and 150 gifts, no step took over 2.5 s.
Through the rules alone, I shared out parties of up to 300, and set a high Stop at on 75,000 small
ones, where it never raised To buy. I didn't try a real printer, or another browser.

### Bugs

**1. In a larger party, the bags are left uneven when they could match exactly, and the list spends
hundreds of dollars to make up for it.**

- Input: Start our own, and paste 80 names, with no declines. For each of Tea, Socks, Puzzles and
  Sweets, add a small gift (40 donated, $3) and then a large one (40 donated, $9). Set the budget to
  500.
- Right: every bag has two small gifts and two large, $24.00, and there's nothing to buy. SPEC.md
  says that the page "fills the bags as evenly as it can". It does that with 60 people and 30 of each.
- Seen: before the budget is set, 76 bags are $24.00, two are $18.00 and two are $30.00. Two plain
  swaps would even them. With the budget, **To buy is $480.00**, to bring every bag up to $30.00.
- With 120 people and 60 of each, the bags run from $12.00 to $36.00, and a budget of 2000 lists
  $1,440.00. README.md says that the search isn't exhaustive, but nothing warns of this.
- It starts sooner with more variety. Through `filling.fill`, with 40 gifts of mixed worth and two of
  each kind in a bag, 20 bags came out equal. With twice as many of each gift, 40 bags ran from
  $44.00 to $62.50, and listed $359.50.

**2. A declined word rules out gifts that don't mention it, and so can cost someone an essential.**

- Input: Start our own, and add Ann, who declines "chess", and Bob, who declines "ties". Add
  Specialty tea (Tea, 2 donated, $4) and Dried peaches (Sweets, 2 donated, $3).
- Right: each gets one tea and one of the peaches, and each bag says that no gift mentions the word.
  Neither word, nor its singular or plural, is in either gift. README.md says "Nothing else is ruled
  out".
- Seen: "Won't get: Dried peaches" for Ann, and "Won't get: Specialty tea" for Bob. Ann has both teas
  and "Missing: Sweets", and Bob has both peaches and "Missing: Tea". Neither bag says "Check by hand".
- `words.mentions` also finds "ties" in "Party mix", "pies" in "Puppy calendar" and "chess" in
  "Chestnuts".

### For the owner to decide

README.md allows each of these. I saw each in the page, and each could hurt someone.

- **A declined food can go in with no warning.** Ann declines "peanut butter" and gets Peanutbutter
  cups. If Peanut butter cookies are on the table too, her bag has no "Check by hand". Bob declines
  "nuts" and gets "Fudge (not nut-free)".
- **Stop at doesn't hold back an essential,** though its ticket says to list nothing past the amount.
  In the example with Stop at 20, Harold has $17.00 on the table and $5.50 to buy. This is README.md's
  open question.
- **The list buys what's already spare.** In the example, record 10 Lip balm for $10, and swap Ruth's
  Wool socks with Mei's Slipper socks. Three more Lip balm are listed while eight are spare, and the
  Shopping screen doesn't mention those.
- **Renaming a kind and renaming it back takes away an essential.** In the example, rename Sweets to
  "Sweets and nuts", and then back. Ruth, who declined only nuts, now declines all Sweets. There's no
  notice, and the page says "No essential is missing."
- **"Not bought after all" can take a donation from the wrong bag.** Bob's packed bag has the only
  donated socks. Tick off a pair for Ann, tick her bag Packed, and take the purchase back. Ann keeps
  her socks and her tick, and the page asks to repack Bob's.
- **Following the page's advice can add two people.** "Smith, Jo", pasted in a list, is refused as a
  repeat with "add an initial". Changing it to "Smith, Jo B" then adds "Smith" and "Jo B".
- **Even a small party can cost far more than it needs to.** The example needs $22.00. With three
  times its people, gifts and budget, the list is $124.50, where three copies of its bags need $66.00.
