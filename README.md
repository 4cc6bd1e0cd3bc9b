# Winter Kits for Households

A page for planning a winter relief order. It turns counts of households into standard kits and
top-up packs, and shows the cost, the surplus and any needs left uncovered. It has no server: the
plan is kept in the browser, and sent nowhere.

It's written in Stet, whose pages are experimental. It has only been tried in Chromium.

    stet run --watch    # serves it at http://127.0.0.1:8080
    stet release        # writes it to site/dist, which works from any folder of a site

## Using it

It opens with an example, whose figures are made up. **New** starts a plan of your own.

- **Households.** Enter how many there are of each makeup at each site, or import a CSV file.
- **Needs.** List the items, their prices, and how many are needed per person, child or home. Say
  how many are in stock, and how many come in a bale.
- **Kits.** Say what each kit holds. Add or take out one blanket, and see what that does to the
  whole order. **Look for savings** tries every such change for you.
- **Order.** Set the budget, the reserve and the most parcels per household, see what to pack, buy
  and pay, and unpack any household's parcels.
- **Packing lists.** Print a list for each site, and one for the reserve.

What you type is saved when you press Enter or leave the field, the screen or the page. The last 200
changes can be undone, until the page is reloaded or another tab changes the plan. **Save a copy**
writes a file that **Open** reads.

## Getting back what was removed

- When a site, an item or a kit is removed, a notice names it and offers **Bring it back**, which
  returns it whole, to its old place. The offer lasts about ten seconds, or until a button or
  another tab changes the plan.
- What's been typed since the removal is kept, even if it's still being typed. If it's bad, or can't
  be kept with what comes back, such as the same name, a notice refuses it.
- Undo and Redo aside, no button removes a kit without asking or offering it back. So when **Put
  them back** removes any, **Bring it back** returns the kits to how they were before that press. If
  that in turn removes a kit, it's offered back too.
- **Put them back** can't be pressed while there are no earlier kits, as in a new plan. **Keep these
  kits** gives it some.

## Stock, bales and the reserve

- An item has from 0 to 10,000,000 pieces **In stock**, and comes in a **Bale of** 1 to 1,000. Its
  price is per piece. The plan has a **Reserve** of 0 to 50 percent. All are whole numbers. Blank
  means no stock, single pieces and no reserve, which is how new items and earlier plans start.
- A kit's reserve is that percent of the parcels of it that all the households get, rounded up. It
  belongs to no site, covers nobody and isn't surplus. Its list comes last when all the lists are
  shown, on a new sheet.
- The households' parcels and the reserve's are filled from stock first. For the rest, the fewest
  whole bales that are enough are bought. What's then **left in store** isn't surplus.
- **Cost** is the households' parcels at listed prices. **To pay** is the price of the goods to buy,
  plus the packing of every parcel, the reserve's included. The budget is set against To pay
  everywhere, the downloaded order's rows add up to it, and **Look for savings** suggests only
  changes that lower it.
- An item in no kit is missing, however much is in stock, and none of it is bought. The budget's
  verdict counts what buying it would take: what's missing, less its stock, in whole bales, with no
  reserve.

## The limit on parcels

- **Most parcels per household** is a whole number from 1 to 20. Blank means no limit, which is how
  the example, new plans and earlier plans start. A kit and a top-up pack are each one parcel.
- A type of household whose usual mix is within the limit keeps it. Any other gets its cheapest mix
  of that many parcels or fewer, and the rest of the order follows from those mixes.
- **Needs come before the limit.** If no mix within it meets a type's needs, that type gets the
  fewest parcels that do, in the cheapest such mix. It's marked as over the limit in "Who gets what"
  and on the packing lists, and counted in the status line and in the effect of a kit change.
- The effect of a kit change and **Look for savings** use the limit both before and after the
  change. A change that takes any household over the limit, or further over, isn't suggested. If
  such a change would lower To pay and leave nobody shorter, the panel says that the limit ruled out
  a saving, whether or not it has other suggestions.
- Putting kits back and importing households leave the limit as it is.

## The rules that it keeps

### Proved

These are proved of the calculations in site/src/rules. A household's *mix* is the kits and packs
that it gets. The rules share three gaps, which are only tested:

- That a mix is cheap.
- That the page reads what you type or import correctly, passes it to those calculations, and shows
  each answer in the right place.
- That the calculations finish, without overflow, even for the largest plans.

The rules are:

- **A household type counts as covered just when its parcels meet every listed need.** A need that
  comes to a fraction is rounded up, and never down. Nothing is missing just when all are covered.
- **Nobody goes short of an item that some kit holds,** however tight the limit on parcels.
- **A limit changes nothing for a type of household whose usual mix is within it.** The usual mix is
  the one that it gets with no limit. That earlier versions of the page gave the same mixes is only
  tested.
- **A household is marked and counted as over the limit just when it gets more parcels than that,**
  and the mark says how many more. It isn't proved that anyone is brought within the limit. That's
  only tested, and a search that's cut short can leave a household over it needlessly.
- **Households with the same makeup get the same kits,** at every site.
- **The cost is that of every household's parcels,** and a parcel costs its packing plus each piece
  at its item's price. "Kits to pack" has one line for each kit that anyone gets, and its column
  "JD for households" adds up to the cost.
- **Each kit's reserve is the plan's percent of the households' parcels of it,** rounded up.
- **For each item, stock plus what's bought is exactly what's packed plus what's left in store.**
  Every parcel in "Kits to pack" is filled, from stock first, and with one bale less it couldn't be.
- **To pay is the price of those bales plus the packing of every parcel,** the reserve's included.
  It equals the cost, plus the reserve, less the stock used, plus the rounding up to bales.
- **Stock, bales and the reserve change no household's kits,** nor how many are covered, the surplus
  or any site's parcels.
- **The budget changes nothing in the order.** When it's less than To pay, the gap is exactly the
  difference.
- **A budget is called enough just when it meets To pay and would buy the missing goods too,** in
  whole bales after their stock. Otherwise, the gap is exactly what it lacks. This allows for no
  reserve, surplus or packing of those goods, so putting them in kits can still leave a gap.
- **None of a missing item is bought,** and all its stock stays in store.
- **A suggested saving is above zero, and is the exact fall in To pay for the change that was
  priced.** It's only tested that this is the change which the suggestion names and **Try** makes,
  that it leaves nobody short or further over the limit, and that the best changes are found.
- **Every household is in the order once, and the sites' parcels add up to the order's.** A site's
  part has every household that was entered there, even one that gets no parcels.
- **For each item, what the households get is what's needed, plus the surplus, less what's
  missing.** Every item has its line. The surplus, what's missing and their values are added up
  household by household, for each item and for the whole order.
- **The goods listed for households are exactly what their parcels hold.** Their price, plus the
  packing, is the cost.
- **An import takes a row as one household only if the planner said so,** or the file has no column
  but site, adults and children. Recognizing the headings and counting the rows is only tested.
- **A plan that was saved with two decimals keeps every amount,** and all its items, kits and sites,
  as it's converted to fils. Reading its text, and that it then gets the same mixes, is only tested.
- **A new item is in no kit, and entering one count changes no other.**

### Checked whenever a plan is made, changed or read

- **No two sites, items or kits share a name.**
- **A kit holds only items that are listed.**
- A plan is within its limits, and no two sites, items or kits share an id.

These are part of a plan's type, so a change that broke one would be stopped, and not saved. It's
proved that adding, removing, renaming or editing a site, an item or a kit never breaks one, and
that a plan which an earlier version saved can always be mended to keep them. A file, a CSV import
and the putting back of kits rely on the check. Which names count as the same is only tested.

### Only tested

- **That the mix is the cheapest.** The search is compared with trying every combination, on
  thousands of small cases. It's cut short after 100,000 steps for one makeup, which can happen with
  large needs and overlapping kits, and then tries to improve the best mix so far. The needs are
  still met, and the Order and Kits screens say that a cheaper mix may exist. In the tests such a
  mix is within 5% of the cheapest, but there's no bound on that.
- **That a mix is within the limit whenever one can be,** and is then the cheapest within it, or
  else has the fewest parcels. This is also compared with trying every combination. A type whose
  usual mix is over the limit gets a second search, which can be cut short as the first can. If that
  leaves it over the limit, the Order screen says that a mix within it may exist.
- That **Look for savings** says the limit ruled out a saving just when it did, and that no change
  saves just when none does. This is compared with making every change, for drawn kits and limits.
- That **Bring it back** loses nothing. It's tried for a site, an item and a kit while each field is
  being typed in, and by mouse, touch and keys. That no button takes a kit without offering it back
  is tried on drawn runs of presses on the Kits screen.
- That a name is framed just when it has a digit, on every screen and on paper.
- That the tables of the order and the lists fit upright A4, with no ordinary kit's count and name
  on two lines, and that the example's order takes at most four sheets.
- The effect of a change, how the bar divides To pay, and the rows of the downloaded order.
- That a plan which was saved before there were stock, bales, a reserve or a limit opens with none.
- How a number is read from a field or a file, and what its refusal says.
- That a valid edit is accepted and does what was asked. Undo, saving and files, and that mending
  an earlier plan changes nothing else.
- All that the page draws. Its tests read back the figures, lists and bars of a small plan, and
  compare them with answers that were worked out separately. They also check that the longest names
  cover no figure.
- That the Print button calls the browser's print, that each list starts a new sheet, and that every
  sheet names its site or the reserve. site/test/printing.py presses it in the built page, and reads
  the PDF that Chromium makes.

To run the proofs and the tests:

    stet prove --thorough
    stet test --thorough --scripts    # some tests need Chromium and Python 3

## Where the brief was silent

- A makeup is a number of adults and of children, from one to twelve people in all. It may have no
  adult. A child also counts as a person, so the three kinds of need add up.
- A kit costs its contents plus its packing. Money is in dinars, to the fils, and is always shown
  with three decimals. A price or a packing cost can be up to 999.999, and the budget up to
  999,999,999. No amount is rounded, and earlier plans open with the same amounts and kits.
- A number may be in any script's digits, with commas between its thousands, so 400,000 is always
  four hundred thousand. Any other comma is a decimal mark only if the browser's language has it so.
  A number that's refused leaves the plan as it was, and a notice gives the field's range and its
  decimals.
- A household may get any mix of kits and packs, even packs alone. If two mixes cost the same, the
  one with fewer parcels wins.
- Surplus is counted for each household, and never makes up for what another lacks.
- The bar adds up to To pay, so goods from stock aren't in it. There, stock is set against the
  households' needs first, then their surplus, and then the reserve.
- "Kits to pack" prices the households' parcels alone, and the reserve's price is in the steps to To
  pay. The number to pack on a kit's card includes the reserve. One site's list, printed by itself,
  has no reserve after it.
- An item that's in no kit shows as missing, and isn't in the cost. The other needs are still met,
  and the order isn't held back. The Order screen and the downloaded order give what the missing
  goods are worth at their listed prices, and what buying them would take, both with no packing. If
  the budget can't buy them too, both say how far short it is with them, and so does the status
  line. If it can, the Order screen says what's left both before and after they're bought.
- A change to a kit is in the order and the lists at once. **Keep these kits** only makes them what
  later changes are compared with.
- An import replaces all the sites. One bad row, such as a household of thirteen, refuses the whole
  file, so that nobody is quietly dropped. Its numbers are read as the household fields read them,
  except that none may be blank, and its headings are compared as names are.
- If a file has no "households" column but has others, headed or not, the page asks which has the
  counts, or whether each row is one household. Nothing is chosen in advance, and each choice shows
  its households and sites, or the line that refuses it. A row with more cells than the line of
  headings refuses the file, and so do two headings that are spelled exactly alike.
- **Download CSV** gives a site with no households one row with a count of 0, so an import keeps it.
- Every printed sheet of a packing list names its site.
- Names are the same if they differ only in case, in the width of their spaces, or in invisible
  marks, since packers go by what's printed.
- A site's, an item's or a kit's name that has a digit, in any script, is written in a frame and in
  its own direction, on screen and on paper, so that it can't be read as part of a count. Signs such
  as ½ count as digits. Fields, notices, menus and files have the plain name.
- **Open** refuses a file where a site, an item or a kit has a shared or blank name, or a kit has an
  unlisted item, and says which. If the browser already has a plan from the first version of the
  page, a shared name there gets a number, as in "Small kit 1", and unlisted items leave its kits.
  The two versions before this one read what it saves, but drop the limit on parcels if they save,
  and the older drops the stock, bales and reserve too. So reload any tab that's still open. Those
  before them can't read it.

## Limits

- A plan can have 20 items, 16 kits, 200 sites and a million households. With the most items and
  kits and very large needs, an edit can take several seconds, and **Look for savings** over five
  minutes. Drawing 200 lists at once can take twenty seconds, and a third longer if every name has a
  digit. With such needs, a limit on parcels makes an edit take about half as long again.
- Each household's mix is chosen at listed prices, without regard to stock or bales. Another mix
  might use more of the stock, and leave less to pay.
- When the search is cut short, the mix has a low cost but may not be the cheapest, and the page
  warns of that. In a trial with 16 kits and large needs, the order was 2% over the cheapest, and
  one type of household 10% over. With 20 items, 16 kits and a limit that very few mixes meet, it
  often misses those, and leaves the household over the limit, with that warning. In a trial with a
  limit of 20, that happened with as few as 7 items and 12 kits, and in the worst case a mix cost
  49% more than one that was within the limit.
- A saved plan that can't be read isn't offered as a file. The page says so and shows the example.
  At the next edit the notice goes, and the old plan is kept where only a programmer can get it,
  under the key `winter-kits.unread`.
- A browser that crashes can lose about the last minute of changes, so **Save a copy** is the
  safeguard.
- The downloaded order doesn't mention the limit on parcels, even when households are over it.
- Only a plan's name decides whether it's called an example. The example stops saying that its
  figures are made up once it's renamed, and a real plan named "Example winter order" says so.
- A place that's spelled in two ways, such as `Ma'an` and `Ma’an` or `Zone 2` and `Zone ٢`, is
  imported as two sites. No household is lost, and the page gives the number of sites first.
- Some usual ways of writing are refused with a notice: Arabic's own thousands mark, as in
  `٣٨٠٬٠٠٠`, a count such as `5.0`, and a CSV file with old Mac line endings.

## The code

- site/src/rules has the types, the search and the claims, and no state or views. Start with
  allowance.stet, order.stet, totals.stet and purchase.stet. The files that end in _checks.stet
  prove that different figures agree, and those that end in _sums.stet define the sums that the
  claims are about. Whatever is worked out from prices is a `Sum`, which counts fils, so write
  `as_sum(5)` for five dinars.
- site/src has the state: workspace.stet keeps the plan and its history, and offers back whatever a
  change removes. A button calls its `change`, and a field its `enter`.
- site/src/views has the screens, with their styles and page tests beside them. Write a site's, an
  item's or a kit's name with `NameText`.

It uses Stet's look, data tables, tabs, menus, dialogs, toasts, shortcuts, file buttons, icons and
undo. It leaves two parts that might have fitted. The data table's `grid` edits a record's own
fields, while the household counts are in a map and most of their square has no cell, so they're
plain fields in a data table. `dialog.confirm` withdrew its question when it was asked from a file
button, so replacing a plan asks with an `AlertDialog`.

The number fields hold text, which rules/numbers.stet reads. Stet's own reading refuses 400,000 as
unclear where three decimals are allowed, and its refusals don't always give the range.
