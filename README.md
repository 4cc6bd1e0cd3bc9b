# Winter Kits for Households

This page helps an aid planner order winter supplies. You enter how many households there are, what
they need, and what each standard kit and top-up pack holds. The page finds a low-cost mix of those
for each type of household. It shows what's to pay, the surplus and any needs left uncovered, and
prints a packing list for each site. It has no server, so your plan stays in your browser.

## Making an order

The page is written in Stet, whose pages are experimental, and has only been tried in Chromium.

    stet run --watch    # serves it at http://127.0.0.1:8080
    stet release        # writes it to site/dist, which works from any folder of a site

It opens with an example, whose figures are made up. To make an order of your own, follow these
steps, and press Enter after each thing that you type.

1. Choose **New**, then **An empty plan**, and press **Replace**.
2. On **Households**, press **Add a site**, and name it Irbid. In the row for 2 adults, enter 4
   under 0 children, and 10 under 3 children.
3. On **Needs**, press **Add an item**, and name it Blanket. Give it a price of 6 and 1 per person,
   and clear the 1 per home. Add a Heater with a price of 40, and leave it at 1 per home.
4. On **Kits**, press **Add a kit**, and name it Home kit. Give it 2 blankets, 1 heater and a
   packing cost of 2. Press **Add a pack**, name it Bedding, and give it 2 blankets and a packing
   cost of 1.
5. On **Order**, enter a budget of 1,000. There's JD 1,016.000 to pay, so the budget is JD 16.000
   short. All 14 households are covered, and 10 blankets are surplus.
6. Open **Packing lists**. Irbid's list loads 14 of the Home kit and 20 of the Bedding, which hold
   68 blankets and 14 heaters. **Print 1 list** prints it, with this table for handing them out.

| Household            | How many | Each one gets              |
|----------------------|----------|----------------------------|
| 2 adults             | 4        | 1 × Home kit               |
| 2 adults, 3 children | 10       | 1 × Home kit + 2 × Bedding |

From there, add a blanket to a kit and see what that does to the whole order, or let **Look for
savings** try every such change. You can also import households from a CSV file, and enter stock and
bales on **Needs**. On **Order**, you can set a reserve or a limit on parcels, and unpack any
household's parcels. **Save a copy** writes a file that **Open** reads.

## What's proved, and what's only tested

A household's *makeup* is its number of adults and of children. A *parcel* is one kit or one pack,
and a household's *mix* is the parcels that it gets. Its *usual mix* is the one that it gets with no
limit on parcels. The *reserve* is extra parcels for late arrivals.

### Proved

These are proved of the calculations in site/src/rules, whenever those finish.

- **A type of household counts as covered just when its parcels meet every listed need.** A fraction
  of a need is rounded up. Nothing is missing just when everyone is covered.
- **Nobody goes short of an item that some kit holds,** however tight the limit on parcels.
- **Households with the same makeup get the same kits** at every site.
- **Every household is in the order once, and the sites' parcels add up to the order's.** A site's
  part has every household that was entered there, even one that gets no parcels.
- **A limit on parcels changes nothing for a household whose usual mix is within it.** A household
  is marked and counted as over the limit just when it gets more, and the mark says how many more.
- **For each item, the households get what's needed, plus the surplus, less what's missing.** Every
  item has its line. The surplus, what's missing and their values are added up household by
  household, so one's surplus never makes up for what another lacks.
- **The cost is that of every household's parcels,** and a parcel costs its packing plus its
  contents at listed prices. "Kits to pack" has a line for each kit that anyone gets, and its "JD
  for households" adds up to the cost. So do the households' goods, which are just what their
  parcels hold, and their packing.
- **Each kit's reserve is the plan's percent of the households' parcels of it,** rounded up.
- **Every parcel is filled, from stock first, and then from the fewest whole bales.** Stock plus
  what's bought is exactly what's packed plus what's left in store. None of a missing item is
  bought, and all its stock stays in store.
- **To pay is the price of those bales plus the packing of every parcel,** the reserve's included.
  It equals the cost, plus the reserve, less the stock used, plus the rounding up to bales.
- **Stock, bales and the reserve change no household's kits,** nor how many are covered, the surplus
  or any site's parcels.
- **The budget changes nothing in the order.** It's called enough just when it meets To pay and
  would buy the missing goods too. Any gap, with or without them, is exactly what it lacks.
- **A suggested saving is above zero, and is the exact fall in To pay** for the change that was
  priced.
- **An import takes a row as one household only if the planner said so,** or the file has no column
  but site, adults and children.
- **A plan with two decimals keeps every amount, item, kit and site** as it's converted to fils.
- **A new item is in no kit, and entering one count of households changes no other.**

### Checked whenever a plan is made, changed or read

A plan stays within its limits, its kits hold only listed items, and no two sites, items or kits
share a name or an id. A change that broke one of these would be stopped, and not saved. It's proved
that adding, removing, renaming or editing a site, an item or a kit never breaks one, and that a
plan from the first version can always be mended to keep them. Opening a file, importing households
and putting kits back rely on the check.

### Only tested

- Tests check that a mix is the cheapest, and is within the limit whenever one can be, or else has
  the fewest parcels. They compare the search with every combination, on thousands of small cases.
- They check that the calculations finish without overflow, even for the largest plans.
- They check that **Look for savings** finds the best changes, that **Try** makes the one that was
  priced, that nobody is left short or further over the limit, and that what the panel says is true.
- They check that **Bring it back** loses nothing, whichever field is being typed in and however
  it's pressed, and that no button takes a kit without offering it back.
- They check how numbers, names, headings and rows are read, and that an edit does what was asked.
- They check Undo, saving and files, that an older plan is read correctly and gets the same mixes,
  and that mending one changes nothing else.
- They check all that the page shows, including the effect of a change, the bar, the framed names
  and the downloaded order, against answers that were worked out separately. They also follow the
  example above, and check that the longest names cover no figure.
- They press Print and read Chromium's PDF. The tables fit upright A4, with an ordinary kit's count
  and name on one line, and the example's order takes at most four sheets.

These commands run the proofs and the tests.

    stet prove --thorough
    stet test --thorough --scripts    # some tests need Chromium and Python 3

## The rules

The page keeps these rules as well as those above.

### Needs and mixes

- A makeup has from one to twelve people, and may have no adult. A child also counts as a person, so
  the needs per person, per child and per home add up.
- A household may get any mix of kits and packs, even packs alone. Its usual mix is the cheapest
  that meets its needs, and if two cost the same, the one with fewer parcels wins.
- **Most parcels per household** sets a limit. A household whose usual mix is over it gets its
  cheapest mix within it, and the rest of the order follows from that.
- **Needs come before the limit.** If no mix within it meets them, the household gets the cheapest
  mix with the fewest parcels that do. It's marked as over the limit in "Who gets what" and on the
  packing lists, and counted in the status line and in the effect of a kit change.
- **A search is cut short** after 100,000 steps for one makeup, and then tries to improve its best
  mix. That can happen with large needs and overlapping kits. The needs are still met, and the Order
  and Kits screens say that a cheaper mix may exist. A household that's over the limit gets a second
  search. If that's cut short with it still over, the Order screen says that a mix within the limit
  may exist.

  There's no bound on how dear such a mix is. In the tests it's within 5% of the cheapest, and in a
  trial with 16 kits, the order was 2% over and one type of household 10%. A limit that very few
  mixes meet is often missed with 20 items and 16 kits. A limit of 20 has been missed with just 7
  items and 12 kits, and at worst the mix cost 49% more than one within it.

### Money and the budget

- Money is in dinars, to the fils. It's always shown with three decimals, and is never rounded.
- An item's price is for one piece, even if it comes in bales. What's left in store isn't surplus.
- The reserve belongs to no site, covers nobody and isn't surplus. The number to pack on a kit's
  card includes it. "Kits to pack" doesn't price it, and the steps to To pay do.
- The budget is set against To pay everywhere, and the downloaded order's rows add up to To pay.
- The bar adds up to To pay too, so goods from stock aren't in it. There, stock is set against the
  households' needs first, then their surplus, and then the reserve.
- **An item that's in no kit is missing,** however much is in stock. It isn't in the cost, the other
  needs are still met, and the order isn't held back. The Order screen and the downloaded order give
  what the missing goods are worth at listed prices, and what buying them would take, in whole bales
  after their stock. If the budget can't buy them too, those two and the status line say how far
  short it is with them. If it can, the Order screen says what's left before and after they're
  bought. None of this allows for their reserve, surplus or packing, so putting them in kits can
  still leave a gap.

### Changing the kits

- A change to a kit is in the order and the lists at once. **Keep these kits** only makes them what
  later changes are compared with. **Put them back** returns to those, and can't be pressed until
  there are some, as in a new plan.
- The effect of a change and **Look for savings** use the plan's limit both before and after it.
- A change is suggested only if it lowers To pay, leaves nobody shorter, and takes nobody over the
  limit or further over. If the limit alone rules one out, the panel says so, whether or not it has
  other suggestions.

### Undoing and bringing back

- The last 200 changes can be undone, until the page is reloaded or another tab changes the plan.
- When a site, an item or a kit is removed, a notice names it and offers **Bring it back**, which
  returns it whole, to its old place. The offer lasts about ten seconds, or until a button or
  another tab changes the plan.
- What's been typed since the removal is kept, even if it's still being typed. If it's bad, or
  clashes with what comes back, a notice refuses it.
- Apart from Undo and Redo, no button removes a kit without asking or offering it back. So if **Put
  them back** removes any, **Bring it back** returns the kits to how they were before that press. If
  that removes a kit in turn, it's offered back too.

### Numbers and names

A number that's refused leaves the plan as it was, and a notice gives its field's range and
decimals. An item starts with its stock and bale blank, and a plan with its reserve and limit blank.

| Field                          | Range            | Decimals | A blank is    |
|--------------------------------|------------------|----------|---------------|
| Households                     | 0 to 1,000,000   | none     | 0             |
| Price or packing               | 0 to 999.999     | three    | refused       |
| Need per person, child or home | 0 to 50          | two      | 0             |
| Pieces in stock                | 0 to 10,000,000  | none     | no stock      |
| Pieces in a bale               | 1 to 1,000       | none     | single pieces |
| Pieces of an item in a kit     | 0 to 99          | none     | refused       |
| Budget                         | 0 to 999,999,999 | three    | no budget     |
| Reserve, in percent            | 0 to 50          | none     | no reserve    |
| Most parcels per household     | 1 to 20          | none     | no limit      |

- A number may be in any script's digits, with commas between its thousands, so 400,000 is always
  four hundred thousand. Any other comma is a decimal mark only if the browser's language has it so.
- Two names are the same if they differ only in case, in the width of their spaces, or in invisible
  marks, since packers go by what's printed.
- A site's, an item's or a kit's name that has a digit in any script, or a sign such as ½, is framed
  and runs in its own direction, on screen and on paper. It then can't be read as part of a count.
  Fields, notices, menus and files have the plain name.

### Importing and printing

- An import replaces all the sites and nothing else. Its headings are compared as names are, and its
  numbers are read as the household fields read them, except that none may be blank.
- One bad row refuses the whole file, so that nobody is quietly dropped. A household of thirteen is
  bad, and so is a row with more cells than there are headings. Two headings that are spelled
  exactly alike refuse the file too.
- If a file has no "households" column but has others, headed or not, the page asks which has the
  counts, or whether each row is one household. Nothing is chosen in advance, and each choice shows
  its households and sites, or the line that refuses it.
- **Download CSV** gives a site with no households one row with a count of 0, so an import keeps it.
- Each packing list starts a new sheet, and every sheet names its site or the reserve. The reserve's
  list comes last when all the lists are shown, and isn't printed with one site's list alone.

### Saved plans

- What you type is saved when you press Enter, or leave the field, the screen or the page.
- Every plan that any version of the page saved still opens from the browser, with the same amounts
  and kits. That includes those with money to two decimals. One that has no stock, bales, reserve or
  limit opens with those blank.
- The first version let in shared names, and kits with unlisted items. In the browser, such a plan
  is mended: a shared name gets a number, as in "Small kit 1", and unlisted items leave its kits.
- **Open** reads a copy from any version, but refuses one where a site, an item or a kit has a
  shared or blank name, or a kit has an unlisted item, and says which.
- Reload any tab that's still running an older page. One that has no field for the limit, or for
  stock, bales and the reserve, drops those when it saves. One that shows money to two decimals
  can't read today's plans.

## Limits

- A browser that crashes can lose about the last minute of changes, so **Save a copy** is the
  safeguard.
- If the browser's saved plan can't be read, the page says so and shows the example. At the next
  edit the notice goes. The old plan isn't offered as a file, and is kept where only a programmer
  can get it, under the key `winter-kits.unread`.
- A plan can have 20 items, 16 kits, 200 sites and a million households. With the most items and
  kits and very large needs, an edit can take several seconds, or half as long again with a limit on
  parcels, and **Look for savings** can take over five minutes. Drawing 200 lists at once can take
  twenty seconds, and a third longer if every name has a digit.
- Each mix is chosen at listed prices, without regard to stock or bales. Another mix might use more
  of the stock, and leave less to pay.
- The downloaded order doesn't mention the limit on parcels, even when households are over it.
- Only a plan's name decides whether it's called an example. The example stops saying that its
  figures are made up once it's renamed, and a real plan named "Example winter order" says so.
- A place that's spelled in two ways, such as `Ma'an` and `Ma’an` or `Zone 2` and `Zone ٢`, is
  imported as two sites. No household is lost, and the page gives the number of sites first.
- Some usual ways of writing are refused with a notice: Arabic's own thousands mark, as in
  `٣٨٠٬٠٠٠`, a count such as `5.0`, and a CSV file with old Mac line endings.

## The code

- site/src/rules has the types, the search and the claims, and no state or views. Start with
  allowance.stet, order.stet, totals.stet and purchase.stet, whose `Bill` has the order's lines. The
  files that end in _checks.stet prove that different figures agree, and those that end in
  _sums.stet define the sums that the claims are about. numbers.stet has each number field's rule.
  Money that's worked out is a `Sum`, which counts fils, so write `as_sum(5)` for five dinars.
- site/src has the state. Every edit goes through `change` in workspace.stet, which saves it.
  history.stet has Undo, and bring_back.stet has the offer to bring something back.
- site/src/views has the screens, with their styles. Write a site's, an item's or a kit's name with
  `NameText`.
- Tests are beside what they test. Those that cross the screens are number_fields.tests,
  layout.tests and paper.tests in site/src/views, and site/test/printing.py.

The page uses Stet's look, data tables, tabs, menus, dialogs, toasts, shortcuts, file buttons, icons
and undo. It leaves three things that might have fitted.

- The data table's `grid` edits a record's own fields. The household counts are in a map, and most
  of their square has no cell, so they're plain fields in a data table.
- `dialog.confirm` withdrew its question when it was asked from a file button, so replacing a plan
  asks with an `AlertDialog`.
- Stet's own number fields refuse 400,000 as unclear where three decimals are allowed, and their
  refusals don't always give the range. So the fields hold text, which numbers.stet reads.
