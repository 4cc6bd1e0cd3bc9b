# Winter Kits for Households

A page for planning a winter relief order. It turns counts of households into standard kits and
top-up packs, and shows the cost, the surplus and any needs left uncovered. It has no server: the
plan is kept in the browser, and sent nowhere.

It's written in Stet, whose pages are experimental. It has only been tried in Chromium.

    stet run --watch    # serves it at http://127.0.0.1:8080
    stet release        # writes it to site/dist, which works from any folder of a site

## Using it

It opens with an example, whose figures are made up. **New** starts a plan of your own.

- **Households.** Enter how many there are of each makeup at each site, or import a CSV file.
- **Needs.** List the items, their prices, and how many are needed per person, child or home.
- **Kits.** Say what each kit holds. Add or take out one blanket, and see what that does to the
  whole order. **Look for savings** tries every such change for you.
- **Order.** Set the budget, see what to pack and buy, and unpack any household's parcels.
- **Packing lists.** Print a list for each site.

Changes can be undone until the page is reloaded. **Save a copy** writes a file that **Open** reads.

## The rules that it keeps

These are proved of the code in site/src/rules, for every calculation that finishes.

- **A household type counts as covered just when its parcels meet every listed need.** A need that
  comes to a fraction is rounded up, and never down.
- **Nobody goes short of an item that some kit holds.**
- **Households with the same makeup get the same kits,** at every site.
- **The budget changes nothing in the order.** When it's less than the cost, the gap is exactly the
  difference.
- **The cost is that of every household's parcels,** and a parcel costs its packing plus each piece
  at its item's price. "Kits to pack" has one line for each kit that anyone gets, and adds up to it.
- **Every household is in the order once, and the sites' parcels add up to the order's.** A site's
  part has every household that was entered there, even one that gets no parcels.
- **For each item, what's bought is what's needed, plus the surplus, less what's missing.** Every
  item has its line, and its four figures are those of the households' needs and parcels.
- **The goods to buy fill the kits to pack exactly,** and with the packing they come to the cost.

These are only tested.

- **That the mix is the cheapest.** The search is compared with trying every combination, on
  thousands of small cases. It stops after 100,000 steps for one makeup, which can happen with many
  similar kits. The needs are then still met, and the page says that a cheaper mix may exist.
- The effect of a change, and the suggested savings.
- Editing, undo, saving and files.
- All that the page draws. Its tests read back the figures, lists and bars of a small plan, and
  compare them with answers that were worked out separately.
- That the Print button calls the browser's print, and that each site starts a new sheet.
  site/test/printing.py presses it in the built page, and reads the PDF that Chromium makes.

    stet prove --thorough
    stet test --thorough --scripts    # some tests need Chromium and Python 3

## Where the brief was silent

- A makeup is a number of adults and of children, from one to twelve people in all. It may have no
  adult. A child also counts as a person, so the three kinds of need add up.
- A kit costs its contents plus its packing. Money is in dinars, to two decimal places.
- A household may get any mix of kits and packs, even packs alone. If two mixes cost the same, the
  one with fewer parcels wins.
- Surplus is counted for each household, and never makes up for what another lacks.
- An item that's in no kit shows as missing, and isn't in the cost. The other needs are still met.
- A change to a kit is in the order and the lists at once. **Keep these kits** only makes them what
  later changes are compared with.
- An import replaces all the sites. One bad row, such as a household of thirteen, refuses the whole
  file, so that nobody is quietly dropped.
- A plan can have 20 items, 16 kits, 200 sites and a million households. With the most items and
  kits and very large needs, an edit can take a few seconds. Drawing 200 lists at once can take
  twenty.

## The code

- site/src/rules has the types, the search and the claims, and no state or views. Start with
  allowance.stet and order.stet.
- site/src has the state: workspace.stet keeps the plan and its history.
- site/src/views has the screens, with their styles and page tests beside them.

It uses Stet's look, data tables, tabs, menus, dialogs, toasts, shortcuts, file buttons, icons and
undo. It leaves two parts that might have fitted. The data table's `grid` edits a record's own
fields, while the household counts are in a map and most of their square has no cell, so they're
plain fields in a data table. `dialog.confirm` withdrew its question when it was asked from a file
button, so replacing a plan asks with an `AlertDialog`.
