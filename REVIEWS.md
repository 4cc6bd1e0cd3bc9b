# Reviews

## 2027-01-09, after the limit on parcels (0368fe0)

**No bug was found.** Everything was tried in the built page, in Chromium.

### What was tried

- The ticket's cases, limits of 1 to 4, and taking suggested savings until there were none. At that
  point, no change of one piece lowered To pay.
- 200 small random plans, with free items, missing items, stock, bales, reserves and limits, against
  a separate exact calculation. Every mix's cost and parcels, every mark of covered or over the
  limit, and To pay agreed. So did the 40 orders that were downloaded.
- 90 plans with 10 to 20 items, 12 or 16 kits, ordinary needs, all 90 makeups and a limit of 2 to 5,
  against every mix within the limit. None missed the cheapest, and no search was cut short.
- The largest plan, with the highest prices and needs. Nothing overflowed, and an edit took 2 s.
- Odd numbers, names and CSV files, and saved copies that were cut short or changed by hand.
- Double clicks, acting while a field is still being typed in, Ctrl+Z in fields, two tabs, Back,
  full storage, and replacing a plan and getting it back.
- Printing the order and the lists on A4. The example's note no longer overlaps.

### For the owner to decide

These look deliberate, or README.md names them, but they could hurt a user.

1. **Households go over the limit when nothing fits.** The example at a limit of 1 has 287 such
   households. The screens and lists say so, but the downloaded order doesn't mention the limit.
2. **With large needs, a high limit can be missed though a mix meets it.** For one household of
   four, the needs were set to just what a random mix at the limit holds. With 20 items and 16 kits,
   it was left over the limit in 14 of 15 plans at a limit of 20, 13 at 12, 2 at 8 and none at 4.
   With only 7 items and 12 kits, that happened in 1 of 15 at a limit of 20. The worst mix cost 49%
   more than the known one. The Order screen warned every time.
3. **"The budget is enough" can turn into a gap once the missing goods are packed.** In the example,
   set a reserve of 5 and a budget of 434,500, and add a Lamp at JD 10, one per home. The page says
   that the budget pays for the missing goods too. Put one Lamp in each standard kit, and it's
   JD 483.750 short, since the reserve's kits now hold lamps.
4. **"No change of a single piece saves any money" leaves out the limit.** Take a Blanket at JD 10,
   one per person, a kit of 3 with JD 1 of packing, 100 households of two and one of three, and a
   limit of 1. Look for savings gives that answer. Yet one blanket less saves JD 989 of JD 3,131,
   with nobody short, and one household over the limit. The panel never says that it leaves out
   such changes.
5. **Bring it back does nothing if a field is being typed in.** In the example, remove Mattress,
   type 55 as the Gas heater's price, and press Bring it back without pressing Enter. The notice
   goes and the mattresses stay out, so the order is "Within budget" and "All covered". Undo, twice,
   brings them back.
6. **A saved plan that can't be read is out of the planner's reach.** With the stored text cut
   short, the page shows the example and a notice. The notice goes at the next edit, and nothing
   offers the old text.
7. **Look for savings can take minutes.** With 20 items, 16 kits, all 90 makeups and ordinary needs,
   it took 2 s when most kits were small packs, and 86 s when each held about 12 of the items. On
   the largest plan, it hadn't finished the first of 16 kits after a minute.
8. **Mixes are chosen without regard to stock.** With 20,000 Child's coats in stock, the example has
   JD 342,172 to pay, where other mixes would leave JD 341,922.
9. **"Who gets what" is cramped on paper.** On A4 it can all be read, but each kit takes several
   lines, so the example's order runs to five sheets.

## 2027-01-09, a second look at the same code (5b7484f)

**No bug was found.** This looked where the review above didn't, in the built page, in Chromium.

### What was tried

- 40 plans with no limit, 3 or 4 standard kits, a small pack for each of 7 to 12 items, and all 90
  makeups, against a separate exact calculation. All 3,600 mixes cost the least that they could.
- 420 random edits on four screens. Undo and Redo retraced every one, and after each run of 70 a
  fresh tab showed the same figures as the edited one.
- A tab that was frozen, or left and returned to by Back, while another changed the plan. Closing or
  reloading a tab in the middle of typing, restarting and killing the browser, and blocked storage.
- Changing kits and replacing the plan during Look for savings, and starting it while offline.
- Imports with a row for each household, at 200 sites. With 130,000 rows they took about 2 s in all,
  and with a million 11 s. Names like formulas, or with line breaks, came back after Download CSV.
  Saved copies with a makeup or a kit's item twice, or from a later version, were refused.
- Arabic names, Ctrl+Z on an Arabic keyboard, taps on a phone's screen, and fast typing across the
  household counts on a slowed processor. A kit's buttons held still as the limit's warning came
  up, at nine widths.
- Printing in dark mode with a notice showing, and the order of a plan with all 90 makeups.

### For the owner to decide

These go on from the nine above. None breaks a stated rule, but each could hurt a user.

10. **In a new plan, Put them back removes every kit.** Start an empty plan, add households and an
    item, and fill a kit and a pack. Come back later, add one piece to the kit, and press Put them
    back. Both are gone, with no question and no offer to bring them back, since changes are
    compared with no kits at all until Keep these kits is pressed. The panel does list "Added Kit
    1", and Undo recovers them, but not after a reload.
11. **With numbered Arabic names, a list's count and kit can be taken for each other.** Rename the
    example's Large kit to `طرد 3` ("Parcel 3"). A household that gets one of them is shown as
    `1 × 3` and then the Arabic word. From the right that reads "Parcel 3 × 1", which is correct.
    From the left, like the rest of the sheet, it looks like three parcels. The Order screen and
    the packing lists both do this.
12. **A crash can lose changes that the page had saved.** The budget was changed 20 times in 40 s,
    and the browser was killed 5 s later. It reopened with the third value, and no notice. Chromium
    can take a minute to write such storage to disk, which README.md doesn't mention. Closing the
    browser in the usual way lost nothing.
13. **Only the plan's name decides whether it's called an example.** Rename the example and change
    nothing else, and the Order screen stops saying that its figures are made up. A plan with real
    households that's still named "Example winter order" goes on saying so.
14. **The same place, spelled two ways, is imported as two sites.** `Ma'an` and `Ma’an` get a list
    each, though they look almost the same on paper. So do `أزرق` and `ازرق`, and `Zone 2` and
    `Zone ٢`. No household is lost, and the question before the import gives the number of sites.
15. **Some usual ways of writing numbers and files are refused.** Each gets a notice and changes
    nothing: a budget with Arabic's own thousands mark (`٣٨٠٬٠٠٠`), a CSV file with counts such as
    `5.0`, and one with old Mac line endings, whose notice is "a CR isn't followed by an LF".
