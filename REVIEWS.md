# Reviews

## 2027-01-09, at 9b6bbbc

**No bug found.** There are five questions for the owner below.

### What was tried

All of it was on the built page, in Chromium.

- 1,400 random steps against a separate model: targets, rounding, the switch, publishing, reopening, selling,
  fixing, Undo, Redo, reloads and backups. Every price, gap, lift, count of pairs and release file agreed, and
  Undo and Redo asked just when they should. About 4,700 random actions in two tabs caused no panic.
- Double clicks, a press or a tap with a figure half typed, a change in another tab during a question, full
  storage, damaged saved work, a tab of the last version left open, and distant time zones.
- 23 CSV files and 10 backups, most of them odd, damaged or cut short, and two dozen odd typed numbers.
- A tower of one floor, towers of 1,000 apartments, and 50 releases through a backup and a reload. With 60
  clauses, a change took up to 1.1 s. With only noise ranked (457,000 pairs) it took 7.7 s, a little over the
  4 to 7 s in README.md.

### For the owner to decide

These are worst first, and each was seen. *The lifted sample* is the sample with floors 1 to 15 published and
reopened, "No price cuts" on, and "Harbor view" at 16%.

1. **Should a CSV file be able to cut prices while "No price cuts" is on?** In the lifted sample, download the
   price list and load it unchanged. 105 prices fall below their published ones, by up to $19,000, and the switch
   still shows as on. README.md says so, but the question doesn't. It only says that a release goes, and that the
   rules will set the open rows' prices. If the prices were published by a CSV file, and the new file has none, the
   question names no loss at all, and Redo then repeats the cut without asking.
2. **Should that question count a published price that waits behind a sale?** In the sample, publish floors 1 to
   15, sell 1206 at its $998,500, and load the downloaded price list. The question mentions no published price.
   Set "Harbor view" to 8% and cancel the sale, and 1206 is open at $985,000, where it would have been published
   at $998,500.
3. **Should the page warn of selling or fixing below the last published price?** In the sample, publish and reopen
   floors 1 to 15, and turn the switch on. 1210 was published at $879,500, and sells for $800,000 with no word of
   that. A sold or fixed price below the published one isn't named as a cause either, unless it's also below what
   the rules ask. In the lifted sample, fix 1210 at $870,000. It's then cheaper than 1110, and only "No price cuts"
   is named, though freeing 1210 puts the pair in order.
4. **Should the page say when a lift cancels a clause?** In the sample, publish and reopen every floor, turn the
   switch on, and add a "Noise discount" of −10%. No price moves. Yet the editor says that it "is worth −$3,260,303
   across 52 open prices", and the tower shows −35.3k on 101 as what it "does to each price". Only the count by the
   switch hints that no buyer gets it. In the same way, the lifted sample with a target of $130m warns that 279 open
   prices ran into $0 "and stopped there", though 147 of them are at their published prices.
5. **Should publishing be able to move a price on another floor?** In the sample, publish floors 1 to 15. The base
   rate is solved again, and 2411 falls from $613,500 to $613,000. That leaves a smaller gap, but the question
   doesn't mention it.

## 2027-01-09, at 6f38fcd

**No bug found.** This review looked where the one above didn't. Its five questions still stand, and there are
five more below.

### What was tried

All of it was on the released page, in Chromium.

- The causes of 2,014 pairs in 120 random towers, with random clauses, rankings and held prices, against a separate
  model of README.md's steps 1 to 5. Every pair, shortfall, cause and count agreed. So did 104 promises of how many
  pairs would be left with a clause switched off.
- 13 real crashes, by killing the browser up to 8 s after a sale, an Undo or a reset. Some had 1,000 apartments and
  49 releases, and one had two tabs. Nothing was lost, and nothing that was undone came back.
- Leaving the page and coming Back, with and without the browser's cache of it, a frozen tab, blocked storage, and
  205 changes followed by Undo and Redo to each end.
- 160 drags of a clause's floor slider by mouse and by touch, after which the floors shown were always those saved.
  Also its keys, and reordering clauses by mouse and keyboard, with Escape or Ctrl+Z halfway.
- The price list's search, sorting, Status filter and totals, and a comparison that shrinks while on its last page.
- 22 more CSV files, a dropped folder, and eight odd names for a clause and the tower, through a download, a load and
  a reload.
- Dark mode, high contrast, three other languages, and towers of 40 doors and of 120 floors.

Restoring a closed browser's tabs wasn't tried, since Chromium wouldn't do that here.

### For the owner to decide

These are worst first. Each was seen, and each starts from the sample.

1. **Should scrolling on a phone be able to change a clause?** On a touch screen 390 px wide (emulated), edit
   "Height", and swipe straight up from about two thirds along the floor slider. The page scrolls, and "Floor 2 and
   up" is saved as "Floors 2–21". 2906 falls from $1,092,500 to $978,500, and 40 pairs become 2,016. The label shows
   the new floors, but the tower and the base rate are off the screen, and there's no notice.
2. **Should searching the price list for "3 bed" find only those?** Each word is looked for by itself, so it also
   finds 103, a 2 bed. The line below says "Total for 141 apartments: $139,022,000", where the 58 with that layout
   come to $74,046,000. "balcony" finds 288, since it matches "No balcony" in a column that's hidden.
3. **Should Ctrl+Z undo a figure that was just entered?** Type `16%` for "Harbor view", and press Enter and then
   Ctrl+Z. The field says 12% again, but the prices stay at 16% until the focus leaves it, and a reload before that
   keeps 16%. If the figure was typed as `20`, or a target as `250m`, Ctrl+Z in that field does nothing.
4. **Should loading a CSV file say which columns it ignores?** Download the price list, and change 1206 to 1212 in
   Apartment alone. It loads as 1206, with no word of that. Or rename Status and Price to "Sale status" and "Sale
   price", and all 300 load as open. The question does count the 21 held prices that the present tower loses, but it
   says the same of any new tower, and nothing of the sales in the file.
5. **Should the tower work in high contrast mode?** With forced colors (emulated), the cells lose their colors and
   edges, and the marks for sold, published and out of order go from the key. A sold or published price then looks
   like an open one. The price list still gives each status.

The owner has since answered all ten questions. README.md has the answers, as rules and as limits.
