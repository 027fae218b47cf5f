# Reviews

## 2027-01-09, at 9b6bbbc

**No bug found.** There are five questions for the owner below.

### What was tried

All of it was on the built page, in Chromium.

- 1,400 random steps against a separate model: targets, rounding, the switch, publishing, reopening, selling,
  fixing, Undo, Redo, reloads and backups. Every price, gap, lift, count of pairs and release file agreed, and
  Undo and Redo asked just when they should. About 4,700 random actions in two tabs caused no panic.
- Double clicks, a press or a tap with a figure half typed, a change in another tab during a question, full
  storage, damaged saved work, a tab of the last version left open, and distant time zones.
- 23 CSV files and 10 backups, most of them odd, damaged or cut short, and two dozen odd typed numbers.
- A tower of one floor, towers of 1,000 apartments, and 50 releases through a backup and a reload. With 60
  clauses, a change took up to 1.1 s. With only noise ranked (457,000 pairs) it took 7.7 s, a little over the
  4 to 7 s in README.md.

### For the owner to decide

These are worst first, and each was seen. *The lifted sample* is the sample with floors 1 to 15 published and
reopened, "No price cuts" on, and "Harbor view" at 16%.

1. **Should a CSV file be able to cut prices while "No price cuts" is on?** In the lifted sample, download the
   price list and load it unchanged. 105 prices fall below their published ones, by up to $19,000, and the switch
   still shows as on. README.md says so, but the question doesn't. It only says that a release goes, and that the
   rules will set the open rows' prices. If the prices were published by a CSV file, and the new file has none, the
   question names no loss at all, and Redo then repeats the cut without asking.
2. **Should that question count a published price that waits behind a sale?** In the sample, publish floors 1 to
   15, sell 1206 at its $998,500, and load the downloaded price list. The question mentions no published price.
   Set "Harbor view" to 8% and cancel the sale, and 1206 is open at $985,000, where it would have been published
   at $998,500.
3. **Should the page warn of selling or fixing below the last published price?** In the sample, publish and reopen
   floors 1 to 15, and turn the switch on. 1210 was published at $879,500, and sells for $800,000 with no word of
   that. A sold or fixed price below the published one isn't named as a cause either, unless it's also below what
   the rules ask. In the lifted sample, fix 1210 at $870,000. It's then cheaper than 1110, and only "No price cuts"
   is named, though freeing 1210 puts the pair in order.
4. **Should the page say when a lift cancels a clause?** In the sample, publish and reopen every floor, turn the
   switch on, and add a "Noise discount" of −10%. No price moves. Yet the editor says that it "is worth −$3,260,303
   across 52 open prices", and the tower shows −35.3k on 101 as what it "does to each price". Only the count by the
   switch hints that no buyer gets it. In the same way, the lifted sample with a target of $130m warns that 279 open
   prices ran into $0 "and stopped there", though 147 of them are at their published prices.
5. **Should publishing be able to move a price on another floor?** In the sample, publish floors 1 to 15. The base
   rate is solved again, and 2411 falls from $613,500 to $613,000. That leaves a smaller gap, but the question
   doesn't mention it.
