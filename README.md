# Apartment Price Rule Builder

A web page for pricing a tower. You write clauses that add or multiply premiums for floor, outlook,
balcony, noise and layout, and set a revenue target. The page solves for the base rate, colors a
diagram of the tower, and flags each apartment that costs less than a plainly worse neighbor, along
with what's responsible.

It's written in Stet, whose pages are experimental, and has only been tried in Chromium. There's no
server, and your work is saved in the browser.

    stet run --watch    # Serves it at http://127.0.0.1:8080. It needs Node 22.15 or later.
    stet prove          # Proves the claims.
    stet test           # Runs the tests, some of them in Chromium.
    stet release        # Writes the site to site/dist.

## Using it

It opens with a sample of 300 apartments, in which 40 pairs are out of order.

- **Set the target** at the top. Sums can be typed as `268,000,000`, `268m` or `850k`. A comma only sets
  off thousands, so `0,125` is refused.
- **In the target, a clause's figure or an area,** Ctrl+Z and Ctrl+Shift+Z are Undo and Redo, unless you've typed
  something since the focus came or since Enter. Then they only edit the text. Until you type, the field shows
  the figure that the prices use.
- **No price cuts,** beside the rounding, keeps reopened apartments from falling below their last published
  prices.
- **Edit a clause** on the left, and the tower shows what it does to each price. Drag the clauses to
  change their order. If a new clause's name is taken, letter for letter, it gets the lowest free number
  from 2 up. Names that you type or load stay as they are.
- **Choose a cause or a pair** on the right, to see it on the tower and compare the two prices part
  by part. The line that joins a pair keeps clear of both its prices. **Ranking** says which features
  count, and which outlooks are best.
- **Choose an apartment** to see the parts of its price, fix it by hand or record its sale. The arrow
  keys move around the tower, Escape goes back, and Ctrl+Z undoes a change.
- **Releases,** on the left, publishes or reopens a range of floors, and lists what has been published.
- **On a touch screen,** a swipe up or down from a floor slider only scrolls, and a touch that stops the page
  gliding changes nothing. A thumb is moved by a drag sideways, or a tap. A row's handle is for dragging it up
  and down, so the page doesn't scroll from there.
- **Project** loads your own tower from a CSV file, and saves or loads a backup. **Download price
  list** writes a CSV file with every part of every price, which also serves as a template. A row
  only keeps its price if its Status is Published, Sold or Fixed. The question before replacing counts
  the open rows that have anything in Price, since the rules will set those. For a CSV file it also counts
  the apartments by status, and names the first five columns that are ignored, with a count of the rest. It
  leaves out blank headings and the parts' columns: Base, Rounding, No price cuts, Held price, and any that
  starts as a clause's does, with "1. " to "60. ". Apartment is named if some row's is blank, or isn't the
  number that its Floor and Door make.

## How a price is made

1. The base is the area times the base rate, which is in cents for each m².
2. Each clause that covers the apartment is applied in turn. A percentage is of the price so far. One
   that repeats counts once on its lowest floor, twice on the next, and doesn't compound.
3. Each of those parts is rounded to the dollar, and the price to the step that you choose.
   That's what *the rules ask*.
4. While "No price cuts" is on, an open price that's below its last published price is *lifted* to that.
5. A published, sold or fixed price is *held*. It has one more part, which is how far it is from what
   the rules ask.

The target includes the held prices, so selling one apartment cheaply raises the open ones.
A price that runs into $0 or $1 billion on the way stops there, and the page warns of it.

While no apartment is open there's no base rate, and each price is listed as one part, "Held price". The
CSV file keeps its columns, with 0 for every other part. The usual parts return once an apartment is
open, even if the target is so low that the base rate really is $0.

## Publishing

- **Publish** holds each open apartment on the chosen floors at the price showing. They make a release,
  which is numbered from 1 and dated by your own calendar on the day of the yes. The question gives
  their count and total, and the pairs now out of order that include one. If some were published
  before, even by a CSV file, it counts the rises and falls from the price that each last had. A range
  with nothing open is refused, and so is a 51st release.
- **A published apartment's page** shows its parts as they were in its release, with that day's clause
  names and area, and what the rules ask now if there's a base rate. Elsewhere, and if it's in no
  release, its parts are listed as a fixed price's are.
- **On the tower,** a published price is on a white tag. Its key, and the count of published prices, only
  show while there are some.
- **Canceling a sale or freeing a fixed price** returns the apartment to its published price and release,
  if it was published when it was sold or fixed. Otherwise it's open, even if it was once published.
- **Reopen** makes one published apartment open, or all those on the chosen floors, after a question. A
  range with nothing published is refused. Their releases stay as they were.
- **A release** can be downloaded as it stood, or compared with today. The comparison lists the prices
  that differ, with the largest change either way first and then the lowest number, and colors the tower.
- **Loading a file or resetting** replaces the releases too, and a CSV file has none. The question counts
  the releases that the new project lacks, and the apartments that are Published now and won't be at that
  price. Apart from those, it counts the open, sold and fixed apartments whose last published price would go
  or change, and says how many of them would then cost less than it, if any would. One that the new tower
  lacks has no price, so it's only in the first of those counts. A CSV file only has a last published price
  for a Published row.
- **Undo and Redo** take a publishing or a reopening as one step. They ask first if the step removes a
  release, or takes a Published apartment off its price, unless that's left sold or fixed with the price
  to return to. They also ask if it leaves an open, sold or fixed apartment with no last published price,
  and count those. They don't ask if it gives such an apartment another one, as Redo of a publishing does.

If anything changes while you're being asked one of these questions, a yes does nothing, and the page says
why.

## No price cuts

- **While the switch is on,** an open apartment for which the rules ask less than its last published price
  costs exactly that price, whatever the rounding. It stays open, and rises once the rules ask more. A price
  that a CSV file published counts, and an apartment that was never published is never lifted.
- **A sold or fixed price is never lifted,** since those never move. So you can still sell or fix below a
  published price. The lift applies once the apartment is open again.
- **The lift is a part,** "No price cuts", after Rounding, and is only listed if there is one. The price
  list's CSV file has that column while the switch is on. The lifts are counted and added up by the switch.
- **A clause's figures are those before any lift,** in its editor and on the tower. If it's on, and any open prices
  that it covers are lifted, both say how many. The warning of prices that stopped at a limit leaves out lifted ones.
- **The base rate is solved with the lifts counted.** If that leaves every open apartment at its last
  published price, it's the highest rate that does so. A total that's then over the target is put down to
  the switch, however small the gap.
- **A lifted price is published as it shows,** and its release keeps the lift as a part. A release's CSV file
  has the column if the switch was on that day.
- **Switching** is one step for Undo, and asks nothing. Saved work and backups keep the setting, which is off
  in the sample and in work from before there was a switch. Loading a CSV file leaves it alone. But that file
  has no last published price for an open row, so those apartments are no longer lifted, and the question
  counts the cuts.

## How a pair's causes are named

The named causes have to be enough. With every named clause switched off, at the same base rate, the
rules ask at least as much for the better apartment as for the worse. Where "Unranked area" is named,
that's with the worse apartment given the better one's area.

1. If the rules ask less for the better apartment, the suspects are the clauses that give the worse one
   a larger premium or a smaller discount. "Unranked area" is named if the worse one is larger.
2. The page gives the worse apartment each of the better one's features in turn. Where that lowers its
   price, the suspects that take part are named. If nothing is named by now, all the suspects are.
3. If that isn't enough, the other suspects are named too, such as a discount that takes both a floor
   and an outlook. One that another clause makes up for is left out, if the rest are enough.
4. A premium that the better apartment misses because of its outlook, layout, balcony or noise is left out
   if the rest are enough, and another clause, which the worse one misses because of that same feature,
   adds more dollars to the better one's price than the premium adds to the worse one's. Such premiums
   are tried from the top of the list down. It makes no difference if a clause is also missed for
   another reason, such as the floor.
5. A held price is named if it's below what the rules ask for the better apartment, or above
   what they ask for the worse. If both prices are held, they're named, and no clause is.
6. "No price cuts" is named if the worse apartment is lifted. A lifted price isn't held, so clauses are
   still named by what the rules ask.

A discount that's both for each m² and for each floor may be judged at equal areas. At −$50, it takes
$25,000 off 50 m² on floor 10, and $27,000 off 60 m² on floor 9, but only $22,500 off that at 50 m². So
it counts as a smaller discount for the worse apartment, and is named along with "Unranked area". That's
only done if switching off all the clauses that favor the worse apartment wouldn't be enough.

## The rules that it keeps

Canceling a sale, loading a file, resetting, Undo and Redo can each take away a sale, and each asks before
it does. Undo and Redo ask about a sale if the step drops it or changes its price. They name up to five such
sales, lowest number first, and count the rest. A no leaves the step there to take. If that sale changes
while you're being asked to cancel it, or anything does while you're being asked one of the others, a yes
does nothing, and the page says why. A fixed price can be changed or freed without a question.

Fix and Sell use the price that their button showed as it was pressed. Saved work outlasts a crash of the
browser. Undo goes back up to 200 steps, and is forgotten at a reload, or when another tab makes a change.

### Proved of the prices

These are proved for every tower and every set of clauses, in site/src/rules. No proof, of the prices or of
the page, stops open prices from moving at any change, since the base rate is solved again.

| Rule | What's proved | Where |
|-|-|-|
| Published, sold and fixed prices never move | Whatever the clauses, the target, the rounding and the switch, such an apartment is listed at its own price. Selling, fixing or correcting one apartment changes no other's features or held price, and a sold one can't be sold again or fixed until its sale is canceled. | quote, tower |
| The switch stops the rules from cutting a published price | With it on, an open apartment costs its last published price or what the rules ask, whichever is more. That holds whatever the clauses, the target and the rounding. With the switch off, or if it was never published, it costs what the rules ask. Any lift is one part, after Rounding, and the lifts' count and total are those of the parts. A sold or fixed price is never lifted. | price_list, pricing, quote |
| A release has what was showing | Publishing holds just the open apartments on those floors, each at its price in the list, and moves no price that was already held. The new release has just those apartments, with the same prices and parts, lifts included, and the earlier releases stay as they were. Floors are refused just when nothing on them is open, or there are 50 releases. A release's count and total are those of its prices. | publishing, release, packed |
| An apartment returns to its published price | Selling and fixing keep the published price and release, and canceling or freeing returns to them, or to open if none stands. Reopening opens just the published apartments that were chosen, and leaves sold and fixed ones as they were. | tower |
| A comparison is true | It lists just the release's apartments whose prices differ, with both prices and today's status, by the size of the change and then by number. The rises, the falls and the net sum are those of that list. | comparison |
| A clause does what it says | It counts for just the apartments that meet all its conditions, if it's on. It adds its sum, its sum for each m² or its percentage of the price so far, once or once for each floor. That's to the nearest dollar, and stops at $0 and $1 billion. | clause, pricing |
| Each price equals its parts | The parts add up to the price exactly, sold out or not. While nothing is open, there's no base rate and each price is its one held part. Otherwise each clause that's on and covers the apartment has one part, in order, which is the change that it made. Rounding moves a price by at most half a step, except to raise it to one step. No price is below $1. | quote, pricing |
| The gap is the true one | The total is the sum of the prices, lifts included, and the gap is that less the target. No base rate from $0 to $1,000,000 leaves a smaller gap. If the switch is on and every open apartment is at its last published price, no higher rate would leave them so. | price_list, solver |
| The reason for a gap is true | If every price is held, that's the reason given. If the switch is on, the total is over the target and every open apartment is at its last published price, it's the switch. Otherwise the target is too low if every base rate brings in more, and too high if every one brings in less. Any other gap is put down to rounding. | price_list |
| Every pair is flagged | A pair is flagged, once, just when one apartment is at least as good on every ranked feature and is cheaper. That covers the whole tower, and includes equal apartments at different prices. Each feature is ranked from worst to best, with the outlooks in your order, and the widest pair comes first. | ranking, pairs, audit |
| Every pair is explained | Each pair has at least one cause: a clause, a held price, a lift, or an area that isn't ranked. If both prices are held, no clause is named. Otherwise, with the named clauses off, the rules would ask at least as much for the better apartment. That's at the same base rate, and at equal areas if area is named. A held or lifted price can still keep the pair out of order. A cause's count is how often it's named. | blame, audit |
| No clause is named unfairly | A clause is only named if the rules ask less for the better apartment, and it gives the worse one a larger premium or a smaller discount. That may be judged at equal areas, but only if area is named, and switching off all such clauses wouldn't be enough. | blame, audit |
| Held prices, lifts and area are named truly | A held price is named just when both are held, or it's below what the rules ask for the better apartment, or above what they ask for the worse. "No price cuts" is named just when the worse apartment is lifted. "Unranked area" is named just when one of the two is open, the rules ask less for the better one, and the worse one is larger. It's never named if area is ranked. | blame, audit |
| A new clause has a name of its own | No other clause has it. It's the name that was chosen if that's free, and otherwise that name with the lowest free number from 2 up. The other clauses stay as they were. | project |
| The suggested range is exact | A price is in an apartment's range just when it would make no pair with any neighbor, at their present prices. | pairs |
| A row of the CSV file reads back | The cells that are written for an apartment are read as that apartment, with its status and held price unchanged, but with no release or earlier published price. The amounts for its parts add up to its price. This stops at the cells, so the file as a whole is only tested. | spreadsheet, money, quote |

### Proved of the page

These are in site/src/app.stet and site/src/work.stet, and cover every handler, including any that's
added later.

| Rule | What's proved |
|-|-|
| The rules can't reach the tower | A change to the clauses, the target, the rounding, the switch, the ranking or the name leaves every release and apartment as it was, with its held price and its last published one. |
| A change to an apartment does just that | Selling, fixing, freeing or correcting one changes nothing else that's saved, and can't change a sale. Selling, fixing and freeing are only refused if it's sold or has gone. |
| A sale is only canceled after a yes | The yes was to the question for that apartment, that price and what it returns to, and no other sale is canceled. |
| Publish and Reopen only act after a yes | The yes was to the question for those floors or that apartment, and nothing is done unless the project is as it was then. The count and total for Publish's question are true, but the count for Reopen's is only tested. Reopening changes no release. |
| The project is only replaced after a yes | The yes was to the warning for the new project and the one that it replaces, as that then stands. The held prices that go are counted truly, and the count of releases is 0 just when all are kept. |
| Undo and Redo only lose a sale, a release or a published price after a yes | A step that doesn't ask keeps every sale at its price, and every release. It also keeps the price of each apartment that's now Published, if only to return to from a sale or a fixed price. For any other step, the yes was to the question about that step, and the list of sales that go is true. |
| A last published price only goes after a yes | Loading or resetting keeps each apartment's, whatever its status, unless the yes was to a question that spoke of published prices. Without such a yes, Undo and Redo leave each of those apartments with a last published price, though it may be another one. The counts of open, sold and fixed apartments that lose theirs are true. How many would then cost less is only tested. |
| There's no other way to save | Nothing else writes the saved project, apart from Undo and Redo. Those show a notice whenever they take back a sold or fixed price. |

These proofs take it that Stet's pages, which are experimental, behave as its model says. They're about
the change that's handed to Stet's storage, and not about the saving itself (see Limits). It's only tested
that a question's words give the right figures.

### Checked as it runs

- After each change to the clauses, there are at most 60, and no two have the same id.
- A project has at most 50 releases, and a published price that names a release is the one in that release.
- A backup or a saved project is refused if it breaks those rules, has a figure out of range, or has two
  apartments with one number.

### Only tested

- Which of the suspects are left out, such as a premium that another clause outbids, and that no cause
  is named twice.
- All that the page draws and says, including the colors, the line between a pair, the words of its
  questions and warnings, and the number of pairs that would be left with a clause switched off.
- The pairs, rises and falls in the question before publishing, the exact counts of releases and published
  prices in Undo's, and a release's date, clause names and CSV file.
- That Undo and Redo have heard of another tab's changes, that the step they ask about is the one that's
  saved, and that they don't ask about other steps.
- That the page passes the open project to the rules, and that its controls make the changes that they
  name, at the prices that they show.
- That the switch is off in the sample and in older work, that a CSV file leaves it alone, and that with it
  off a last published price has no bearing on the base rate.
- That a downloaded CSV file or a backup loads as the same tower. That takes in the file's headings, its
  quoting, and that every row is written and read.
- Reading typed numbers and CSV files that people wrote, finding the columns and open rows' prices that are
  ignored, saving in the browser, which step Undo goes back to, and two tabs at once. The test of a crash only
  imitates one. A real one was tried by hand.
- That scrolling changes nothing, on a touch screen that Chromium emulates.
- The count of a clause's lifted prices, and of the prices that stopped at a limit.
- That a field shows the figure in use unless it's being typed in, and what Undo's keys do there.
- That nothing panics. The proofs say nothing about a step that does.

## Limits

Prices are in dollars, areas in whole m², and the five outlooks and five layouts are fixed. A tower
can have 1,000 apartments, on floors 1 to 120 with doors 1 to 40, 60 clauses and 50 releases. A change to the
sample took about 0.1 s here, and 0.25 s at those limits, where publishing took 0.35 s and the saved work
was 2 MB. With every price in every release lifted it was 2.6 MB, and a change took no longer. The owner
accepts these limits as well:

- Ranking just one feature in a tower that large is slow. Noise alone flagged over 300,000 pairs, and
  each change then took from 4 to 7 s, as did opening the page.
- A browser has no lock on its storage, so if two tabs save within a few milliseconds, one change may be
  lost, even a sale. In Chromium one was lost at 5 ms apart, and none at 20 ms.
- Selling or fixing below a published price gets no warning. Nor is that price then named as a pair's cause,
  unless the steps above name it, which go by what the rules ask.
- Undo and Redo ask nothing when they swap one last published price for another, as they can between two
  backups. A lifted price can then fall.
- Publishing can move an open price on another floor, since the base rate is solved again.
- The price list's search goes word by word, so "3 bed" also finds 103, a 2 bed. Its filters are exact.
- The tower's colors and marks don't show in high contrast mode. The price list still gives each status.
- Turning "No price cuts" on can lower the base rate and show small lifts, though no price moves.

## The code

- site/src/rules has the rules and their claims, with no page in them. Their lemmas are in its proofs/.
- A release saves that day's rules, base rate and features, and the last published prices if the switch was
  on. Its parts are worked out from those, since a browser has no room for them all. So a change to how a
  price is worked out would change saved releases, and has to keep today's way for them. Tests in
  release.tests pin the parts of one release with a lift, and one without.
- site/src/work.stet has the saved project and Undo, and focus.stet has what's being looked at. A new
  kind of change needs a claim there about what it leaves alone, and a place in the list in app.stet.
  It saves in the `:unsent` area, and still reads what earlier versions left in `:local`. Those versions
  can't see newer work, so download a backup before going back to one. No version from before releases
  can read work that has a published price. One from before the switch drops the setting and the lifts, and
  can't read work in which a lifted price is still published.
- site/src/views has a file for each part of the page, with its styles and its page tests.

It uses Stet's look, data table, sortable list, range slider, uploads, dialogs, tabs, menus, toasts,
tooltips, shortcuts, icons and undo. It leaves out these:

- **extra/data_table for the comparison of a pair,** whose rows are the lines of a sum, and mustn't be
  sorted, searched or paged.
- **extra/data_table for the list of releases,** which are short entries with buttons in a side pane.
- **MultiSelect for a clause's conditions.** Each has at most five choices, which are quicker to see
  and press as toggles than to search for.
- **extra/zoomable,** since it takes the arrow keys and a drag, which here move among the apartments
  and scroll the page.
- **extra/panes,** since the three panes have to stack on a narrow screen.
