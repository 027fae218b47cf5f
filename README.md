# Apartment Price Rule Builder

This web page helps a sales manager to price a tower of apartments. You write clauses that add or multiply
premiums for floor, outlook, balcony, noise and layout, and you set a revenue target. The page solves for the
base rate, colors a diagram of the tower, and flags each apartment that costs less than a plainly worse
neighbor, along with what's responsible. There's no server, and your work is saved in the browser.

## Try it

The page is written in Stet, and needs Node 22.15 or later. Run this, and open http://127.0.0.1:8080.

    stet run --watch

1. A first visit opens a sample of 300 apartments, with a target of $268,000,000. The base rate is $9,776.55,
   the total is $300 over, and 40 pairs are out of order.
2. On the right, choose the cause "Launch offer", which has 18 of those pairs. The page says that 22 would be
   left without it.
3. Press "Switch it off". There are now 22 pairs, the base rate is $9,769.52, and the total is $800 over.
   Undo brings the offer back.

From there, you can do the rest of the job.

- **Set the target** and the rounding at the top. The switch "No price cuts" is beside them.
- **Edit a clause** on the left, and the tower shows what it does to each price. Drag the clauses to change
  their order. Under **Ranking** you say which features count, and which outlooks are best.
- **Choose a cause or a pair** on the right, to see it on the tower and compare the two prices part by part.
- **Choose an apartment** to see the parts of its price, fix it by hand or record its sale.
- **Publish or reopen** a range of floors under Releases, which also lists what has been published.
- **Load your own tower** from a CSV file under Project, where you can also save or load a backup. "Download
  price list" writes such a file, which serves as a template.

An apartment is *open* while the rules set its price. A published, sold or fixed price is *held*.

## What's proved, and what's only tested

`stet prove` proves the claims, and `stet test` runs the tests, some of them in Chromium. This section says which
rules each of them covers, and the sections after it give the rules in full.

### Proved of the prices

These hold for every tower and every set of clauses. The names in parentheses are files in site/src/rules.

- **Held prices never move,** whatever the clauses, the target, the rounding and the switch. Selling, fixing or
  correcting one apartment changes no other's features or held price. No proof stops open prices from moving at
  any change, since the base rate is solved again. (quote, tower)
- **Each price equals its parts exactly,** sold out or not, and each part is what "How a price is made" says. A
  new clause gets a name of its own, and leaves the others as they were. (clause, pricing, quote, project)
- **The switch stops the rules from cutting a published price,** and lifts no other price. The lifts' count and
  total are those of the parts. (price_list, pricing, quote)
- **The total, the gap and the reason for the gap are true,** and the base rate is the one that "The target and
  the gap" describes. (price_list, solver)
- **Every pair that's out of order is flagged,** once, with the widest first, and no other is. An apartment's
  suggested range is exact. (ranking, pairs, audit)
- **Every pair has a cause, and its causes are enough.** No clause is named unless it's a suspect. Area, held
  prices and lifts are named just when steps 1, 5 and 6 say, and a cause's count is how often it's named.
  (blame, audit)
- **A release has just the prices and parts that were showing,** with a true count and total. Publishing changes
  no other apartment and no earlier release, and is only refused for the two reasons given. A comparison's list,
  rises, falls and net sum are true. (publishing, release, packed, comparison)
- **Canceling a sale or freeing a price returns to any published price that stands,** and reopening opens just
  the published apartments that were chosen. A sale can't be changed until it's canceled. (tower)
- **A row of the CSV file reads back** as its apartment, with its status and held price, and its parts add up to
  its price. This stops at the cells. (spreadsheet, money, quote)

### Proved of the page

These are in site/src/app.stet and site/src/work.stet, and cover every handler, including any that's added later.

- **The rules can't reach the tower.** A change to the clauses, the target, the rounding, the switch, the ranking
  or the name leaves every release and apartment as it was.
- **Selling, fixing, freeing or correcting an apartment changes nothing else that's saved,** and can't change a
  sale. The first three are only refused if it's sold or has gone.
- **Canceling a sale, publishing, reopening, loading and resetting each need a yes** to the question about just
  that change, and do nothing if what was asked about has changed. Canceling one sale cancels no other, and
  reopening changes no release.
- **Undo and Redo need such a yes to lose a sale, a release or a Published apartment's price.** A price that waits
  behind a sale or a fixed one isn't lost. They show a notice whenever they take back a sold or fixed price.
- **A load or a reset only drops or changes a last published price after a yes** to a question that spoke of
  published prices. Undo and Redo need such a yes to leave an apartment with none.
- **These figures are worked out truly for the questions:** Publish's count and total, the held prices that a load
  changes, the sales that a step changes, and the open, sold and fixed apartments that lose a last published
  price. The count of releases is 0 just when all are kept.
- **Nothing else writes the saved project.**

These proofs take it that Stet's pages, which are experimental, behave as its model says. They're about the
change that's handed to Stet's storage, and not about the saving itself.

### Checked as it runs

A project is checked for having at most 60 clauses, no two with the same id, and at most 50 releases. A published
price that names a release has to be the one in that release. A backup or saved work is refused if it breaks those
rules, has a figure out of range, or has two apartments with one number.

### Only tested

- All that the page draws and says is only tested, including the colors, the warnings, and whether a question's
  words give the right figures. So is whether the page passes the open project to the rules, and whether its
  controls make the changes that they name, at the prices that they show.
- Tests check which suspects are left out in steps 2 to 4, that no cause is named twice, and how many pairs would
  be left with a clause switched off. They also check a clause's figures, and the count of prices at a limit.
- Tests check the questions' other figures. Those are the pairs, rises and falls before publishing, the count
  before reopening, the exact count of releases, the published prices that a step loses, and how many apartments
  a load would make cheaper.
- Tests check that Undo and Redo go to the right step, save the one that they asked about, don't ask about other
  steps, and have heard of another tab's changes.
- Tests check that a whole CSV file or backup loads as the same tower, how typed numbers and other people's files
  are read, what's ignored in them, and a release's date, clause names and file.
- Tests check that the switch starts off, that a CSV file leaves it alone, and that while it's off a last published
  price has no bearing on the base rate.
- Tests check saving, two tabs at once, the keys and fields, and scrolling on a touch screen that Chromium
  emulates. The test of a crash only imitates one, though a real one was tried by hand.
- Tests check that nothing panics. The proofs say nothing about a step that does.

## How a price is made

1. The base is the area times the base rate, which is in cents for each m².
2. Each clause that's on is applied in turn, if the apartment meets all its conditions. It adds a sum, a sum for
   each m², or a percentage of the price so far. One that repeats counts once on its lowest floor, twice on the
   next, and doesn't compound. A price that runs into $0 or $1 billion stops there, and the page warns of it.
3. Each of those parts is rounded to the nearest dollar, and the price to the nearest step that you choose, though
   never to less than one step. That's what *the rules ask*.
4. While "No price cuts" is on, an open price that's below its last published price is *lifted* to that.
5. A held price has one more part, which is how far it is from what the rules ask.

While no apartment is open there's no base rate, and each price is listed as one part, "Held price". The CSV file
keeps its columns, with 0 for every other part. The usual parts return once an apartment is open, even if the target
is so low that the base rate really is $0.

If a new clause's name is taken, letter for letter, it gets the lowest free number from 2 up. Names that you type or
load stay as they are.

## The target and the gap

The total is the sum of all the prices, held and lifted ones included, so selling one apartment cheaply raises the
open ones. The gap is the total less the target, and no base rate from $0 to $1,000,000 leaves a smaller one. If the
switch is on and every open apartment is at its last published price, the rate is the highest that leaves them so.

The page gives the first of these reasons for a gap that applies.

1. Every price is held.
2. The total is over the target, however slightly, and the switch has every open apartment at its last published price.
3. The target is too low, since every base rate brings in more, or too high, since every one brings in less.
4. Rounding left it.

## Pairs that are out of order

A pair is flagged when one apartment is at least as good as another on every ranked feature, and is cheaper. That
covers the whole tower, and includes equal apartments at different prices. Each feature is ranked from worst to best,
with the outlooks in your order. An apartment's suggested range has the prices at which it would make no pair with
any neighbor, as they're priced now. On the tower, the line that joins a pair keeps clear of both its prices.

### How a pair's causes are named

The named causes have to be *enough*. With every named clause switched off, at the same base rate, the rules ask at
least as much for the better apartment as for the worse. Where "Unranked area" is named, that's with the worse
apartment given the better one's area. A held or lifted price can still keep the pair out of order.

1. If the rules ask less for the better apartment, the *suspects* are the clauses that give the worse one a larger
   premium or a smaller discount. "Unranked area" is then named if the worse one is larger, which it can't be while
   area is ranked.
2. The page gives the worse apartment each of the better one's features in turn. Where that lowers its price, the
   suspects that take part are named. If nothing is named by now, all the suspects are.
3. If that isn't enough, the other suspects are named too, such as a discount that takes both a floor and an
   outlook. One that another clause makes up for is left out, if the rest are enough.
4. A premium that the better apartment misses because of its outlook, layout, balcony or noise is left out if the
   rest are enough, and another clause, which the worse one misses because of that same feature, adds more dollars to
   the better one's price than the premium adds to the worse one's. Such premiums are tried from the top of the list
   down. It makes no difference if a clause is also missed for another reason, such as the floor.
5. A held price is named if it's below what the rules ask for the better apartment, or above what they ask for the
   worse. If both prices are held, they're named, and nothing else is.
6. "No price cuts" is named if the worse apartment is lifted. A lifted price isn't held, so clauses are still named
   by what the rules ask.

If even all the suspects wouldn't be enough in step 3, a discount that's both for each m² and for each floor is judged
at equal areas. At −$50, it takes $25,000 off 50 m² on floor 10, and $27,000 off 60 m² on floor 9, but only $22,500
off that at 50 m². So it counts as a suspect, and is named along with "Unranked area".

## Selling and fixing

Fix and Sell use the price that their button showed as it was pressed. A fixed price can be changed or freed without
a question. A sold apartment can't be sold again or fixed until its sale is canceled, which asks first. Canceling a
sale or freeing a fixed price returns the apartment to its published price and release, if it was published when it
was sold or fixed. Otherwise it's open, even if it was once published.

## Publishing

- **Publish** holds each open apartment on the chosen floors at the price showing. They make a *release*, which is
  numbered from 1 and dated by your own calendar on the day of the yes. The question gives their count and total, and
  the pairs now out of order that include one. If some were published before, even by a CSV file, it counts the rises
  and falls from the price that each last had. A range with nothing open is refused, and so is a 51st release.
- **Reopen** makes one published apartment open, or all those on the chosen floors, after a question that counts
  them. A range with nothing published is refused. Their releases stay as they were.
- **A published apartment's page** shows its parts as they were in its release, with that day's clause names and
  area, and what the rules ask now if there's a base rate. Elsewhere, and if it's in no release, its parts are listed
  as a fixed price's are.
- **On the tower,** a published price is on a white tag. Its key, and the count of published prices, only show while
  there are some.
- **A release** can be downloaded as it stood, or compared with today. The comparison lists the prices that differ,
  with both prices and today's status, and colors the tower. The largest change either way comes first, and then the
  lowest number.

## No price cuts

- **A lifted apartment** costs exactly its last published price, whatever the rounding. It stays open, and rises once
  the rules ask more. A price that a CSV file published counts, and an apartment that was never published is never
  lifted. Nor is a sold or fixed price, though the lift applies once the apartment is open again.
- **The lift is a part,** "No price cuts", after Rounding, and is only listed if there is one. The price list's CSV
  file has that column while the switch is on. The lifts are counted and added up beside the switch.
- **A clause's figures are those before any lift,** in its editor and on the tower. If it's on, and any open prices
  that it covers are lifted, both say how many. The warning of prices that stopped at a limit leaves out lifted ones.
- **A lifted price is published as it shows,** and its release keeps the lift as a part. A release's CSV file has the
  column if the switch was on that day.
- **Switching** asks nothing. Saved work and backups keep the setting, which is off in the sample and in work from
  before there was a switch.

## Files and saved work

Saved work outlasts a crash of the browser. Loading a backup or resetting to the sample replaces everything. Loading a
CSV file replaces the tower and leaves no releases, but it keeps the rules and the switch.

The downloaded price list has every part of every price. When a CSV file is loaded, a row only keeps its price if its
Status is Published, Sold or Fixed. Only a Published row gets a last published price, so the apartments that were
lifted no longer are. Only an empty heading may come twice.

## What loading, Undo and Redo ask

Loading a file or resetting always asks first. Undo and Redo only ask if the step has something for them to count in
this table, and a no leaves the step there to take.

| What would be lost | A load or a reset | Undo or Redo |
|-|-|-|
| A sale is dropped or changed. | It counts those together with fixed prices. | It names up to five, lowest number first, and counts the rest. |
| A fixed price is dropped or changed. | It counts those together with sales. | It doesn't ask. It shows a notice afterward, as it does for a sale. |
| A release is missing or different. | It counts those. | It counts those. |
| A Published apartment won't be Published at that price. | It counts those. | It counts those, except any that are left sold or fixed with the price to return to. |
| An open, sold or fixed apartment's last published price goes or changes. | It counts those, and says how many would then cost less than it, if any would. One that the new tower lacks is only in the first count. | It only counts those that would be left with none, so Redo of a publishing asks nothing. |

For a CSV file, the question also counts the apartments by status, and the open rows that have anything in Price,
since the rules will set those. It names the first five columns that are ignored, and counts the rest. It leaves out
blank headings and the parts' columns, which are Base, Rounding, No price cuts, Held price, and any that starts as a
clause's does, with "1. " to "60. ". Apartment is named if some row's is blank, or isn't the number that its Floor and
Door make.

Publishing, reopening and switching "No price cuts" are each one step. Undo goes back up to 200 steps, and is
forgotten at a reload, or when another tab makes a change.

If your work changes while you're being asked any question, a yes does nothing, and the page says why. For canceling a
sale, only a change to that sale counts.

## Typing, keys and touch

- Sums can be typed as `268,000,000`, `268m` or `850k`. A comma only sets off thousands, so `0,125` is refused.
- The arrow keys move around the tower, Escape goes back, and Ctrl+Z and Ctrl+Shift+Z are Undo and Redo.
- Those two also work in the target, a clause's figure or an area, unless you've typed something since the focus came
  or since Enter. Then they only edit the text. Until you type, the field shows the figure that the prices use.
- On a touch screen, a swipe up or down from a floor slider only scrolls, and a touch that stops the page gliding
  changes nothing. A thumb is moved by a drag sideways, or a tap. A row's handle is for dragging it up and down, so
  the page doesn't scroll from there.

## Limits

The page has only been tried in Chromium. Prices are in dollars, areas in whole m², and the five outlooks and five
layouts are fixed. A tower can have 1,000 apartments, on floors 1 to 120 with doors 1 to 40, 60 clauses and 50
releases. A file to load can have 5,000,000 bytes.

A change to the sample took about 0.1 s here, and 0.25 s at those limits, where publishing took 0.35 s and the saved
work was 2 MB. With every price in every release lifted it was 2.6 MB, and a change took no longer. The owner accepts
these limits as well.

- Ranking just one feature in a tower that large is slow. Noise alone flagged over 300,000 pairs, and each change then
  took from 4 to 7 s, as did opening the page.
- A browser has no lock on its storage, so if two tabs save within a few milliseconds, one change may be lost, even a
  sale. In Chromium one was lost at 5 ms apart, and none at 20 ms.
- You can sell or fix below a published price with no warning. Nor is that price then named as a pair's cause, unless
  the six steps name it, which go by what the rules ask.
- Undo and Redo ask nothing when they swap one last published price for another, as they can between two backups. A
  lifted price can then fall.
- Publishing can move an open price on another floor, since the base rate is solved again.
- Turning "No price cuts" on can lower the base rate and show small lifts, though no price moves.
- The price list's search goes word by word, so "3 bed" also finds 103, a 2 bed. Its filters are exact.
- The tower's colors and marks don't show in high contrast mode. The price list still gives each status.

## The code

`stet release` writes the site to site/dist.

- site/src/rules has the rules and their claims, with no page in them. Their lemmas are in its proofs/. losses.stet
  counts what a load or a step loses, questions.stet words the questions, and wording.stet has the labels.
- site/src/work.stet has the saved project and Undo, and focus.stet has what's being looked at. A new kind of change
  needs a claim in work.stet about what it leaves alone, and a place in the list in app.stet.
- site/src/views has a file for each part of the page, with its styles and its page tests. Tests that cross several
  parts are in undo.tests, no_price_cuts.tests, saving.tests, scrolling.tests and publishing_story.tests, and the
  helpers that they all share are in helpers.tests.

A release saves that day's rules, base rate and features, and the last published prices if the switch was on. Its
parts are worked out from those, since a browser has no room for them all. So a change to how a price is worked out
would change saved releases, and has to keep today's way for them. Tests in release.tests pin the parts of one release
with a lift, and one without.

The page saves in the `:unsent` area, and still reads what earlier versions left in `:local`. Those versions can't see
newer work, so download a backup before going back to one. No version from before releases can read work that has a
published price. One from before the switch drops the setting and the lifts, and can't read work in which a lifted
price is still published.

It uses Stet's look, data table, sortable list, range slider, uploads, dialogs, tabs, menus, toasts, tooltips,
shortcuts, icons and undo. It leaves out these parts.

- **extra/data_table** isn't used for the comparison of a pair, whose rows are the lines of a sum, and mustn't be
  sorted, searched or paged. Nor is it used for the releases, which are short entries with buttons in a side pane.
- **MultiSelect** isn't used for a clause's conditions. Each has at most five choices, which are quicker to see and
  press as toggles than to search for.
- **extra/zoomable** takes the arrow keys and a drag, which here move among the apartments and scroll the page.
- **extra/panes** doesn't fit, since the three panes have to stack on a narrow screen.
