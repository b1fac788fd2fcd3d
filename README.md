# Marine Food Web Budget

Draw a bay's food web, and see whether it can feed itself. The page works out each group's trophic
level and arranges the boxes by it. It flags the groups that are eaten and fished faster than they
grow, and shows how much plankton lies behind a ton of each catch.

It's written in Stet, and has no server. Stet's pages are experimental, and this one has been tried
only in Chromium.

    stet run --watch    # serves the page, and needs Node 22.15 or later
    stet test           # runs the tests, some of them in Chromium
    stet prove          # proves the claims
    stet release        # writes the site to site/dist

## Using it

- **Click a box** to enter its living weight, growth rate, appetite and diet, or a fleet's catches.
  A share that you set is pinned, and the others make up the difference.
- **A pin holds a figure:** the one that you set, or the one shown when you clicked the pin on. Pins
  that don't fit give way from the oldest, but each keeps its figure and its age, and its row gives
  that figure while the share differs. They're all tried afresh whenever you set a share, or add or
  drop a food. Unpinning forgets the figure, and moves no share. Levels, budgets and saved files use
  the shares shown.
- **Slide a share** with the pointer or the keys. Until you do something else, each position is worked
  out from the diet as it was before the slider first moved. It stops only at whole percents, so sliding
  back restores the diet if that share began whole. Otherwise use Undo.
- **A finger sets a slider** by a tap or a sideways drag, as one step of Undo. It sets nothing if it
  scrolls the page, lands to stop the page gliding, is interrupted, or has a second finger beside it
  anywhere on the screen.
- **Enter a share** by pressing Enter in its field, or by typing there and then leaving. It becomes
  the newest pin, even if it's the figure that was shown. If no share moves, that adds no step to
  Undo. Passing through a field pins nothing, and nor does an entry that's refused.
- **Ctrl+Z and Ctrl+Shift+Z in a field** do what Undo and Redo do, unless it holds typing that you
  haven't entered. Then Ctrl+Z puts back the bay's figure or name and enters nothing, and Ctrl+Shift+Z
  does nothing. The Undo in the browser's own menus only takes back such typing. A field always shows
  the bay's figure or name, unless you're typing in it.
- **Write decimals with a point.** A comma only marks thousands, so "1,500" is 1500, and "0,8" is
  refused as a decimal comma. A phone whose language has no decimal point is offered its whole
  keyboard. A share or "Undigested" may end with one percent sign, and no other figure may.
- **A click or tap in the side panel** first enters what you've typed, and then acts on the control
  that you pressed, wherever the entry moves it. If the entry takes that control away, or changes the
  figure that it offers, nothing more happens.
- **A double click or tap that opens a box's panel** does what one does. For half a second after the
  first press, another is ignored if it's within 8 pixels, or 30 for a finger. Keys and presses
  elsewhere work at once, and so does a second press on the same button or box, such as Undo.
- **Drag a box's green knob** to whatever eats or catches it, which may be its own kind. Or click the
  knob and then the box. Drag a box sideways to tidy the chart, or press Shift and ← or → on it.
- **A dragged arrow joins only a box that you can see where you let go.** Outside the chart's frame,
  or over something that covers the chart, such as its zoom buttons or the green prompt, no box is lit
  and letting go cancels the arrow. A drag may leave and come back.
- **A pinch zooms wherever on the chart the fingers land,** including boxes and knobs. A second finger,
  even one that's off the chart, cancels whatever the first began. Nothing more is moved, joined or
  selected until every finger has lifted. A knob that was tapped before the pinch still waits for its
  box, unless the first finger lands on a knob.
- **An arrow's label is left out** if it has no clear place, and the arrow stays. The selected box's
  labels get their places first, and its panel always gives its own shares or catches.
- **Add** brings in a plant, detritus, an animal or a fleet. **New** has an empty bay and four
  examples, whose figures are made up.
- **On a phone,** meaning a window under 600 pixels wide, an example's chart starts zoomed in so that
  its names are at least 10 pixels high. "Show all" brings back the whole bay. An example that you've
  changed still starts that way until you rename the bay, and any other bay starts whole.
- **Budgets** and **Diets** show the same bay as tables, and the budgets can be downloaded as CSV.
  "No amount is enough" sorts as larger than any figure, and is an empty cell in the CSV.

The browser keeps one bay between visits. Save it to a file to keep several, or to hand one in.
Undo holds 200 steps, and is cleared by a reload or by a change in another tab. A figure that's
typed but not yet entered is lost on reload.

## Detritus, and food from outside the bay

- **Detritus** is dead matter, and a bay may have one box of it. It's at level 1, and has a name but
  no weight, rates or diet. Animals may eat it, and fleets can't catch it. Wherever the rules speak of
  plants or plant life, it counts as one.
- **Its supply stands as its production.** That's each living group's left-over production, which is
  nothing if the group is overdrawn, and each animal's droppings. It can be overdrawn, but is offered
  no remedy. With no supply it reads 0% used if nothing eats it, and otherwise ">999%". Either way,
  its "Part used" is then an empty cell in the CSV.
- **Droppings** are the "Undigested" part of all that an animal eats, inside the bay or out. That
  starts at 20%. It's shown only while the bay has detritus, but is always kept.
- **"Outside the bay"** is a share like any other, with no box, arrow or budget. It counts at the
  average level of the rest of the diet, so the rest has to lead back to plant life.
- **Tracing what's behind a ton stops at both,** and each is counted apart from plankton. Budgets and
  the CSV have a column for each that the bay has. "No amount is enough" covers all of a group's
  figures, so a fleet's totals say it once.
- **In a file,** detritus is a group with `"kind": "detritus"`, a `"name"` and `"across"`. An animal
  may have `"undigested"` and `"outside"`, in percent, which are 20 and 0 if they're missing. Its
  `"diet"` and `"outside"` total 100. A file with two boxes of detritus, or a catch of it, is refused.

## Rounding a diet

- **"Round to whole percents"** is under an animal's diet, and is greyed out while every share is whole.
  It takes each share up or down to a whole percent, including the animal's own kind and "Outside the
  bay". A food that ends at 0% leaves the diet. No food is added, and nothing else in the bay is edited.
- **The total stays 100%,** so the shares with the largest fractions go up, and the rest go down. A tie
  goes to the food that's listed first, so 33.4%, 33.3% and 33.3% become 34%, 33% and 33%, and 12.5% and
  87.5% become 13% and 87%.
- **The diet still leads back to plant life.** If each food that leads there is under 1%, the largest
  of them goes up to 1%. So Seals that eat 0.3% Flounder and 99.7% outside get 1% and 99%. The ticket
  was silent on this, and it's the nearest that they can get and still have a level.
- **Pins have no say,** and are cleared. It's one step of Undo, which brings back the shares and the pins.
- **A press first enters what you've typed,** even while the button is greyed out, and then rounds if
  any share isn't whole. Otherwise it does nothing more, and the pins stay.

## The rules

These are proved, for every bay that the page can hold. The proofs cover the sums, and what each change
does to a bay. They don't cover which change a key, click or touch asks for, or how the answers are
printed and drawn. That's only tested, and REVIEWS.md lists the bugs found there. The files are in site/src.

| Rule | Where |
|-|-|
| **Every bay** | |
| Every animal has a diet, and no plant has. | bay.stet |
| No two boxes have the same name, and there are at most 40. A name of up to 120 bytes that isn't blank is refused only if another box has it, letter for letter. | bay.stet |
| There's at most one box of detritus, and no fleet has a catch of it. | bay.stet |
| A diet, with its share from outside, totals exactly 100%, and no share is negative. | diet.stet |
| A plant's level is 1. An animal's is exactly one more than the weighted average level of its foods in the bay, even through loops, and is never below 2. | web.stet, equations.stet |
| The levels are always found if every animal's food leads back to a plant. Any other web is refused. | web.stet, equations.stet |
| **Budgets** | |
| A group is overdrawn when predation and catch together exceed its production, and only then. Nothing is rounded on the way, and nothing overflows. | budget.stet |
| Detritus's production is exactly the living groups' left-overs and the animals' droppings, so it's overdrawn just when more than that is eaten. No group gives it less than nothing, or more than it grows and eats, and it never supplies itself. | budget.stet |
| For a living group, the suggested weight is the least that balances the budget, and the suggested catch is the most that does. There's no suggestion only if no figure that could be entered would do. | budget.stet |
| **Shares and pins** | |
| Setting a share gives that food just that share, adds or drops no other, and leaves the other diets, the groups' figures and the catches alone. Or else it's refused, and the bay is unchanged. | bay.stet, work.stet |
| An animal's share is refused only if the diet couldn't total 100% with at least 0.1% for each other food, or would no longer lead back to a plant. A pin is never the reason. | bay.stet, work.stet |
| A new arrow is refused only if it points at a plant, or from detritus to a fleet. It sets the food's share to 10%, or starts a catch and leaves the other catches alone. | bay.stet, work.stet |
| Setting a share, or adding or dropping a food, puts every other pinned share at its figure if the unpinned ones can make up the difference, keeping at least 0.1% each. If they can't, pins give way from the oldest, and only until the rest fit. | diet.stet, work.stet |
| Through those changes, the diet's other pins keep their figures and their order, even if they give way. | work.stet |
| The shares that make up the difference keep their proportions, give or take rounding each to 0.1%, and none goes below that. A smaller one never overtakes a larger. | diet.stet, work.stet |
| A share that's set above 0 becomes the newest pin, at that figure. So does one whose pin is clicked on. Clicking a pin moves no share, and selecting another box clears the pins. | work.stet |
| If setting a share or dropping a food leaves every food pinned, at figures that total 100%, the diet is exactly those figures. | work.stet |
| **Rounding** | |
| Rounding an animal's diet always works. Every share is then a whole percent, and has moved by less than one point. So no food is added, none of 1% or more is lost, and a share that was whole stays as it was. | diet.stet, web.stet, work.stet |
| No share goes up while one with a larger fraction goes down. There's one exception: if each of the animal's ways back to plant life is under 1%, the largest may go up first. | diet.stet, web.stet |
| Rounding leaves the other diets, the groups' figures and the catches alone. The animal stays selected, with no pins. | bay.stet, work.stet |
| **Adding and removing** | |
| Adding a box leaves every other's figures, shares and catches as they were. It's refused only if the bay is full, an animal is given no food, a plant is given one, or it would be a second detritus. | bay.stet, work.stet |
| Removing a box always works, and takes with it just the groups whose food would no longer lead back to a plant. | bay.stet, web.stet |
| The boxes that are left keep their figures, catches and remaining foods, including any from outside. A diet that lost no food keeps its shares. In one that did, no other share falls, and they keep their proportions, give or take rounding to 0.1%. | bay.stet, work.stet |
| **Saving** | |
| What's gathered to save a bay always rebuilds it, with the same names, figures, diets, catches and places. That includes "Undigested" in a bay with no detritus, but not figures that count for nothing, such as a plant's appetite. Writing it to a file or to the browser, and reading it back, are only tested. | saved.stet |
| **The chart** | |
| A group with a higher level is never placed lower. While no level is above 8, one that's higher by 0.01 is placed higher. Past that, close levels may share a height. | layout.stet, scale.stet |
| No box covers another or leaves the chart. Fleets are above the surface, and groups below it. | layout.stet |
| The space that's given to an arrow's label overlaps no other label's, and no box. A label is left out only if each place that's tried for it touches another label or is close to a box. A label with priority never gives way to one without. | labels.stet |

The proofs take Stet's libraries at their word, and most don't rule out a step stopping with an
internal error. These steps are proved not to, given enough memory and stack: removing a box, rounding
a diet, giving a new group its level, and working out a budget, a supply and the suggestions.

A pin has to be on a food that the animal eats. That's checked whenever a share is set, or a food is
added or dropped. That the check never fails is only tested.

These are only tested too.

- That a slider works each position out from where it began.
- That each entry in a field sets its share, and that the page keeps the pins from one entry to the
  next. A diet that's typed in relies on both to come out as it was entered.
- That a rounded diet is the nearest one in whole percents that still leads back to plant life, which
  the tests check by trying them all. Also which way a tie goes, and when the button is greyed out.
- Which places are tried for a label, that it's drawn in the space it was given, and that the selected
  box's labels are the ones with priority. The four examples show every label.
- The note that gives a pin's figure, and the warning that names the groups which would starve.
- The plankton, detritus and outside food behind a ton, whether any amount is enough, and a fleet's
  totals. The tests compare the first two with the proved solver's exact answers, on rings that just
  break even among other bays.
- The outside term of a level's working, the lists in detritus's panel, and that it gets no remedy.
- That a file from before detritus gives the same CSV, and is saved the same. That's tried on Herring Bay.
- Turning an exact level or budget into a printed figure, and the chart's lines of whole levels.
- Which files are refused, and the reasons that are given.
- That a press which ends an entry keeps it, and acts on no other control. That's tried on each control
  of a group's and a fleet's panel, with a mouse and with a finger.
- That scrolling, zooming and opening a panel never change the bay, except to enter what you've typed.
  Swipes are tried from each control of a group's and a fleet's panel, pinches from each pair of
  places on the chart, and double presses on the overview, the chart and Add. The fingers are emulated.
  One that stops the page gliding was tried only by hand.
- That a field shows the bay's own figure or name unless you're typing in it, and that its Ctrl+Z and
  Ctrl+Shift+Z do what the buttons do. The browser's own Undo menu was tried only by hand.
- That a dragged arrow joins only a box that you can see where you let go.
- Reading what's typed, Undo, the browser's storage, and all that the page draws and does.

## Where the brief was silent

- **No eater is ever without a level.** An animal is added with its first food, and a diet that would
  no longer lead back to plant life is refused. Removing a group also removes those that would starve,
  once you've agreed.
- **Pins last while you work on one diet.** Selecting another box or rounding clears them, and dropping
  a food clears its own. Undo brings back the pins that there were before the step, with their figures.
- **A new food starts at 10%, unpinned,** even if a smaller share would have let the pins fit. It
  helps to make up the difference from the next change on.
- **"Plankton" means phytoplankton,** since zooplankton are themselves traced back to it. Seaweed is
  counted apart. The figure follows appetite ÷ growth rate down every path and round every loop, and
  leaves out production that nothing takes. So it isn't Ecopath's figure, which divides by ecotrophic
  efficiency and drops loops.
- **"No amount is enough"** means that a loop beneath the group eats at least as much as it grows,
  judged exactly on the figures entered. Any other figure is right to one part in a million before
  it's rounded for show. Above 1e300 t it reads "over 1e300", and below 1e-300 t it's rounded to 0.
  A loop that all but breaks even takes exact sums, and in a tangled bay of 40 boxes those add about
  a second to each change.
- **A fleet isn't an eater.** Its arrows carry tons a year, and it floats above the scale of levels.
- **Names are compared letter for letter,** so "Herring" and "herring" can be two boxes. Spaces at
  either end are dropped, and a name has at most 120 bytes.
- **The scale of levels is linear.** So Cod that eat 99% cod reach a level over 100, and squash the
  rest of the bay into about one row. The printed levels are still right.
- **Nothing migrates,** though an animal may feed outside the bay. All of its droppings fall inside.
- Shares go to a tenth of a percent, and other figures to three places. A bay has at most 40 boxes.

## The code

| Part | Files in site/src |
|-|-|
| Rules, with no vars or views | diet, equations, web, groups, bay, budget, meals, support, work, saved, examples |
| Geometry and numbers, likewise | layout, scale, geometry, arrows, labels, figures |
| The longer lemmas behind the claims | proofs/ |
| State and what changes it | session, presses, dragging, pinching, removing, keys |
| Views | app, and the rest |

The page uses Stet's look, data table, zoomable frame, gestures, undo history, file button, icons,
dialogs, toasts, tabs, menus, tooltips and shortcuts. It leaves out four parts that might have fitted:

- **panes,** since the inspector needs only one width, and goes under the chart on a phone.
- **combobox,** since a bay's foods fit in a menu, where typing already finds one.
- **The data table, for detritus's supply,** since that's two short ledgers like the budget's above
  them, with nothing to sort or page.
- **The data table's grid,** since a change to one share changes others, which the inspector's pins
  control.
