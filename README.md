# Marine Food Web Budget

This page lets marine science students draw a bay's food web, and see whether it can feed itself. It
works out each group's trophic level, meaning its steps above plant life, and arranges the boxes by
it. It flags the groups that are eaten and fished faster than they grow, and shows how much plankton
lies behind a ton of each catch.

It's written in Stet, and has no server. Stet's pages are experimental, and this one has been tried
only in Chromium.

## Starting it

Run this in the project's folder, and open http://127.0.0.1:8080. It needs Node 22.15 or later.

    stet run --watch

## An example: balancing Herring Bay's Cod

The page first opens on Herring Bay. If you see another bay, choose **New**, and then
**Example: Herring Bay**.

1. Look at the side panel. It says "1 group is overdrawn", and "Cod: short by 40 t a year".
2. Click that line, and find **Yearly budget** in the Cod's panel. They produce 200 t a year, but other
   Cod eat 40 t, Seals eat 90 t and the Trawlers catch 110 t. That's 240 t in all.
3. Press **Cut the catch of Trawlers to 70 t**. The budget now reads "Within budget", and the Cod's
   box says "100% used".
4. Press the cross beside the Cod's name, to go back to the whole bay. The panel says "No group is
   overdrawn", and shows that a ton of Cod rests on 123 t of plankton.

## Drawing your own bay

1. Choose **New**, which has an empty bay and four examples. The examples' figures are made up.
2. Press **Add** to bring in a plant, detritus, an animal or a fleet. Begin with a plant, since an
   animal is added with its first food.
3. Click a box to enter its living weight, growth rate, appetite and diet, or a fleet's catches.
4. Drag a box's green knob to whatever eats or catches it, which may be its own kind. Or click the
   knob, and then the box.
5. Drag a box sideways to tidy the chart, or press Shift and ← or → on it.
6. Open **Budgets** or **Diets** to see the bay as a table. The budgets can be downloaded as CSV.
7. Press **Save to a file** to keep several bays, or to hand one in.

**How it works,** behind the question mark, gives the sums and the keys.

## What's proved, and what's only tested

The levels, the budgets and the suggested remedies are proved, and so is what adding, removing, rounding
or setting a share does to a bay. The plankton behind a ton and a fleet's totals are only tested. So are
which change a key, click or touch asks for, how typing is read, Undo, the browser's storage, and how
the answers are printed and drawn. Each subject under [The rules](#the-rules) says which of its rules
are proved, and in which files of site/src.

The proofs hold for every bay that the page can hold. They take Stet's libraries at their word, and
most don't rule out a step stopping with an internal error. These steps are proved not to, given
enough memory and stack: removing a box, rounding a diet, giving a new group its level, and working
out a budget, a supply and the suggestions.

## Known limits

- The → key can't raise a catch of under about 0.05 t on its slider.
- On a phone that's held sideways, a swipe on the chart doesn't scroll, so the panel is hard to reach.
- Long names that begin alike look the same on the chart.
- Tab doesn't bring a box into view on a zoomed chart.
- Delete removes the selected box even while a slider or "Add a food" has the focus.
- A misspelled key in a file is ignored.
- The largest share may take up the others' rounding, as in 90% for 89.6%.
- The warning "This grows more than it eats" takes no account of Undigested.

## The rules

Detritus is dead matter. Wherever a rule speaks of plants or plant life, it counts as one. Shares go
to a tenth of a percent, and other figures to three places.

### Boxes and levels

These are proved, in bay.stet, web.stet, equations.stet and work.stet.

- A bay has at most 40 boxes, and no two have the same name. A name of up to 120 bytes that isn't blank
  is refused only if another box has it, letter for letter. So "Herring" and "herring" can be two boxes.
- Every animal has a diet, and no plant has.
- A plant's level is 1. An animal's is exactly one more than the weighted average level of its foods in
  the bay, even through loops, and is never below 2.
- The levels are always found if every animal's food leads back to a plant. Any other web is refused,
  so no eater is ever without a level.
- Adding a box leaves every other's figures, shares and catches as they were. It's refused only if the
  bay is full, an animal is given no food, a plant is given one, or it would be a second detritus.
- Removing a box always works, and takes with it just the groups whose food would no longer lead back
  to a plant.
- The boxes that are left keep their figures, catches and remaining foods, including any from outside.
  A diet that lost no food keeps its shares. In one that did, no other share falls, and they keep their
  proportions, give or take rounding to 0.1%.

These are only tested.

- If removing a group would starve others, the page names them and waits for you to agree. It removes
  nothing if another tab has changed the bay meanwhile.
- Spaces at either end of a name are dropped, and a name that's blank or over 120 bytes is refused.
- A fleet isn't an eater. It has no level, and its arrows carry tons a year.

### Budgets

These are proved, in budget.stet.

- A group is overdrawn when predation and catch together exceed its production, and only then. Nothing
  is rounded on the way, and nothing overflows.
- For a living group, the suggested weight is the least that balances the budget, and the suggested
  catch is the most that does. There's no suggestion only if no figure that could be entered would do.

### Shares, arrows and pins

A pin holds a share at a figure while the other shares make up the difference. These are proved, in
diet.stet, bay.stet and work.stet.

- A diet, with its share from outside the bay, totals exactly 100%, and no share is negative.
- Setting a share gives that food just that share, adds or drops no other, and leaves the other diets,
  the groups' figures and the catches alone. Or else it's refused, and the bay is unchanged.
- An animal's share is refused only if the diet couldn't total 100% with at least 0.1% for each other
  food, or would no longer lead back to a plant. A pin is never the reason.
- A new arrow is refused only if it points at a plant, or from detritus to a fleet. It starts a catch
  and leaves the other catches alone, or else sets the food's share to 10%, even if less would have let
  the pins fit.
- A share that's set above 0 becomes the newest pin, at that figure. So does one whose pin is clicked
  on. Clicking a pin off forgets its figure, and neither click moves a share.
- Setting a share, or adding or dropping a food, tries all the pins afresh. It puts every other pinned
  share at its figure if the unpinned ones can make up the difference, keeping at least 0.1% each. If
  they can't, pins give way from the oldest, and only until the rest fit.
- Through those changes, the diet's other pins keep their figures and their order, even if they give way.
- The shares that make up the difference keep their proportions, give or take rounding each to 0.1%,
  and none goes below that. A smaller one never overtakes a larger.
- If setting a share or dropping a food leaves every food pinned, at figures that total 100%, the diet
  is exactly those figures.
- Dropping a food clears its pin, and selecting another box clears them all.

A pin has to be on a food that the animal eats. That's checked whenever a share is set, or a food is
added or dropped. That the check never fails is only tested, and so are these.

- Each entry in a share's field sets that share, even if it's the figure that was shown, and the page
  keeps the pins from one entry to the next. A diet that's typed in relies on both to come out as it
  was entered.
- An entry that moves no share adds no step to Undo. Passing through a field pins nothing, and nor does
  an entry that's refused.
- A new food is unpinned, and helps to make up the difference from the next change on.
- While a share differs from its pin's figure, its row gives that figure. Levels, budgets and saved
  files use the shares shown.
- A slider moves with the pointer or the keys. Until you do something else, each position is worked out
  from the diet as it was before the slider first moved. It stops only at whole percents, so sliding
  back restores the diet if that share began whole. Otherwise use Undo.

### Rounding a diet

"Round to whole percents" is under an animal's diet. These are proved, in diet.stet, web.stet, bay.stet
and work.stet.

- Rounding always works. Every share is then a whole percent, including the animal's own kind and
  "Outside the bay", and has moved by less than one point. So no food is added, none of 1% or more is
  lost, and a share that was whole stays as it was. A food that ends at 0% leaves the diet.
- No share goes up while one with a larger fraction goes down. There's one exception: if each of the
  animal's ways back to plant life is under 1%, the largest may go up first.
- Rounding leaves the other diets, the groups' figures and the catches alone. The animal stays selected,
  with no pins.

These are only tested.

- The rounded diet is the nearest one in whole percents that still leads back to plant life, and the
  pins have no say in it. So Seals that eat 0.3% Flounder and 99.7% outside get 1% and 99%. The tests
  check this by trying every rounding.
- A tie goes to the food that's listed first. So 33.4%, 33.3% and 33.3% become 34%, 33% and 33%, and
  12.5% and 87.5% become 13% and 87%.
- The button is greyed out while every share is whole. A press still enters what you've typed, and then
  rounds if any share isn't whole. Otherwise it does nothing more, and the pins stay.
- Rounding is one step of Undo.

### Detritus, and food from outside the bay

These are proved, in bay.stet and budget.stet.

- There's at most one box of detritus. Animals may eat it, and no fleet has a catch of it.
- Its supply stands as its production, so it's overdrawn just when more than that is eaten. The supply
  is exactly each living group's left-over production, which is nothing if the group is overdrawn, and
  each animal's droppings.
- Droppings are the "Undigested" part of all that an animal eats, inside the bay or out. They all fall
  inside it.
- No group gives detritus less than nothing, or more than it grows and eats, and it never supplies itself.

These are only tested.

- Detritus has a name, but no weight, rates or diet. Its panel lists its supply, and offers no remedy.
- With no supply, it reads 0% used if nothing eats it, and otherwise ">999%". Either way, its "Part used"
  is then an empty cell in the CSV.
- "Undigested" starts at 20%. It's shown only while the bay has detritus, but is always kept.
- Nothing migrates, though an animal may feed outside the bay. "Outside the bay" is a share like any
  other, with no box, arrow or budget. In the working of a level, it counts at the average level of the
  rest of the diet, so the rest has to lead back to plant life.

### What lies behind a ton

These are only tested. The tests compare the figures, and whether any amount is enough, with the proved
solver's exact answers, on rings that just break even among other bays.

- "Plankton" means phytoplankton, since zooplankton are themselves traced back to it. Tracing also stops
  at seaweed, detritus and outside food, and each is counted apart. Budgets and the CSV have a column for
  detritus and for outside food if the bay has them.
- The figure follows appetite ÷ growth rate down every path and round every loop, and leaves out
  production that nothing takes. So it isn't Ecopath's figure, which divides by ecotrophic efficiency
  and drops loops.
- "No amount is enough" means that a loop beneath the group eats at least as much as it grows, judged
  exactly on the figures entered. It covers all of a group's figures, so a fleet's totals say it once.
  It sorts as larger than any figure, and is an empty cell in the CSV.
- Any other figure is right to one part in a million before it's rounded for show. Above 1e300 t it
  reads "over 1e300", and below 1e-300 t it's rounded to 0.

A loop that all but breaks even takes exact sums. In a tangled bay of 40 boxes, those add about a second
to each change.

### The chart

These are proved, in layout.stet, scale.stet and labels.stet.

- A group with a higher level is never placed lower. While no level is above 8, one that's higher by
  0.01 is placed higher. Past that, close levels may share a height.
- No box covers another or leaves the chart. Fleets are above the surface, and groups below it.
- The space that's given to an arrow's label overlaps no other label's, and no box. A label is left out
  only if each place that's tried for it touches another label or is close to a box. A label with
  priority never gives way to one without.

These are only tested, as are the lines of whole levels, which places are tried for a label, and that
it's drawn in the space it was given.

- The selected box's labels are the ones with priority, and its panel always gives its own shares or
  catches. An arrow stays when its label is left out. The four examples show every label.
- The scale of levels is linear. So Cod that eat 99% cod reach a level over 100, and squash the rest of
  the bay into about one row. The printed levels are still right.
- On a phone, meaning a window under 600 pixels wide, an example's chart starts zoomed in so that its
  names are at least 10 pixels high. "Show all" brings back the whole bay. An example that you've changed
  still starts that way until you rename the bay, and any other bay starts whole.

### Typing and Undo

These are only tested. The browser's own Undo menu was tried only by hand.

- You make an entry by pressing Enter in a field, or by typing there and then leaving. A field always
  shows the bay's own figure or name, unless you're typing in it.
- Decimals are written with a point. A comma only marks thousands, so "1,500" is 1500, and "0,8" is
  refused as a decimal comma. A phone whose language has no decimal point is offered its whole keyboard.
- A share or "Undigested" may end with one percent sign, and no other figure may.
- Undo holds 200 steps, and is cleared by a reload or by a change in another tab. It brings back the
  pins that there were before the step, with their figures.
- Ctrl+Z and Ctrl+Shift+Z in a field do what Undo and Redo do, unless it holds typing that you haven't
  entered. Then Ctrl+Z puts back the bay's figure or name and enters nothing, and Ctrl+Shift+Z does
  nothing. The Undo in the browser's own menus only takes back such typing.

### Clicks and fingers

These are only tested, with emulated fingers. Presses after typing and swipes are tried on each control
of a group's and a fleet's panel, pinches from each pair of places on the chart, and double presses on
the overview, the chart and Add. A finger that stops the page gliding was tried only by hand.

- A click or tap in the side panel first enters what you've typed, and then acts on the control that you
  pressed, wherever the entry moves it. If the entry takes that control away, or changes the figure that
  it offers, nothing more happens.
- Scrolling, zooming and opening a panel never change the bay, except to enter what you've typed.
- A double click or tap that opens a box's panel does what one does. For half a second after the first
  press, another is ignored if it's within 8 pixels, or 30 for a finger. Keys and presses elsewhere work
  at once, and so does a second press on the same button or box, such as Undo.
- A finger sets a slider by a tap or a sideways drag, as one step of Undo. It sets nothing if it scrolls
  the page, lands to stop the page gliding, is interrupted, or has a second finger beside it anywhere on
  the screen.
- A dragged arrow joins only a box that you can see where you let go. Outside the chart's frame, or over
  something that covers the chart, such as its zoom buttons or the green prompt, no box is lit and
  letting go cancels the arrow. A drag may leave and come back.
- A pinch zooms wherever on the chart the fingers land, including boxes and knobs. A second finger, even
  one that's off the chart, cancels whatever the first began. Nothing more is moved, joined or selected
  until every finger has lifted. A knob that was tapped before the pinch still waits for its box, unless
  the first finger lands on a knob.

### Saving

This is proved, in saved.stet.

- What's gathered to save a bay always rebuilds it, with the same names, figures, diets, catches and
  places. That includes "Undigested" in a bay with no detritus, but not figures that count for nothing,
  such as a plant's appetite.

Writing that to a file or to the browser, and reading it back, are only tested. So are which files are
refused, the reasons that are given, and these rules.

- The browser keeps one bay between visits. A figure that's typed but not yet entered is lost on reload.
- In a file, detritus is a group with `"kind": "detritus"`, a `"name"` and `"across"`. An animal may have
  `"undigested"` and `"outside"`, in percent, which are 20 and 0 if they're missing. Its `"diet"` and
  `"outside"` total 100.
- A file is refused if it has two boxes of detritus, a catch of it, or more than 1,000,000 bytes.
- A file that was saved before the page had detritus gives the same CSV, and is saved the same. That's
  tried on Herring Bay.

## The code

    stet test       # runs the tests, some of them in Chromium
    stet prove      # proves the claims
    stet release    # writes the site to site/dist

| Part | Files in site/src |
|-|-|
| Rules, with no vars or views | diet, equations, web, groups, bay, budget, meals, support, work, saved, examples |
| Geometry, numbers and the CSV, likewise | layout, scale, geometry, arrows, labels, figures, budget_rows, budget_csv |
| The longer lemmas behind the claims | proofs/ |
| The bay that's on the page, and commands that change it | session, removing, keys |
| What a press is for, and the controls that follow it further | presses, dragging, slider |
| Typing, and how a press first enters it | text_fields, entering |
| The other views | app, and the rest |

Most tests are beside the file that they test. Those of a subject that spans several files are named for
it, such as pinching.tests, and helpers.tests has what they all share. The spec functions and the tests'
slow models are kept apart from the code that they check, however alike they look.

The page uses Stet's look, data table, zoomable frame, gestures, undo history, file button, icons,
dialogs, toasts, tabs, menus, tooltips and shortcuts. It leaves out four parts that might have fitted:

- **panes,** since the inspector needs only one width, and goes under the chart on a phone.
- **combobox,** since a bay's foods fit in a menu, where typing already finds one.
- **The data table, for detritus's supply,** since that's two short ledgers like the budget's above
  them, with nothing to sort or page.
- **The data table's grid,** since a change to one share changes others, which the inspector's pins
  control.
