# Service Boundary Sketcher

Draw one large application as modules and tables, circle them into services, and see what each boundary would cut: the calls that would cross the network, the tables with several writers, the transactions that would be split, and the services that depend on each other in a circle. The page suggests single moves that help, an order for extraction, and the events and copies that would open each circle.

It runs in the browser, with no server. It's written in Stet, whose pages are experimental, and it has been tried only in Chromium.

    stet run --watch    # serves the page, and prints its address
    stet test           # runs the tests, which need Node 22.15 or later and Chromium
    stet prove          # proves the claims
    stet release        # writes the site to site/dist

## Using it

It opens on an example shop that has one of each problem. The **Sketch** menu starts a blank one.

1. **Draw.** Add modules and tables, and drag between them with **Wire**. Or paste lines such as `Checkout calls Payments 130`, and the boxes are made and arranged for you.
2. **Tie** the boxes of each operation that must succeed together, by drawing a loop round them.
3. **Circle** boxes into a service, or drag a box from one service to another. The figures show the cost before you let go. Double-click a service to collapse it.
4. **Pin** what has to stay. Then read the **Cuts**, try the **Moves**, and take the **Order**, which can be downloaded as Markdown.
5. **Open** each circle, by applying what its step suggests. **Keep direct** rules a wire out, and brings a new suggestion.

Click anything to edit it, and press `?` for the shortcuts. Tab goes through the boxes, and pans to each. The last 200 changes can be undone, until the page is reloaded or another tab changes the sketch. The sketch is kept in the browser, and can be saved to a file. If what's kept can't be read, the page shows the example, and until your next change a notice lets you download that text. Tabs share the sketch, and one that has fallen behind doesn't save over newer work.

Moves gets slow beyond about 400 boxes, and the page is frozen while it works. With 1,000 boxes, opening that tab takes seconds.

## Finding a wire or a box

**Add a wire**, **Boxes** and **Merge into** list first what you've typed in full, preferring the same case. Next come wires that have your words in the order typed, and then in any order. Among those, a wire to a box that you've named in full comes first. Enter takes the first row, with these exceptions, in which it takes only a row that you've moved to:

- **Nothing is typed.**
- **What you typed is there already.** That goes for part of a wire too, if it fits better than any that could be added. So if `Checkout calls Payments` is there, `Checkout calls Pay` doesn't add the opposite call.
- **You typed in full something that the field can't take.** In Add a wire, that's a wire of two other boxes, or a module's call to itself. In Merge into, it's the box's own name, or the name of a box of the other kind, in its own case, if none of this kind has that name.

The search in **List all wires** also puts first what you've typed in full, and then your words in order, unless you've sorted by a column. Of equals, the busiest is first.

## Merging two boxes

If two boxes are the same thing, open the details of one, and find the other under **Merge into**. It offers every other box of the same kind.

- **The box that you started from goes.** The chosen one is selected, even if its service is collapsed. It keeps its name, position and service, and is pinned if either was. A service that's left empty goes.
- **Its wires pass to the box that stays,** with their rates and plans, and calls between the two are dropped. Two wires that now have the same ends and kind become one, with their rates added. If their plans differ, it's *kept direct* if either was, and otherwise *direct*.
- **The box that stays takes its place in each operation,** and is listed once. An operation that's left with one box stays. If that puts both ends of an event or a copy in one operation, the wire becomes direct, with a notice, as it does after a tie.
- **A merge is refused** if an added rate would pass 1,000,000,000, or if the box that would go is pinned and the other is in a different service, counting the monolith. It's also refused if another tab has just removed either box.
- **A notice says what was merged, or why it wasn't.** A merge is one step for Undo. The old name isn't remembered, so pasting it again makes a new box.

## Events and copies

Each wire has a plan, which you choose beside its rate. It's **direct** unless you say otherwise, or **decoupled**, which is an *event* for a call or a write and a *copy* for a read, or **kept direct**, which is never suggested. A plan outlasts a pasted rate, any change of boundaries, and turning a read into a write or back.

- **A decoupled wire is no dependency,** in circles, the order, or moves and their warnings. Its rate still counts in the traffic, the cuts and the cards. A write that's an event counts as a write by the table's own service. An arrow is dotted, with a hollow head, if all of its wires are decoupled.
- **A wire with both ends in one operation can't be decoupled.** Tying both ends of one that is makes it direct, with a notice, in the same step for Undo. A file or a saved sketch that breaks this is refused.
- **Each circle's step suggests wires to decouple.** None is *fixed*, which means kept direct or with both ends in one operation. With those decoupled, its services share a step only where fixed wires alone put them in a circle, and the step names the fixed wires between such services. A wire between them that isn't fixed is left alone, since decoupling it would free nothing.
- **Up to 10 services,** counting the monolith, the suggestion has the fewest wires, and then the least traffic. Other ties are settled the same way every time, whichever wire was drawn first. For a larger circle, it has no wire that it could do without, and says that it may not be the smallest.
- **Each step lists the decoupled wires that it's the first to cut,** as work to do before it. The Markdown has the same lists, and each circle's suggestion, marked as not applied.
- **No label covers a card.** A boundary's name steps aside from one. A rate also looks along its arrow, and then round about, for a spot that's clear of boxes and other labels. If there's none nearby, it may cover those.

## The rules that it keeps

Each rule below says what's proved, for every sketch, and what's only tested. These gaps apply to all of them:

- **The proofs cover what's worked out, and not the page that shows it.** It's only tested that the page and the Markdown print the answers for the current sketch, and that each button does what its row says. So are the notices, saving and Undo.
- **Overlaps are proved of rectangles,** by the same test of overlap that the code uses. That test, and that what the browser draws fits its rectangle, are only tested.
- **No proof rules out a crash or a hang.**

### Cards and labels

- **A collapsed service's wires total exactly the crossing wires of its members.**
  - *Proved:* Its card's totals in and out are those wires', and its arrows add up to the same. Every arrow shows the total of the wires that it stands for, and is marked as cut just when they cross. Every wire has an arrow, unless it's inside a collapsed service.
  - *Only tested:* Where arrows are drawn, and which are dashed or dotted.
- **No card, box or label hides a card.**
  - *Proved:* No boundary's name and no rate overlaps a card. Nor does another card or a box that's shown, except during a drag.
  - *Only tested:* That cards are clear again once a drag ends, that marks and badges are clear of them too, that cards and labels stay near their usual places, and that rates keep apart. That arrows, the pointer, Tab and the view go by where a card is drawn.

### Cuts and the order

- **The cuts are complete.**
  - *Proved:* The lists have just the wires that cross a boundary, the tables that several services write, with their writers, and the operations that are split. The canvas marks just those tables and those operations' boxes, unless a card hides them. The four figures are right.
  - *Only tested:* The number on a table's badge, the list and the marks of circles, and narrowing the lists to one service.
- **Services in a dependency circle are listed for extraction together.**
  - *Proved:* Services share a step just when they're in one circle, however long, of wires that aren't decoupled. Every service that has a box is listed once, and never before one that it depends on. Only those that depend on the monolith come after it. A step names just the services that it depends on directly, and its work is just the events and copies that it's the first to cut.
- **No step goes ahead of a smaller one that could have gone instead, or of a quieter one of its size.**
  - *Proved:* That's so of every step that could have gone, apart from the monolith's, which waits. The rate that a step is chosen by is the total of the wires that it's the first to cut.
  - *Only tested:* How ties are settled, and that a step prints the count and the total of those wires.

### Moves

"Move" and "helps" are defined under [What the brief left open](#what-the-brief-left-open).

- **No suggested move splits an operation or shifts a pinned box.**
  - *Proved:* After the move, any two boxes of an operation that shared a service still do, and every pinned box has the service and the position that it had.
- **A suggested move does what it says.**
  - *Proved:* Its boxes end up in the service that it names, and no other box, wire or operation changes.
  - *Only tested:* The gains, costs and warnings on its row, including their numbers, such as "135/min less over the network". That the boxes land on free spots.
- **Every helpful move is found.**
  - *Proved:* If a move of a box would help, one that's at least as good is suggested for that box. Every suggested move helps, and the best comes first. A move to the monolith counts only if it lowers the number of split operations.
  - *Only tested:* That no box is offered twice, and which of two equal moves is offered.

### Events and copies

- **A wire with both ends in one operation is never decoupled.**
  - *Proved:* No edit leaves such a wire. Choosing a wire's plan changes nothing else.
  - *Only tested:* That a tie leaves every other plan alone. That a plan outlasts a pasted rate, a reload, and a change from read to write.
- **A circle's suggestion opens it.**
  - *Proved:* It lists only direct wires between the circle's services, and no fixed one. Applying it decouples those, and changes no other wire, box, operation or service. The services then stay in a circle only where fixed wires alone make one, and just the fixed wires between such services are named. No listed wire could be left out.
  - *Only tested:* That it has the fewest wires and the least traffic for up to 10 services, and warns of a larger circle. How ties are settled, the four figures that it promises, and the reason given for a fixed wire.

### Merges and pins

- **A merge loses no traffic.**
  - *Proved:* The total of all rates falls by exactly the calls between the two boxes. Every other wire is passed on, even one at 0, and none is made up. Wires that become one have their rates added, and each plan is as [Merging two boxes](#merging-two-boxes) says.
- **A merge changes no other box, and one that's refused changes nothing.**
  - *Proved:* One box goes. The other takes its place in each operation, gains its pin if it had one, and is otherwise the same. A service goes only if it's empty. A merge of two boxes of one kind is refused just when a rate or a pin forbids it.
  - *Only tested:* Which boxes are offered, which is selected, and the order of an operation's boxes.
- **A pinned box keeps its service.**
  - *Proved:* No drag, loop, move or pasted list changes its service, and nor does deleting anything else. If it's merged, the box that stays is pinned, in the same service. Tidy leaves it where it is, and changes nothing but positions. Removing a boundary changes nothing if it holds a pinned box, and otherwise returns its boxes to the monolith.
  - *Only tested:* What drags, loops, lists and Tidy do otherwise, such as which service a dropped box joins.

### Everything else

It's also proved that no edit leaves a wire or an operation on a box that isn't there, or a box in a service that isn't there. A file or a saved sketch is checked for the same each time it's read, and for a decoupled wire inside an operation, and is refused if it fails.

The rest is only tested, including what the search fields list and what Enter takes, that the page asks before it replaces a sketch, that what it saves opens as it was, and that it refuses an unknown or a missing key, or too large a `next_id`.

- rules/model.tests works out the figures and the steps that could go next, and tries every move and every set of wires that might open a circle, in a slow, plain way. The rules are compared with it on generated sketches. rules/merging.tests does the same for merges.
- read_back.tests opens 24 of those sketches in the page, compares the cards, arrows, marks, lists and Markdown with the model, and applies every move that's offered. In the 8 that have plans, it applies each circle's suggestion too.
- inspector/searching.tests types every wire and name into each field, among boxes whose names are parts of each other.
- Other page tests read back the example against answers worked out by hand, and try mistakes, interrupted drags, two tabs, full storage, a phone and random steps. The largest sketch that's tested has 400 boxes, 1,400 wires and 40 services.

## What the brief left open

- **The monolith counts as a service.** It holds every box that hasn't been circled. So wires to it cross the network, and a circle can run through it. It has a step in the order, but stays behind. That step comes as late as it can: only steps that depend on it, directly or through others, follow it.
- **Of the steps that could go next,** with the monolith still as late as it can be, the one with the fewest services goes first, and then the one that would print the lowest rate if it went next. So a wire that an earlier step has cut no longer counts. A tie goes to the step of the service that has the least traffic on its whole boundary, and then the oldest box. The Markdown has the same order.
- **Reads are wires too.** A service depends on another if it calls its modules, or reads or writes its tables, by a wire that isn't decoupled. A rate is a whole number a minute, up to a billion, and a wire at 0 is still a dependency.
- **A table has several writers** if more than one service writes it. Two modules of one service count as one writer.
- **A move takes one box,** along with any boxes in its service that an operation ties to it, since otherwise a tied box could never move.
- **A move helps** if it raises none of the three counts of problems, and lowers one of them or else the traffic. Split operations rank first, then services in circles, shared tables and traffic. A box that could help in several services is offered the best of them.
- **Breaking a circle ranks above any traffic,** even by a move to a service that the box has nothing to do with, since the row gives the cost.
- **No move takes a service's last module or its last box,** since one big service would cut nothing. So a service of only tables may give one up, but not its last. The monolith itself can be emptied.
- **A move may go back to the monolith, but only if it lowers the number of split operations.** It has to help, keeps every other limit on a move, and is ranked like any other. If a service would do just as well, the box is offered that.
- **A move may trade one problem for another,** since only the counts are compared. Its row then warns of each table that gains a writer, and each circle that's made or enlarged.
- **A pin holds against you too.** You can drag a pinned box about, but no drag, loop or list changes its service, and Tidy leaves it where it is. Its boundary can't be removed, by the button or the keyboard, and a notice names the pinned boxes. A pinned box can still be deleted, or merged into another in its service.
- **A card overlaps no other card and no box that's shown,** except during a drag. Its usual place is the middle of the boxes that it hides. It stays there if that's free, counting marks and badges, and otherwise it's drawn on a free spot nearby. Of two cards that want one place, the older service's keeps it. Collapsing and expanding move no box. Arrows, clicks, drops, loops, Tab and fitting the view go by where the card is drawn. During a drag the other cards hold still, and a card that's dragged brings its boxes to where it's dropped.
- **Dropping a box** on a card or inside a boundary puts it in that service, unless it's pinned, and pulling it well away from its own returns it to the monolith. A card comes first. Inside several boundaries, the box joins the smallest by area, as they were when the drag began, whichever service it came from. Of equal ones it keeps to its own, and otherwise joins the newest. A loop round a whole service and more grows that service.
- **The page asks before a blank sketch, the example or a file replaces yours.** You can replace it, save it to a file first and then replace it, or cancel, as Escape does. Undo still brings it back. It doesn't ask if the sketch has no boxes, is the unchanged example or equals the new one, or if the file is refused. If another tab changes the sketch while it's asking, it asks again.
- **A damaged file is refused,** with a message that names the key, if it has an unknown key at any depth, or lacks one that the page always saves, or if its `next_id` is over 9,000,000,000,000,000,000. A wire may lack `plan`, as in older files, and is then direct. A sketch in the browser with such damage is treated as one that can't be read, but its limit is 9,100,000,000,000,000,000, so that work on any file that opens outlasts a reload.
- **Pasted lines** that name the same wire are added together, and replace the rate that it had. Names are matched without regard to case or spacing. Tabs may set off all four parts of a line, or only its rate. Without tabs, the last word is the rate, so `Cart calls Tax 1 200` names a box "Tax 1". A line that could be read in two ways, such as `Meter reads calls Billing 5`, needs tabs between all four. A rate that's left blank after a tab is missing, so `Cart calls Pricing 2` with a tab after it is refused. Other empty cells are ignored, as after a rate that a tab sets off, or between two tabs before it. In the dialog, Tab types a tab, and Shift+Tab goes to the buttons.

## The code

| In site/src/ | |
|-|-|
| rules/ | The sketch, merges, what it cuts, the moves, the order and what opens a circle, with their claims. The lemmas are in rules/proofs/, and those about cards in drawing/proofs/ |
| drawing/, editing/ | Shapes, layout, the places of cards and labels, what each gesture does and what each search finds, as plain functions |
| state/ | The saved sketch and its history, the selection, the pointer and the shortcuts |
| canvas/, panel/, inspector/, dialogs/ | The views |
| exchange/ | Files and their checks, the question before replacing, pasted wires and the Markdown plan |

It uses Stet's look, icons, panes, gestures, undo, data_table, code_view, uploads, dialog, toasts, tabs, menus, tooltips, shortcuts and combobox. It leaves extra/zoomable, which is for a picture that has edges, and uses extra/gestures, as that guide advises for a canvas that has none. The panel's findings are lists of buttons and not data tables, since each row is a sentence that picks out its boxes. The full list of wires is a data table.
