# Service Boundary Sketcher

This page is for a team that has to split one large application into services. You draw the application's modules and tables, and circle them into services. The page then shows what each boundary would cut: the calls that would cross the network, the tables with several writers, the transactions that would be split, and the services that depend on each other in a circle. It suggests single moves that help, an order for extraction, and the events and copies that would open each circle.

It runs in the browser, with no server. It's written in Stet, whose pages are experimental, and it has been tried only in Chromium.

## Getting started

Run this in the project's folder, and open the address that it prints. It needs Node 22.15 or later.

    stet run --watch

The page opens on an example shop that has one of each problem.

### A first sketch

1. In the **Sketch** menu, choose **Start a blank sketch**.
2. In the same menu, choose **Paste wires…**, paste these lines, and click **Add to the sketch**. Each number says how many times a minute that happens. The page makes five boxes, and arranges them.

       Web calls Checkout 900
       Checkout writes orders 300
       Checkout calls Payments 120
       Payments writes ledger 120
       Payments writes orders 15

3. Click **Circle**, and draw a loop round Checkout and orders. Click **Circle** again, and draw a loop round Payments and ledger. The page names the two services Checkout and Payments. Web stays in the monolith.
4. Read the four figures at the top of the panel.

   | Figure | Value | Why |
   |-|-|-|
   | Over the network, a minute | 1,035 | The wires at 900, 120 and 15 now cross a boundary. |
   | Split operations | 0 | You haven't marked any operation. |
   | Shared tables | 1 | Both services write orders. |
   | Services in a circle | 2 | Each of the two services depends on the other. |

5. The panel is showing the new service, so click its back arrow, and then the **Order** tab. It lists two steps.

   | Step | What it says |
   |-|-|
   | Payments, Checkout | These depend on each other in a circle, so they go together. Cuts 3 wires, 1,035/min. |
   | Monolith | What's left stays where it is. Depends on Checkout. |

6. The first step suggests "Payments writes orders, 15/min, as an event". Click **Apply**. The figures become 1,035, 0, 0 and 0, and the order becomes Payments, then Checkout, and then Monolith.

### Your own application

- **Draw** it by pasting lines, or add modules and tables by hand and drag between them with **Wire**.
- **Tie** the boxes of each operation that must succeed together, by drawing a loop round them.
- **Circle** boxes into a service, or drag a box from one service to another. The figures show the cost before you let go. Double-click a service to collapse it into a card.
- **Pin** what has to stay. Then read the **Cuts**, try the **Moves**, and take the **Order**, which the Sketch menu can download as Markdown.
- **Open** each circle by applying what its step suggests. **Keep direct** rules a wire out, and brings a new suggestion.

Click anything to edit it, and press `?` for the shortcuts. Tab goes through the boxes, and pans to each.

Moves gets slow beyond about 400 boxes, and the page is frozen while it works. With 1,000 boxes, opening that tab takes seconds.

## The rules

### Services and what they cut

- **The monolith counts as a service.** It holds every box that hasn't been circled. So wires to it cross the network, and a circle can run through it.
- **A rate is a whole number a minute,** from 0 to 1,000,000,000.
- **A service depends on another** if it calls its modules, or reads or writes its tables, by a wire that isn't decoupled. A wire at 0 is still a dependency.
- **A table has several writers** if more than one service writes it. Two modules of one service count as one writer.

### Drops and loops

- **A box that's dropped on a card, or inside a boundary, joins that service.** A card comes first. Inside several boundaries, the box joins the smallest by area, as they were when the drag began, whichever service it came from. Of equal ones it keeps to its own, and otherwise joins the newest.
- **A box that's pulled well away from its own service** returns to the monolith.
- **A loop round a whole service and more** grows that service.

### Pins

- **A pinned box keeps its service.** You can drag it about, but no drag, loop or list changes its service, and Tidy leaves it where it is.
- **A boundary that holds a pinned box can't be removed,** by the button or the keyboard, and a notice names the pinned boxes. Removing any other boundary returns its boxes to the monolith.
- **A pinned box can still be deleted,** or merged into another in its service.

### Cards and labels

- **A collapsed service is drawn as a card,** whose wires total exactly the crossing wires of its members. Collapsing and expanding move no box.
- **A card overlaps no other card and no box that's shown,** except during a drag. Its usual place is the middle of the boxes that it hides. It stays there if that's free, counting marks and badges, and otherwise it's drawn on a free spot nearby. Of two cards that want one place, the older service's keeps it.
- **A card counts as being where it's drawn,** for arrows, clicks, drops, loops, Tab and fitting the view. During a drag the other cards hold still, and a card that's dragged brings its boxes to where it's dropped.
- **No label covers a card.** A boundary's name steps aside from one. A rate also looks along its arrow, and then round about, for a spot that's clear of boxes and other labels. If there's none nearby, it may cover those.

### Moves

- **A move takes one box,** along with any boxes in its service that an operation ties to it, since otherwise a tied box could never move.
- **No suggested move splits an operation or shifts a pinned box.**
- **A move helps** if it raises none of the three counts of problems, and lowers one of them or else the traffic. Split operations rank first, then services in circles, shared tables and traffic. A box that could help in several services is offered the best of them.
- **Breaking a circle ranks above any traffic,** even by a move to a service that the box has nothing to do with, since the row gives the cost.
- **No move takes a service's last module or its last box,** since one big service would cut nothing. So a service of only tables may give one up, but not its last. The monolith itself can be emptied.
- **A move may go back to the monolith, but only if it lowers the number of split operations.** It has to help, keeps every other limit on a move, and is ranked like any other. If a service would do just as well, the box is offered that.
- **A move may trade one problem for another,** since only the counts are compared. Its row then warns of each table that gains a writer, and each circle that's made or enlarged.

### The order of extraction

- **A service leaves after those that it depends on,** so services in a dependency circle always share a step.
- **The monolith has a step, but stays behind.** That step comes as late as it can. Only steps that depend on it, directly or through others, follow it.
- **Of the other steps that could go next, the one with the fewest services goes first,** and then the one that would print the lowest rate if it went next. So a wire that an earlier step has cut no longer counts. A tie goes to the step of the service that has the least traffic on its whole boundary, and then the oldest box.
- **Each step lists the decoupled wires that it's the first to cut,** as work to do before it.
- **The Markdown has the same order and the same lists,** with each circle's suggestion marked as not applied.

### Events and copies

- **Each wire has a plan,** which you choose beside its rate. It's *direct* unless you say otherwise. A *decoupled* wire becomes an event if it's a call or a write, and a copy if it's a read. A wire that's *kept direct* is never suggested for decoupling.
- **A plan outlasts** a pasted rate, any change of boundaries, and turning a read into a write or back.
- **A decoupled wire is no dependency,** in circles, the order, or moves and their warnings. Its rate still counts in the traffic, the cuts and the cards. A write that's an event counts as a write by the table's own service. An arrow is dotted, with a hollow head, if all of its wires are decoupled.
- **A wire with both ends in one operation can't be decoupled.** If a tie or a merge puts both ends of an event or a copy in one operation, the wire becomes direct, with a notice, in the same step for Undo.
- **Each circle's step suggests wires to decouple.** None of them is *fixed*, which means kept direct or with both ends in one operation. With those decoupled, its services share a step only where fixed wires alone put them in a circle, and the step names the fixed wires between such services. A wire between them that isn't fixed is left alone, since decoupling it would free nothing.
- **For a circle of up to 10 services, the suggestion has the fewest wires,** and then the least traffic. The monolith counts toward the 10. Other ties are settled the same way every time, whichever wire was drawn first. For a larger circle, the suggestion has no wire that it could do without, and says that it may not be the smallest.

### Merging two boxes

If two boxes are the same thing, open the details of one, and find the other under **Merge into**. It offers every other box of the same kind.

- **The box that you started from goes.** The chosen one is selected, even if its service is collapsed. It keeps its name, position and service, and is pinned if either was. A service that's left empty goes.
- **Its wires pass to the box that stays,** with their rates and plans, and calls between the two are dropped. Two wires that now have the same ends and kind become one, with their rates added. If their plans differ, it's kept direct if either was, and otherwise direct.
- **The box that stays takes its place in each operation,** and is listed once. An operation that's left with one box stays.
- **A merge is refused** if an added rate would pass 1,000,000,000, or if the box that would go is pinned and the other is in a different service, counting the monolith. It's also refused if another tab has just removed either box.
- **A notice says what was merged, or why it wasn't.** A merge is one step for Undo. The old name isn't remembered, so pasting it again makes a new box.

### Finding a wire or a box

- **Add a wire, Boxes and Merge into list first what you've typed in full,** preferring the same case. Next come wires that have your words in the order typed, and then in any order. Among those, a wire to a box that you've named in full comes first.
- **Enter takes the first row,** except in these three cases, in which it takes only a row that you've moved to.
  1. Nothing is typed.
  2. What you typed is there already. That goes for part of a wire too, if it fits better than any that could be added. So if `Checkout calls Payments` is there, `Checkout calls Pay` doesn't add the opposite call.
  3. You typed in full something that the field can't take. In Add a wire, that's a wire of two other boxes, or a module's call to itself. In Merge into, it's the box's own name, or the name of a box of the other kind, in its own case, if none of this kind has that name.
- **The first row of Boxes does nothing in the first two cases.** With nothing typed, it says "Type a name, or choose a box". For a box that's there already, it says so, as in "Search (there already)".
- **The search in List all wires** also puts first what you've typed in full, and then your words in order, unless you've sorted by a column. Of equals, the busiest is first.

### Pasting wires

- **A line has four parts:** a module, then `calls`, `reads` or `writes`, then a name, and then a rate. Names are matched without regard to case or spacing.
- **Lines that name the same wire are added together,** and replace the rate that it had.
- **Tabs may set off all four parts of a line, or only its rate.** Without tabs, the last word is the rate, so `Cart calls Tax 1 200` names a box "Tax 1". A line that could be read in two ways, such as `Meter reads calls Billing 5`, needs tabs between all four.
- **A rate that's left blank after a tab is missing,** so `Cart calls Pricing 2` with a tab after it is refused. Other empty cells are ignored, as after a rate that a tab sets off, or between two tabs before it.
- **Tab types a tab in the dialog,** and Shift+Tab goes to the buttons.

### Saving, files and Undo

- **The sketch is kept in the browser,** and can be saved to a file. Browser tabs share the sketch, and one that has fallen behind doesn't save over newer work.
- **The last 200 changes can be undone,** until the page is reloaded or another tab changes the sketch.
- **The page asks before a blank sketch, the example or a file replaces yours.** You can replace it, save it to a file first and then replace it, or cancel, as Escape does. Undo still brings it back. The page doesn't ask if the sketch has no boxes, is the unchanged example or equals the new one, or if the file is refused. If another tab changes the sketch while it's asking, it asks again.
- **A damaged file is refused,** with a message that names the key, if it has an unknown key at any depth, or lacks one that the page always saves, or if its `next_id` is over 9,000,000,000,000,000,000. A wire may lack `plan`, as in older files, and is then direct.
- **A file is also refused** if it has a wire or an operation on a box that isn't there, a box in a service that isn't there, or a decoupled wire with both ends in one operation.
- **A sketch in the browser with any such damage can't be read.** The page then shows the example, and until your next change a notice lets you download that text. Its limit on `next_id` is 9,100,000,000,000,000,000, so that work on any file that opens outlasts a reload.
- **What the page saves opens again as it was, with one exception.** A file that's saved after its `next_id` has passed the limit for files is refused. That takes a file that was edited by hand to be at or near the limit, and then added to.

## What is proved, and what is only tested

`stet prove` proves the claims, for every sketch. `stet test` runs the tests, which need Chromium too. Three gaps apply to all the proofs:

- **The proofs cover what's worked out, and not the page that shows it.** It's only tested that the page and the Markdown print the answers for the current sketch, and that each button does what its row says. The notices, saving and Undo are only tested too.
- **Overlaps are proved of rectangles,** by the same test of overlap that the code uses. That test, and that what the browser draws fits its rectangle, are only tested.
- **No proof rules out a crash or a hang.**

### A card's totals

It's proved that a card's totals in and out are those of its members' crossing wires, and that its arrows add up to the same. Every arrow shows the total of the wires that it stands for, and is marked as cut just when they cross. Every wire has an arrow, unless it's inside a collapsed service.

It's only tested where arrows are drawn, and which are dashed or dotted.

### Overlaps

It's proved that no boundary's name and no rate overlaps a card. Nor does another card or a box that's shown, except during a drag.

It's only tested that cards are clear again once a drag ends, that marks and badges are clear of them too, that cards and labels stay near their usual places, and that rates keep apart. So is the rule that arrows, the pointer, Tab and the view go by where a card is drawn.

### The cuts

It's proved that the lists have just the wires that cross a boundary, the tables that several services write, with their writers, and the operations that are split. The canvas marks just those tables and those operations' boxes, unless a card hides them. The four figures are right.

The number on a table's badge, the list and the marks of circles, and narrowing the lists to one service are only tested.

### The order

It's proved that:

- Services share a step just when they're in one circle, however long, of wires that aren't decoupled.
- Every service that has a box is listed once, and never before one that it depends on. Only those that depend on the monolith come after it.
- A step names just the services that it depends on directly, and its work is just the events and copies that it's the first to cut.
- No step goes ahead of a smaller one that could have gone instead, or of a quieter one of its size, unless that other step is the monolith's. The rate that a step is chosen by is the total of the wires that it's the first to cut.

It's only tested how ties are settled, that a step prints the count and the total of those wires, and what traffic it lists between the services of a circle.

### Suggested moves

It's proved that:

- After a suggested move, any two boxes of an operation that shared a service still do, and every pinned box has the service and the position that it had.
- A move's boxes end up in the service that it names, and no other box, wire or operation changes.
- If a move of a box would help, one that's at least as good is suggested for that box. Every suggested move helps, and the best comes first. A move to the monolith counts only if it lowers the number of split operations.

The gains, costs and warnings on a move's row are only tested, including their numbers, such as "135/min less over the network". It's also only tested that the boxes land on free spots, that no box is offered twice, and which of two equal moves is offered.

### Plans, and opening a circle

It's proved that:

- No edit leaves a decoupled wire with both ends in one operation. Choosing a wire's plan changes nothing else.
- A circle's suggestion lists only direct wires between the circle's services, and no fixed one. Applying it decouples those, and changes no other wire, box, operation or service.
- The services then stay in a circle only where fixed wires alone make one, and just the fixed wires between such services are named. No listed wire could be left out.

It's only tested that a tie leaves every other plan alone, and that a plan outlasts a pasted rate, a reload, and a change from read to write. It's also only tested that a suggestion has the fewest wires and the least traffic for up to 10 services, and warns of a larger circle. So are the way that its ties are settled, the four figures that it promises, and the reason given for a fixed wire.

### Merges

It's proved that:

- The total of all rates falls by exactly the calls between the two boxes. Every other wire is passed on, even one at 0, and none is made up. Wires that become one have their rates added, and each plan is as the rules above say.
- One box goes. The other takes its place in each operation, gains its pin if it had one, and is otherwise the same. No other box changes, and a service goes only if it's empty.
- A merge of two boxes of one kind is refused just when a rate or a pin forbids it, and one that's refused changes nothing.

It's only tested which boxes are offered, which is selected, and what order an operation's boxes are left in.

### Pinned boxes

It's proved that no drag, loop, move or pasted list changes a pinned box's service, and nor does deleting anything else. If it's merged, the box that stays is pinned, in the same service. Tidy leaves it where it is, and changes nothing but positions. Removing a boundary changes nothing if it holds a pinned box, and otherwise returns its boxes to the monolith.

What drags, loops, lists and Tidy do otherwise is only tested, such as which service a dropped box joins.

### Everything else

It's proved that no edit leaves a wire or an operation on a box that isn't there, or a box in a service that isn't there. A file or a saved sketch is checked for the same each time it's read, and for a decoupled wire inside an operation.

The rest is only tested, including the search fields, the reading of pasted lines, the question before a sketch is replaced, and the other rules for saving and opening.

- rules/model.tests works out the figures and the steps that could go next, and tries every move and every set of wires that might open a circle, in a slow, plain way. The rules are compared with it on generated sketches. rules/merging.tests does the same for merges.
- read_back.tests opens 24 of those sketches in the page, compares the cards, arrows, marks, lists and Markdown with the model, and applies every move that's offered. In the 8 that have plans, it applies each circle's suggestion too.
- inspector/searching.tests types every wire and name into each field, among boxes whose names are parts of each other.
- app.tests follows [A first sketch](#a-first-sketch), step by step.
- Other page tests read back the example shop against answers worked out by hand, and try mistakes, interrupted drags, two tabs, full storage, a phone and random steps. The largest sketch that's tested has 400 boxes, 1,400 wires and 40 services.

## The code

| In site/src/ | What it holds |
|-|-|
| rules/ | These are the sketch, merges, ties, the cuts, the moves, the order and what opens a circle, with their claims. The order's claims are spelled out in order_claims.stet. The lemmas are in rules/proofs/, and those about cards are in drawing/proofs/. |
| drawing/, editing/ | These plain functions work out shapes, layout, the places of cards and labels, what each gesture does, what each search finds, and a typed rate. |
| words.stet, sentences/ | The first writes figures, names and wires. The second has the notices, and the text of a move or a step. |
| state/ | This has the saved sketch and its history, the selection, the pointer and the shortcuts. |
| canvas/, panel/, inspector/, dialogs/ | These are the views. |
| exchange/ | This has files and their checks, the question before replacing, pasted wires and the Markdown. |

The page's tests share their steps in driving.tests, and their sketches in rules/samples.tests. `stet release` writes the site to site/dist.

The page uses Stet's look, icons, panes, gestures, undo, data_table, code_view, uploads, dialog, toasts, tabs, menus, tooltips, shortcuts and combobox. It leaves extra/zoomable, which is for a picture that has edges, and uses extra/gestures, as that guide advises for a canvas that has none. The panel's findings are lists of buttons and not data tables, since each row is a sentence that picks out its boxes. The full list of wires is a data table.
