# Horses by Torchlight

Carry a flame along a cave wall where shallow engravings appear only in slanting light, and untangle the horses, deer and bison that are scratched over one another. Each cave has ten animals on four panels, and each panel is more tangled than the last.

It's a web page that draws on 2D canvases, written in Stet. Stet's pages are experimental, and this one has only been tried in Chromium.

    stet run --watch                  # serves it at http://127.0.0.1:8080
    stet prove --thorough
    stet test --thorough --scripts    # the page tests need Chromium

## How to use it

- **Light.** Drag the flame, or click the rock to send it there. The slider takes the light from head on to slanting. A groove hides when the light runs along it, so try several sides.
- **Trace.** Draw along any groove that you can see. A stroke keeps to one animal, and each animal's lines gather on its own sheet under the wall. Trace four fifths of one, and you get its whole, clean drawing.
- **Walk.** Use the arrows at the sides, the wheel or the sheets, or hold the flame at the edge of the view. The flame comes with you.
- **Look closer.** Once a panel is traced, rings mark its clearest crossings. Open one, and work out which groove was cut later. The two animals are lettered A and B, on their grooves' dots and on the answers.
- **Take it apart.** A finished panel has a Layers button. Once its rings are read, lift its animals off one by one, to see what lies under each and the rock that it was fitted to.
- **Leave.** The notebook has your drawings and a plan of each finished tangle, saves them as an SVG file, and leads on to a new cave, or back to any other that you have traced in. The browser keeps your tracing as you draw, and between visits.
- **Share.** Open the notebook, press "Copy a link to this cave", and send that to a friend. If the browser won't copy, the link is shown for you to select. It's the page's address with a query such as `?cave=19`, and any number from 1 to 1000000 leads to a cave.

With the keyboard's focus on the wall, the arrow keys move a cursor and Space is its button.

## The rules that it keeps

What's proved holds for every cave and every tracing, though the proofs don't rule out a panic. They're about the code in site/src/rules. How the page calls that code, and what it draws, are only tested. So is the fact that no panel has two animals of one kind, which the lens, Layers and the plans all rely on.

**Grooves show only through the way light meets the carved surface.** The wall is a grid of heights and stone colors, and that's all that the lighting is given. Your tracing is on a second canvas, which you can hide.

A groove can be traced only where it counts as showing, so a faint one may need lower light first, even when it can be made out. With the slider at 59, most of the first horse can be seen, and about a quarter of it can be traced.

- Proved: a cave's wall has its bare rock's colors. It's lower only where an animal dug, by the depth of the groove there.
- Proved: a stroke adds just the points of its own animal that it passes and that count as showing in that light. It takes up an animal as soon as it passes such a point, and keeps to it.
- Checked by the compiler: only visit.stet can make a cave, and no file outside the rules can fetch a sketch. visit.stet gives the code that draws just the rock, your sheets, the crossings and a lifted animal's back and shoulder, but nothing stops it from giving more.
- Only tested: the lighting, what counts as passing and as showing, and which animal a stroke takes in a tangle. In eight caves, with the flame in five places at each panel, no groove shows head on, and at least 97% of each animal shows in low light. In two caves, a picture taken head on is within 3 levels in 255 of the bare rock's, and what counts as showing stands out in the picture.
- Only tested, at sample points in the first cave: the rock's canvas has exactly the lighting's picture, and nothing is drawn over a groove that hasn't been traced.

**The panel that she walks to is lit, in any window.** The arrows, the sheets and Layers bring the flame to the panel. She holds it as she did before, but draws it in if it would be more than 420 cells from the panel's middle. The wheel, and a flame at the edge of the view, only carry it along. A wide view stops at each end of the wall, and she goes on to the panel that's there.

- Only tested: at most 5% of the 500 by 420 cells in the middle of the panel is black. That's on flat stone after moves and windows that are drawn at random, on three caves' rock with the flame left in each corner, and on the page in four wide windows.

**One pointer works the wall at a time, and a resting hand never shuts out a pen.** A pen or a mouse that presses takes over from a finger, whose tracing is kept. A finger that lands while anything else is down on the wall is ignored, even if that's a palm which no longer counts.

- Proved: a pen or a mouse counts unless another pen or mouse does, and a finger counts just when nothing else is down. The moves and the lifting of one that was ignored or taken over from don't count.
- Only tested, with a mouse and fingers: that the wall goes by this, and keeps what the finger traced. A simulated pen was tried by hand in Chromium.

**Each animal is placed where the rock best fits its back and shoulder.** The rock is made first. Each animal is given a panel and a build, and is tried all over that panel on a grid, at five tilts and facing both ways.

"Best fits" means the best place that keeps clear of older animals' backs. Now and then that's a poor fit: in 300 caves, 7 of the 3,000 animals fit no better than on flat rock.

- Proved: a cave's panels have one, two, three and four animals. Each is its kind's sketch, in one of the poses that the older ones on its panel left open, and none of the others scores higher on that cave's bare rock.
- Only tested: which poses are open, how a pose lays a sketch on the wall, and that the score finds a boss for a shoulder and a ledge for a back.
- Checked at run time, and tested: that some pose is always open. If none were, making the cave would panic.

**Every groove belongs to one animal, and later grooves always cut through earlier ones.**

A ring is offered only where the crossing is clear enough to read, and can carry a letter on both grooves, so some newer animals have none. That happens in about one cave in eight, and then she can't learn what that animal was cut over. A crossing that can't carry both letters gives way only to another of the same two animals, so that a ring which she read in an earlier version never tells her of a different pair.

- Proved: each cell of a groove has the depth that the latest animal to dig there gave it, both on a cave's wall and in the lens. No groove is lost except to a later one.
- Proved: the points that can be traced are just those points of each animal's lines where it was the last to dig.
- Proved: the flint digs no further from its lines than half its width.
- Proved: the animal that a crossing calls newer really was cut later than the other, and both are on its panel.
- Proved: each dot is on a point of its own animal's line that no later one has cut away, and its middle is more than a cell beyond the edge of every later animal's cut. In a small glass its rim can still reach one.
- Only tested: that the flint digs all along a line, and how deeply; that crossings are found, and are where two grooves meet; and that the lens shows that place, with the dots where they belong.

**The lens can be read without seeing color, and its letters give nothing away.** Its two animals are A and B, in the alphabetical order of their names, and A's answer comes first. A right answer names both letters. The notebook and the saved file have none.

- Proved: the two animals are lettered A and then B, in the order of their names. Each letter goes with its own animal's drawing, and with its own groove's dots.
- Proved: the letters and their order would be just the same had the other animal been cut later.
- Proved: at every ring, both grooves have at least one dot to carry their letter.
- Only tested: the words of a right answer.
- Only tested, at every ring of two caves: that each dot shows the letter and color of the animal whose groove it's on, that so does that animal's answer, and that the answers are drawn in that order.
- Only tested, at every ring of four crowded caves: that the glass shows both letters, each well inside its own animal's cut.
- Only tested, in 63 windows from 568 by 320 and 320 by 568 upward: all of the lens is in view without scrolling, before and after an answer, and the glass is at least 176 pixels wide. A smaller window may have to be scrolled.

**No numbering or order on the page gives away which animal is older, until her read rings show it.** Rings are numbered, and reached by Tab, panel by panel from left to right, with the higher first on a tie. Sheets go from left to right, and alphabetically on a tie, and so do the drawings in the notebook and the saved file.

- Proved: the rules give the rings and the sheets in those orders.
- Only tested: that the page and the saved file keep to them, that they're the same whichever animals are older, and that a ring which was read under its old number is still read.

**Layers and the plans tell all that her read rings show about the order, and nothing more.** Whatever they list goes alphabetically, apart from "Oldest first".

Lift is refused while the panel has an unread ring, and then while a ring shows an animal that's still on the wall cut over this one. Where the rings leave two animals' order open, either may go first. "Put one back" restores the one that was lifted last.

Each finished panel of two or more animals has a plan, in the notebook and in the saved file. Under it is a sentence for each ring that she has read. Then comes the number of rings still to read, or else the whole order, or else each pair that the rings leave open. Where two inks cross they mix, so that neither seems to lie on top.

- Proved: what they know of a panel's order is just its kinds of animal, what each read ring there shows, and how many rings are unread. They get that once the panel is finished, and no sooner, in alphabetical order.
- Proved: Lift is refused in just those two cases, and names the first in the alphabet of the animals that cover this one. Otherwise it lifts that animal alone. Putting one back undoes the latest lift. Neither leaves an animal lifted from under one that a read ring shows over it.
- Proved: the pairs that are left open are just those that no chain of read rings connects, and what's inferred from a chain holds in any order that fits the rings.
- Proved: a finished panel has a plan if it has two animals or more, and the plan has that panel's drawings, in alphabetical order.
- Only tested, for every order of up to four animals and every set of rings that they could have: the words under a plan, including "Oldest first", against a model that tries every order. A panel can be cleared in just the orders that its rings allow.
- Only tested: that a plan's animals lie as on the wall, and that the notebook's plans fit a small phone. In 20 caves nothing in the saved file overlaps or is cut off, going by a generous guess at the width of its words. That inks mix was only judged from pictures.

**Whatever is lifted, the rock is as if only the remaining animals had been cut, in their true order.** That goes for the lens too. A lifted animal's chalk and rings go with it, and the one lifted last leaves dashes along its back and round its shoulder, which the Tracing switch hides.

- Proved: the wall with animals lifted is the cave's bare rock, with just the others cut into it, oldest first. The lens has just those others too.
- Only tested: that the page shows that wall and that lens, lit like any other rock, and the chalk, rings and dashes.
- Measured by hand: a lift takes about a tenth of a second, and under half a second with the processor slowed four times.

**Lifting and putting back never change her saved work.** Nothing is traced while the list is open. Closing it, walking to another panel, reloading or changing caves puts everything back.

The list goes beside the wall, or under it in an upright window, so that it hides no ring. The wall keeps at least half of its room, and she steps to the middle of the panel. The hint and the Layers button go while it's open, and opening it lowers the torch if she hasn't yet. Escape closes it.

- Checked by the compiler: opening, lifting, putting back and closing never use the browser's storage.
- Only tested: that nothing is traced, that everything goes back, and that the sheets, the notebook and the saved file stay as they were.
- Only tested, in 51 windows from 568 by 320 and 320 by 568 upward, with and without a touch screen: all of the list is in view, and the wall keeps half of its room.

**She leaves with a clean drawing of each animal.**

- Proved: there's one sheet for each animal. It has the whole drawing once four fifths of that animal's traceable points are traced, and no sooner.
- Proved: until then it has all that was traced of its own animal, and never bridges a gap. It adds only a tick at the start of each piece, so that a single point leaves a mark.
- Only tested: that the tick is short, and drawing the sheets on the page, in the notebook and in the saved file.

**A cave's link leads to the same rock and the same animals in every browser, and carries nothing of what its sender has traced or read.**

A link opens its cave at the first panel. Its number is in the digits 0 to 9 alone, with any leading zeros. With any other value the page opens as it would without the link, and says so. The rest of the query is ignored, and so is a second `cave`. A copied link has no fragment.

If the address has a `cave`, it follows her when she leaves, so that a reload stays in the new cave. A plain address stays plain, so that a bookmark of it finds her wherever she was last. That's the cave of the tab that she last opened, returned to or worked in.

- Proved: the value of `cave` is accepted just when it's all digits and is from 1 to 1000000, and it then gives that number.
- Proved: a link is the address that the page supplies, then `?cave=` and a number that's read back as the same cave, and nothing more.
- Only tested: reading the query, the message, which cave she was last in, and that the address supplied has no query or fragment. A browser that won't copy is played by a fake in the tests, and was tried by hand in Chromium.
- Only tested: that a cave is the same wherever it's made. Cave 19's first horse, and its rock at sample points, are the same in Chromium as outside a browser. A test in rules/link.tests holds two caves' walls to their fingerprints, since changing how caves are made would break every link that has been sent.
- Checked by hand: the built page calls none of the browser's sines, powers or logarithms, whose last digits differ between browsers.
- Only tested, at 568 by 320 and 320 by 568: the link's button and its answer are in view, and the notebook doesn't scroll sideways.
- Only tested, in 46 windows from those sizes upward, with and without a touch screen: the title is whole or absent, Layers is clear of the welcome's words, and "Tracing" ends at least 8 pixels inside the window. The title goes only in a window that's short and narrow.

**Her work is kept until she chooses to leave its cave.**

Following a link isn't leaving. Each cave has its own journal, so what she did in one is still there when a link brings her back, and two tabs can be in different caves.

Under "Your other caves", the notebook links to each other cave that has any of her tracing saved, lowest number first. That includes other tabs' work and earlier versions', but not a journal that can't be read. With no such cave there's no heading, and the saved file has no such list. While a tab has work that couldn't be saved, these links open another tab, so that it isn't lost.

"Leave for a new cave" asks first if there's anything to lose, and wipes the journal of that cave alone. She goes on to the next number, and finds whatever she has already done there. Other tabs in the cave that she left go with her. Cave 1000000 has no such button.

- Proved: no two caves' journals are saved under the same key, and one cave's journal takes in nothing from another's.
- Proved: joining two tabs' journals of a cave keeps every point that either traced and every crossing that either read, and adds none. If she has left that cave in between, just the later journal is kept.
- Proved: leaving loses no traced point and no crossing that was read, unless the page says that she has agreed.
- Proved: if she has agreed, or has nothing to lose, leaving wipes that cave's journal and gives the next number. It does nothing in cave 1000000, or if the journal shows that another tab left the cave while she was deciding.
- Proved: a journal's key gives its cave's number back. Of the journals that are found, "Your other caves" has just those with tracing, apart from the cave that she's in, and in order.
- Only tested: finding those journals, keeping up with other tabs, and following a link. With 40 links on a small phone, each can be reached, and the notebook doesn't scroll sideways.
- Checked by the compiler: only visit.stet uses the browser's storage, and only the notebook can call its `leave_cave`.
- Only tested: that her work is saved after every event, unless the storage is full; loading it, with two tabs at once, in one cave or in two; that following a link, or leaving for a cave that she has begun, wipes nothing there; that the one journal which earlier versions saved still opens; and that the page says she has agreed only after she presses Leave.
- Only tested, in 54 windows with four sizes of notebook: the question's Leave button never overlaps "Leave for a new cave", so pressing that twice in one place loses nothing.
- Only tested, in four caves: a saved journal still names the same points. It names them by their positions in a cave's list, so a change to how caves are made needs a new `key_prefix`. A test in rules/journal.tests holds each key to its caves' fingerprints.
- Measured by hand: a finished cave takes about 25 KB until she leaves it, so a browser has room for about 200. She's told the first time that her work can't be saved, and not again until a save has worked. Saving a stroke takes no longer with 190 of them kept, though opening the notebook then takes about a third of a second.

## What's simplified

The light goes by each cell's slope, so a bulge darkens its own far side but throws no shadow on the rock beyond. There are six sketches, which are stretched, tilted and mirrored.

## The code

- site/src/rules has the rules, with no vars or views. Start at cave.stet, and then read light.stet and tracing.stet. evidence.stet has what the rings show, and layers.stet takes a panel apart. The lighting runs as Wasm.
- site/src/drawing paints the canvases and writes SVG.
- site/src has the state (visit, address, walking, lifting, hands and keys), the frame loops and the views.

It uses Stet's look, icons, dialogs and toasts. It leaves extra/zoomable and extra/gestures, because a drag here traces or carries the torch and never pans, and the lens carves the rock afresh instead of enlarging a picture. It leaves widgets/shortcuts, because its keys are held, and aren't commands. The Layers list isn't a dialog's Sheet or a menu's Popover, because one would shut her off from the wall and the other would close when she touched it.
