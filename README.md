# Horses by Torchlight

This is a web page on which you explore an invented cave. Its wall looks blank head on, but slanting light picks out horses, deer and bison that are scratched over one another. You carry a flame along the wall, trace the grooves that you can see, and leave with a clean drawing of each animal. There are a million caves, and each has ten animals on four panels. Below, as in the code, the explorer is "she".

## Run it, and trace a first animal

The page is written in Stet, whose pages are experimental. It has only been tried in Chromium.

    stet run --watch

1. Open http://127.0.0.1:8080/?cave=1, and press "Hold the torch to one side". A galloping horse appears in the middle of the wall.
2. Hold the mouse's button down and draw along its back. Chalk stays on the groove, and the first sheet under the wall shows a percentage.
3. Draw along its other lines. A groove hides when the light runs along it, so click the bare rock above and to the right of the horse to send the flame there, and go over the lines that you missed.
4. Once you have four fifths of it, its sheet says "Galloping horse". Press "Notebook (1)" and then "Save the drawings" to get cave-1.svg.

There's more to do after that.

- **Move the light** by dragging the flame, and lower it with the slider. The Tracing switch hides your chalk.
- **Walk** with the arrows, the wheel or the sheets, or by holding the flame at the edge of the view.
- **Look closer** once a panel is finished. Rings then mark its clearest crossings, and each opens a lens that asks which groove was cut later.
- **Take a finished panel apart** with its Layers button, to see what lies under each animal.
- **Share a cave, or leave it,** from the notebook.
- **Use the keyboard** if you prefer. With the focus on the wall, the arrow keys move a cursor and Space is its button.

These commands check the project. The page tests need Chromium.

    stet prove --thorough
    stet test --thorough --scripts

## The rules, and how each is checked

What's proved holds for every cave and every tracing, though the proofs don't rule out a panic. The proofs are about site/src/rules, so how the page calls that code, and what it draws, are only tested. So is the fact that no panel has two animals of one kind, on which the lens, Layers, the captions and the plans rely.

### Each animal is placed where the rock best fits its back and shoulder

The rock is made first. Each animal is then tried all over its panel on a grid, at five tilts and facing both ways, wherever it keeps clear of older animals' backs.

It's **proved** that the panels have one, two, three and four animals, and that each is its kind's sketch, in the open pose that scores highest on the bare rock.

It's **only tested** which poses are open, how a pose lays out a sketch, and that the score finds a boss for a shoulder and a ledge for a back. That some pose is open is checked whenever a cave is made.

### Every groove belongs to one animal, and later grooves cut through earlier ones

It's **proved** that the wall has its bare rock's colors, and is lower only where an animal dug. Each cell of a groove has the depth that the latest animal there gave it, on the wall and in the lens, so no groove is lost except to a later one. The flint digs no further from its lines than half its width.

It's **only tested** that the flint digs all along a line, and how deeply.

### Grooves show only through the way light meets the carved surface

The lighting is given nothing but the wall's heights and colors, and her tracing is on a second canvas. The compiler checks that only visit.stet can make a cave, and that only the rules can fetch a sketch. visit.stet hands out just the rock, her sheets, the crossings and a lifted animal's back and shoulder, though nothing stops it from giving more.

It's **only tested** that the canvas has exactly the lighting's picture, and that nothing is drawn over an untraced groove. Head on, no groove shows, and the picture is within 3 levels in 255 of the bare rock's. In low light, at least 97% of each tested animal shows.

### She traces what shows, and leaves with a clean drawing of each animal

It's **proved** that:

- The points that can be traced are just those of an animal's lines where it was the last to dig.
- A stroke takes up an animal as soon as it passes one of its points that counts as showing. It keeps to that animal, and adds just such points.
- Each animal has one sheet, which has the whole drawing once four fifths of its traceable points are traced, and no sooner. Until then it has all that was traced, and bridges no gap. It adds only a tick at the start of each piece, so that a single point leaves a mark.

It's **only tested** what counts as passing and as showing, which animal a stroke takes in a tangle, and that the tick is short.

### The panel that she walks to is lit, in any window

The arrows, the sheets and Layers draw the flame in if it would be more than 420 cells from the panel's middle. The wheel, and a flame at the edge of the view, only carry it along. A wide view stops at each end of the wall, and she goes on to the panel that's there.

This is **only tested**. "Lit" means that at most 5% of the panel's middle 500 by 420 cells is black.

### One pointer works the wall at a time, and a resting hand never shuts out a pen

It's **proved** that a pen or a mouse counts unless another pen or mouse does, so it takes over from a finger. A finger counts just when nothing else is down, not even a palm that no longer counts. The moves and the lifting of a pointer that was ignored or taken over from do nothing.

It's **only tested**, with a mouse and fingers, that the wall goes by this and keeps what the finger had traced.

### A ring marks a crossing that can be read, even without seeing color

An animal has at most one ring, where it crosses the latest older animal that it crosses readably. The crossing has to carry a dot on both grooves. If it can't, it gives way only to another of the same two animals, because a saved journal knows a ring just by its newer animal. A right answer names both letters, and the notebook and the saved file have none.

It's **proved** that:

- The animal that a crossing calls newer really was cut later, and both are on its panel.
- Both grooves have a dot. Each dot is on a surviving point of its own animal, and its middle is more than a cell beyond every later cut.
- The two animals are A and then B in the order of their names, whichever was cut later. Each letter goes with its own animal's drawing and dots.

It's **only tested** that crossings are found where two grooves meet, that the lens shows that place, and that its dots and answers have the right letters, colors, order and words.

### Nothing gives away an animal's age until her read rings show it

Rings are numbered, and reached by Tab, panel by panel from left to right, with the higher first on a tie. Sheets go from left to right, and alphabetically on a tie, as do the drawings in the notebook and the saved file. Whatever Layers and the plans list is alphabetical, apart from "Oldest first".

In the notebook, a drawing's caption names the animal that its read ring shows under it. Each finished panel of two or more animals has a plan, there and in the saved file. Under it is a sentence for each read ring. Then comes the number of rings still to read, or else the whole order, or else each pair that the rings leave open. Inks mix where they cross, so that neither seems to lie on top.

It's **proved** that:

- The rules give the rings, the sheets, and a panel's animals and read rings in those orders.
- Layers and the plans know just a panel's kinds of animal, what its read rings show and how many are unread. They get that once it's finished, and no sooner.
- The open pairs are just those that no chain of read rings connects, and what's inferred from a chain holds in any order that fits the rings.
- A finished panel has a plan just when it has two animals or more, and the plan has its own drawings.

The captions and the words under a plan are **only tested**, the latter against a model that tries every order. So is the fact that a plan's animals lie as on the wall, and that nothing in the saved file overlaps or is cut off. That inks mix was only judged from pictures.

### Layers lifts animals as far as the rings allow, and never changes her saved work

It's **proved** that:

- Lift is refused just while the panel has an unread ring, or a ring shows an animal that's still on the wall cut over this one. It names the first such animal in the alphabet. Otherwise it lifts that animal alone, so either of an open pair may go first.
- "Put one back" undoes the latest lift. No animal is ever left lifted from under one that a read ring shows over it.
- The wall and the lens are as if only the remaining animals had been cut, in their true order.

The compiler checks that opening, lifting, putting back and closing never use the browser's storage. The rest is **only tested**:

- A lifted animal's chalk and rings go with it. The one lifted last leaves dashes along its back and round its shoulder, which the Tracing switch hides.
- Opening the list takes her to the panel's middle, and lowers the torch if she hasn't yet. While it's open, the hint and the Layers button go, nothing is traced, and the sheets, the notebook and the saved file stay as they were.
- Closing the list by its button or Escape, walking to another panel, reloading or changing caves puts everything back.

### A link leads to the same cave in every browser, and carries none of her work

A link such as `?cave=19` opens its cave at the first panel. With a value that isn't a cave's, the page opens as it would without the link, and says so. The rest of the query is ignored, and so is a second `cave`. If the browser won't copy a link, it's shown for her to select.

An address that has a `cave` follows her when she leaves, so that a reload stays in the new cave. A plain address stays plain, and opens the cave of the tab that she last opened, returned to or worked in.

It's **proved** that a value is accepted just when it's all digits from 0 to 9, with any leading zeros, and is from 1 to 1000000. A copied link is the page's address, then `?cave=` and a number that's read back as the same cave, and nothing more.

The rest is **only tested**, including that the page's address has no query or fragment, and that a cave is the same in Chromium as outside a browser. It was checked by hand that the built page calls none of the browser's sines, powers or logarithms, whose last digits differ between browsers.

### Her work is kept until she chooses to leave its cave

Each cave has its own journal, so following a link loses nothing that's saved, and two tabs can be in different caves. Her work is saved after every event. If it can't be, she's told once, and not again until a save has worked.

"Leave for a new cave" asks first if there's anything to lose, and wipes that cave's journal alone. She goes on to the next number and finds whatever she has done there, and other tabs in the cave that she left go with her. Cave 1000000 has no such button.

Under "Your other caves", the notebook links to each other cave that has tracing saved, by any tab or earlier version, lowest number first. With no such cave there's no heading, and the saved file has no such list. While a tab has unsaved work, these links open another tab. A journal that can't be read isn't listed, and is put aside when its cave is opened.

It's **proved** that:

- Each cave's journal has its own key, which gives its number back, and takes in nothing from another cave's.
- Joining two tabs' journals keeps every traced point and read ring, and adds none. If she left the cave in between, just the later journal is kept.
- Leaving loses nothing unless the page says that she has agreed. If she has, or has nothing to lose, it wipes the journal and gives the next number. It does nothing in the last cave, or if another tab left while she was deciding.
- Of the journals that are found, the list has just the other caves with tracing, in order.

The compiler checks that only shelf.stet uses the browser's storage, that only saving.stet uses shelf.stet, and that only the notebook calls `leave_cave`. Saving, loading, finding journals, keeping up with other tabs, and that she has agreed only once she presses Leave, are **only tested**.

### Old saved work and sent links keep their meaning

Earlier versions kept a single journal, under the key `journal`. It's joined with its cave's own journal and is never written.

A journal names points by their positions in a cave's list. So changing how caves are made needs a new `key_prefix`, and would break every link that has been sent. This is **only tested**, by the fingerprints in rules/journal.tests and rules/link.tests.

### The page fits windows from 568 by 320 and 320 by 568 upward

These rules are **only tested**.

- The title is whole or absent, and goes only in a window that's short and narrow. Layers is clear of the welcome's words, and "Tracing" ends at least 8 pixels inside the window.
- All of the lens is in view, before and after an answer, and its glass is at least 176 pixels wide.
- All of the Layers list is in view, beside the wall or under it in an upright window. It hides no ring, and the wall keeps at least half of its room.
- The notebook doesn't scroll sideways. The link's button and its answer are in view, and each other cave's link can be reached.
- Even in smaller windows, the question's Leave button never overlaps "Leave for a new cave", so pressing twice in one place loses nothing.

## Limits and open gaps

- The light goes by each cell's slope, so a bulge throws no shadow on the rock beyond it. There are just six sketches, which are stretched, tilted and mirrored.
- A faint groove may need lower light before it can be traced, even when it can be made out. With the slider at 60, the hint speaks only of moving the flame, and not of lowering the light.
- In a dense tangle, a stroke along one animal sometimes takes up another.
- About one animal in 400 fits its best place no better than it would fit flat rock.
- In about one cave in eight, some newer animal has no ring, and she can't learn what it was cut over. A whole tangle can have none, and then its plan says "Not settled" for good.
- In a small glass, a dot's rim can touch a later cut.
- With forced colors, the galloping horse can barely be seen, and the plans' keys lose their colors.
- In a window smaller than those above, the lens may have to be scrolled. At 320 by 256, the notebook's footer hides most of its drawings.
- A finished cave takes about 25 KB, so a browser has room for about 200. Saving a stroke takes no longer with that many, but the notebook takes about a third of a second to open.
- With the storage full, opening a friend's link in that tab loses what's unsaved. Once she has dismissed the warning, nothing else shows that her work is unsaved, and a failure to note the cave that she's in isn't reported.
- A lift takes about a tenth of a second, or up to half a second on a slow processor.
- No real phone, pen or screen reader has been tried.

## The code

**site/src/rules** has the rules, with no vars or views. Start at cave.stet, and then read light.stet, which runs as Wasm, and tracing.stet. crossings.stet chooses the rings, dots.stet places their dots, and close_up.stet carves what the lens shows. evidence.stet has what read rings show, layers.stet takes a panel apart, explorer.stet has her place, view and torch, and journal.stet has what's saved.

**site/src/drawing** paints the canvases and writes SVG.

**site/src** has the state and the views, which app.stet puts together and site/style.css styles.

- visit.stet makes the cave and traces it.
- saving.stet holds this tab's journal and keeps it in step with other tabs. shelf.stet reads and writes the browser's storage for it, and address.stet has the link.
- chalk.stet holds the Tracing switch and the flare, walking.stet the explorer, and lifting.stet what's lifted.
- hands.stet and keys.stet take the pointer and the keyboard, and frames.stet draws each frame.

package.stet says which file may use what. Tests lie beside what they test, and share the helpers in playing.tests and rules/helpers.tests.

The page uses Stet's look, icons, dialogs and toasts. It leaves extra/zoomable and extra/gestures, because a drag here never pans, and the lens carves the rock afresh instead of enlarging a picture. It leaves widgets/shortcuts, because its keys are held and aren't commands. The Layers list isn't a dialog's Sheet or a menu's Popover, because one would shut her off from the wall and the other would close when she touched it.
