# Horses by Torchlight

Carry a flame along a cave wall where shallow engravings appear only in slanting light, and untangle the horses, deer and bison that are scratched over one another. Each cave has ten animals on four panels, and each panel is more tangled than the last.

It's a web page that draws on 2D canvases, written in Stet. Stet's pages are experimental, and this one has only been tried in Chromium.

    stet run --watch                  # serves it at http://127.0.0.1:8080
    stet prove --thorough
    stet test --thorough --scripts    # the page tests need Chromium

## How to use it

- **Light.** Drag the flame, or click the rock to send it there. The slider takes the light from head on to slanting. A groove hides when the light runs along it, so try several sides.
- **Trace.** Draw along any groove that you can see. A stroke keeps to one animal, and each animal's lines gather on its own sheet under the wall. Trace four fifths of one, and you get its whole, clean drawing.
- **Walk.** Use the arrows at the sides, the wheel or the sheets, or hold the flame at the edge of the view.
- **Look closer.** Once a panel is traced, rings mark its clearest crossings. Open one, and work out which groove was cut later.
- **Leave.** The notebook has your drawings, saves them as an SVG file, and leads on to a new cave. The browser keeps your tracing between visits.

With the keyboard's focus on the wall, the arrow keys move a cursor and Space is its button.

## The rules that it keeps

**Grooves show only through the way light meets the carved surface.** The wall is a grid of heights and stone colors, and that's all that the lighting is given. Your tracing is on a second canvas, which you can hide.

- Proved: carving changes no color, and lowers the rock by each groove's depth and nowhere else.
- Proved: a stroke adds just the points of its own animal that it passes and that count as showing in that light.
- Only tested: the lighting, what counts as passing and as showing, and the picture on the canvas. In eight caves, with the flame in five places at each panel, no groove shows head on, and at least 97% of each animal shows in low light.

**Each animal is placed where the rock best fits its back and shoulder.** The rock is made first. Each animal is given a panel and a build, and is tried all over that panel on a grid, at five tilts and facing both ways. Places that would put its back on an older animal's are left out.

- Proved: each animal of a panel gets one of the poses that were open to it, and none of the others scores higher.
- Only tested: which poses are open, that the score finds a boss for a shoulder and a ledge for a back, and that the cave uses the poses that were chosen.

**Every groove belongs to one animal, and later grooves always cut through earlier ones.**

- Proved: each cell of a groove belongs to the latest animal that dug there, and has the depth that that animal gave it. No groove is lost except to a later one.
- Proved: each point that can be traced lies in a cell that belongs to its own animal.
- Only tested: turning lines into cells, layering a cave's animals in the right order, and finding and magnifying crossings.

It's also proved that joining two tabs' tracings of a cave loses no point of either. Saving them, and all of the controls, are only tested.

## What's simplified

The light goes by each cell's slope, so a bulge darkens its own far side but throws no shadow on the rock beyond. There are six sketches, which are stretched, tilted and mirrored. Now and then an animal has no crossing that's clear enough to read, and so gets no ring.

A saved tracing names points by their positions in a cave's list. So a change to how caves are made needs a new key for the slot in visit.stet.

## The code

- site/src/rules has the rules, with no vars or views. Start at cave.stet, and then read light.stet and tracing.stet. The lighting runs as Wasm.
- site/src/drawing paints the canvases and writes SVG.
- site/src has the state (visit, walking, hands and keys), the frame loops and the views.

It uses Stet's look, icons, dialogs and toasts. It leaves extra/zoomable and extra/gestures, because a drag here traces or carries the torch and never pans, and the lens carves the rock afresh instead of enlarging a picture. It leaves widgets/shortcuts, because its keys are held, and aren't commands.
