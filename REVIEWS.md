# Reviews

## 2027-01-08, at 523d8fe

One bug, in the lens of a few caves. Nothing that was saved was lost, and nothing panicked.

### Bug: in some caves, one of a ring's two grooves has no letter

**Input.** Open `?cave=990`, finish panel 4, and open the ring that's labelled "Examine crossing 6". To skip the tracing, run this in the console and reload:

    localStorage["journal/990"] = JSON.stringify({ cave: 990, tracing: { spots: [...Array(9000).keys()] }, read: [] })

**Right answer.** The glass has an A on the galloping horse's groove, and a B on the hind's. README.md says that the two animals are lettered "on their grooves' dots and on the answers". Other animals' grooves are in the glass too, so the dots are how she knows which two she's asked about.

**What it did.** The glass has two B dots and no A, though it offers "A Galloping horse" as an answer. Three of the 6,000 caves that were tried do this, and each was seen in the built page:

| Cave | Crossing | The groove with no dot |
|-|-|-|
| 990 | 6 | A, the galloping horse, which is the older |
| 1048 | 4 | A, the galloping horse, which is the right answer, in a glass full of other grooves |
| 999683 | 5 | A, the grazing mare, which is the older |

A slighter case is crossing 4 of cave 1374. The hind's lower left B is on the very edge of the stag's cut, and not on the hind's own groove.

### For the owner to decide

- **A friend's link can hide her own cave.** Trace in cave 3, open `?cave=19`, close the tab, and open the plain address. She's in a blank cave 19, as the ticket asks. Cave 3's work is kept, but nothing on the page says so or leads back. She has to remember its number and type it in the address.
- **A tangle can have no ring.** On panel 2 of cave 327, the stag and the bison have none, and the plan says "Not settled" for good. Of the 6,000 caves, 697 lack at least one ring. README.md names this gap.
- **With the storage full, she's told only once.** Dismiss the message, and nothing more shows that her tracing is unsaved. Following a link in that tab then loses it, unasked. A failure to note the cave that she's in isn't reported at all: after `?cave=1234`, the plain address gave the cave before.

### What was tried

- **Caves 1 to 3000 and 997001 to 1000000, outside a browser.** All were made without a panic. No groove shows head on, at least 95% of each animal shows in low light, and every drawing fits its frame. At each of the 35,283 rings, the dots and the two grooves' floors were checked. Crossing 4 of cave 1457 has other grooves close by, but can be read.
- **Links, in the built page in Chromium.** Signs, spaces, other scripts' digits, numbers that wrap at 32 and 64 bits, 3,000 leading zeros and a repeated `cave`. Subfolders and doubled slashes. Copying by mouse, touch and keyboard, over plain http and with the permission denied, each checked by pasting.
- **Saved work.** Back to a cached page after leaving its cave, and after leaving and returning. Tabs in one cave and in two, an earlier version's journal, storage that's full or blocked, and Enter held down on "Leave for a new cave".
- **The wall.** Tracing head on, one stroke across a tangle, a stroke that ends off the wall, lifting all four animals and putting them back, leaving with some lifted, the saved file, and the ticket's two phone sizes.

No other browser was tried, nor a real phone, nor moving between two real windows.

## 2027-01-08, second review, at 0c96697

One small bug, in wide windows. Nothing that was saved was lost, and nothing panicked. The code is as it was for the first review, so that review's bug is still open.

### Bug: in a wide window, walking to a panel leaves it in the dark

**Input.** In a new browser at 844x390, which is a phone on its side, open the page and press "Hold the torch to one side". Then press "Walk on" three times, or the sheets of panel 4.

**Right answer.** Panel 4 is under the torch, as it is after the same steps at 1280x800 or on an upright phone. SPEC.md has her carry the flame along the wall, and a test in stage.tests is named "walking on brings the next panel's animals under the torch".

**What it did.** The flame stops over panel 3 and lights that, while the sheets mark panel 4 as the one that she's at. Panel 4 is black, and "Walk on" has gone, so the lit tangle looks like the cave's last. The hint doesn't say that there's more in the dark. Tapping there brings the flame, and she can go on.

This is how much of the middle of each panel is black as she arrives, in cave 1. The middle is 500 by 420 cells, and black is a red level under 8 in 255.

| Window | Panel 1 | Panel 2 | Panel 3 | Panel 4 |
|-|-|-|-|-|
| 390x664 | 0% | 0% | 0% | 0% |
| 1280x800 | 0% | 0% | 0% | 1% |
| 1920x950 | 0% | 5% | 6% | 41% |
| 568x320 | 0% | 20% | 22% | 71% |
| 1366x650 | 0% | 27% | 28% | 84% |
| 844x390 | 0% | 45% | 44% | 100% |

In a finished cave at 844x390, the same steps and then Layers leave about half of the tangle unlit as she lifts its animals.

### For the owner to decide

- **A palm that lands first shuts out a pen.** With a touch resting on the wall, 21 pen strokes across the first horse traced nothing. Only the first pointer counts, on purpose.
- **A dark high-contrast theme hides drawings in the notebook.** With forced colors, the paper turns black and the inks stay dark. The galloping horse can barely be seen.
- **At 400% zoom, the notebook is mostly buttons.** At 320x256, its footer takes 142 of its 222 pixels, or 178 of 218 with a touch screen. That's smaller than any window that README.md promises.
- **The hint can send her to the flame when it's the slider that's wanted.** With the slider at 60, nearly all of the first horse can be seen, but going over every line brings its sheet to only 39%. The hint then speaks only of moving the flame. README.md names this gap, but not the hint.
- **The rings' names give away their order.** "Examine crossing 4", 5 and 6 go from the oldest cut to the newest, which a screen reader says before she has read any.
- **Some animals fit worse than on flat rock.** Seven of 3,000 did, the worst being the bison on panel 4 of cave 500172. README.md names this gap.

### What was tried

All but the first were in the built page, in headless Chromium.

- **Tracing caves 500001 to 500300, outside a browser,** with a mouse's reach and a small phone's. Every animal could be finished, though in five caves that took strokes from both ends of a line. On panel 4, 8% of exact strokes by mouse and 14% by finger took another animal.
- **The proved rules, in six caves,** against those caves made outside a browser: each sheet at four fifths and one point short, the wrong and the right answer at every ring, and which lifts are refused. All agreed.
- **Long use.** All of cave 54321 traced by touch, a phone turned in mid-stroke, and the browser quit and started again. Memory over 40 lifts and 25 caves. Windows shrunk to nothing and back.
- **Two things at once, or one twice.** A finger on the wall while the notebook opens, both mouse buttons, double taps on rings, Escape in a dialog over Layers, Escape three times, and a slider dragged out of the lens. A frozen tab that wakes after its cave was left and begun again.
- **The keyboard** through walking and the lens, and queries with escapes, broken escapes and empty parts.

No other browser was tried, nor a real phone, pen or screen reader.
