# Reviews

## 2027-01-08, at 523d8fe

One bug, in the lens of a few caves. Nothing that was saved was lost, and nothing panicked.

### Bug: in some caves, one of a ring's two grooves has no letter

**Input.** Open `?cave=990`, finish panel 4, and open the ring that's labelled "Examine crossing 6". To skip the tracing, run this in the console and reload:

    localStorage["journal/990"] = JSON.stringify({ cave: 990, tracing: { spots: [...Array(9000).keys()] }, read: [] })

**Right answer.** The glass has an A on the galloping horse's groove, and a B on the hind's. README.md says that the two animals are lettered "on their grooves' dots and on the answers". Other animals' grooves are in the glass too, so the dots are how she knows which two she's asked about.

**What it did.** The glass has two B dots and no A, though it offers "A Galloping horse" as an answer. Three of the 6,000 caves that were tried do this, and each was seen in the built page:

| Cave | Crossing | The groove with no dot |
|-|-|-|
| 990 | 6 | A, the galloping horse, which is the older |
| 1048 | 4 | A, the galloping horse, which is the right answer, in a glass full of other grooves |
| 999683 | 5 | A, the grazing mare, which is the older |

A slighter case is crossing 4 of cave 1374. The hind's lower left B is on the very edge of the stag's cut, and not on the hind's own groove.

### For the owner to decide

- **A friend's link can hide her own cave.** Trace in cave 3, open `?cave=19`, close the tab, and open the plain address. She's in a blank cave 19, as the ticket asks. Cave 3's work is kept, but nothing on the page says so or leads back. She has to remember its number and type it in the address.
- **A tangle can have no ring.** On panel 2 of cave 327, the stag and the bison have none, and the plan says "Not settled" for good. Of the 6,000 caves, 697 lack at least one ring. README.md names this gap.
- **With the storage full, she's told only once.** Dismiss the message, and nothing more shows that her tracing is unsaved. Following a link in that tab then loses it, unasked. A failure to note the cave that she's in isn't reported at all: after `?cave=1234`, the plain address gave the cave before.

### What was tried

- **Caves 1 to 3000 and 997001 to 1000000, outside a browser.** All were made without a panic. No groove shows head on, at least 95% of each animal shows in low light, and every drawing fits its frame. At each of the 35,283 rings, the dots and the two grooves' floors were checked. Crossing 4 of cave 1457 has other grooves close by, but can be read.
- **Links, in the built page in Chromium.** Signs, spaces, other scripts' digits, numbers that wrap at 32 and 64 bits, 3,000 leading zeros and a repeated `cave`. Subfolders and doubled slashes. Copying by mouse, touch and keyboard, over plain http and with the permission denied, each checked by pasting.
- **Saved work.** Back to a cached page after leaving its cave, and after leaving and returning. Tabs in one cave and in two, an earlier version's journal, storage that's full or blocked, and Enter held down on "Leave for a new cave".
- **The wall.** Tracing head on, one stroke across a tangle, a stroke that ends off the wall, lifting all four animals and putting them back, leaving with some lifted, the saved file, and the ticket's two phone sizes.

No other browser was tried, nor a real phone, nor moving between two real windows.
