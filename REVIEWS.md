# Reviews

Every bug below has since been fixed, and every question settled. README.md says what holds today.

## 2027-01-08, of b72bada

Two bugs were found, both in how a drag becomes a stroke. No proved rule was seen to fail. A point is
meters along and up.

### What was tried

The built page was driven in Chromium, by mouse and by touch, in windows from 320 to 1,920 pixels wide.

- The ticket's eight cases, a join made twice, and a cut on a magnified plate.
- 1,459 random strokes, of which 109 were joins. After each, the report's first page of stretches, the
  piers' places, the slopes and the rails that must stay were compared with a separate model, and the
  keystones with the caption. Nothing differed, and nothing panicked.
- In throwaway tests, 30,000 cuts mended along a slope, and ramps drawn to a line's end in both
  directions. Each cut was mended to about the stroke's own accuracy, and no ramp made a hook.
- Undo and Redo, earlier drawings, two tabs, a damaged save, a full store, a ride, dark mode, a report
  of three pages, and a stroke that crosses the plate 150 times.

### Bugs

**1. On a page that's scrolled down, the plate jumps during a stroke. So a level drag builds a hump,
and Rub out takes a line that was never aimed at.**

- *Input.* Open the page for the first time on a tablet of 820 by 1,180, and scroll to the bottom, where
  nine tenths of the plate still shows. With Track, put a finger on (15, 60), and take two seconds to
  drag it level across the screen to (225, 60).
- *Right answer.* A level track at 60 m, which the same drag gives when the page isn't scrolled.
  README.md says that tracks follow the stroke.
- *What it did.* The page scrolled by itself, from 226 pixels to 64 and then to 172, while the finger
  was down. The saved track is a hump from 78 to 109 m high. With a mouse at 1,280 by 800, on "Through
  the peaks" scrolled 300 pixels, a level drag at 40 m gave rails from 40 to 57 m.
- *With Rub out.* At 1,920 by 1,080, open "Through the peaks", and draw tracks from (0, 30) to
  (239, 30) and from (100, 50) to (150, 50). Choose Rub out, scroll to the bottom, and drag level from
  (110, 30) to (140, 30). Only line 1 should go, as it does when the page isn't scrolled. Both went,
  though line 2 is 20 m away. Undo can take such a stroke back, until a reload.

**2. A stroke that runs off the side of the plate bends what was drawn on it.**

- *Input.* On a blank plate, drag Track in a straight line from (200, 100) through the left edge at
  (0, 50), and let go at (-30, 42.5), which is over the tools.
- *Right answer.* A straight track that leaves the plate at 50 m, as it does if the brush is lifted at
  the edge. The stroke was straight, and README.md says that ground and tracks follow it.
- *What it did.* The last 20 m or so bend down to one in two, and leave the plate at 44.9 m. A stroke
  that's level at 60 m all across the plate, and drifts down to 40 m only once it's outside, gives rails
  that sag over their last 40 m, to 47.1 m.
- *With other tools.* Ground from (100, 20) straight to (-30, 85) gets a spike at the edge, 85 m high
  where the stroke crossed at 70. On a line at 60 m, Alter from (100, 60) straight to (-30, 86) ends in
  a hook, at 84.3 m where the stroke crossed at 80.

### For the owner to decide

- **Looking at an earlier drawing can lose another for good.** Make six drawings, A to F, each on a new
  plate, so that F is on the plate and the other five are listed. Open "5 drawings ago", which is A, and
  go back by "Your last drawing". B has left the list, with no warning, and after a reload it's gone. F
  is both on the plate and in the list. That fits "the last five that another plate replaced", but
  nothing new was drawn. Should the drawing on the plate use up one of the five places?
- **Lines that overlap may not join, and nothing says why.** This is README.md's "A join never costs
  rails that must stay", which departs from the ticket. Draw tracks from (0, 60) to (130, 60) and from
  (100, 61) to (239, 61), and Alter from (120, 60) to (180, 61). The stroke finishes on line 2, but
  leaves two lines and a girder, much as the ticket complained. A near miss leads there too: after
  case 2's stroke to (180, 71), a second try from (170, 70) to (200, 60) leaves two lines, two girders
  and a balloon. Should these join, or be explained?

## 2027-01-08, of ef4dc65

This looked where the review above didn't. The code is the same, so that review's bugs are still open.
Two more were found, each a relative of one of those. No proved rule was seen to fail.

### What was tried

The built page was driven in Chromium, by mouse, touch and keys.

- Strokes in tall windows, strokes that leave a magnified plate, pinches, a second mouse button, and a
  phone on its side.
- Shortcuts in an open menu, in capitals, on a Russian layout and after Undo is disabled. Zooming and
  Undo during a ride, sorting the report, forced colors, and the print opened as a file.
- Storage that's blocked or has no room for the earlier drawings, a damaged list of them, Back after
  another tab's change, and another tab's new plate during a stroke.
- Six lines through 30 peaks, with 126 tunnels. A new track took 0.3 s at most, and memory stayed level
  in half a minute's ride.
- In throwaway tests, 27,818 strokes of Alter each gave just the mirror image on a mirrored plate, and
  29,877 that lengthened a line were followed to within 2.2 m. 1,500 plates, of 25 strokes with any of
  the six brushes, were printed and given signboards with no panic.

### Bugs

**1. Rub out goes on working outside the frame, and takes lines that it never touched on the screen.**

- *Input.* At 1,400 by 900, on a blank plate, draw tracks from (0, 60) to (40, 60) and from (70, 60) to
  (170, 60). Press Zoom in once, which shows from 60 to 180 m, so line 1 is out of sight. With Rub out,
  drag left from (100, 60), and let go 155 pixels past the frame, over the tools.
- *Right answer.* Only line 2 goes, as it does if the brush is lifted just inside the frame. README.md
  says that Rub out takes just the tracks that it touches, and line 1 was never on the screen.
- *What it did.* Both went, with no message. Undo brings them back, until a reload.
- *Not magnified.* Draw tracks from (0, 30) to (100, 30) and from (0, 90) to (100, 90). Drag Rub out from
  (50, 30) off the plate to (-10, 30), and on up over the tools to (-30, 95). Both went, though the
  pointer never came within 25 m of line 2. So the earlier bug 2 can lose a line, as well as bend one.

**2. In a tall window that isn't scrolled, the plate changes size during a stroke, so a level drag isn't
level.**

- *Input.* Open the page for the first time at 960 by 1,100, with scrollbars that take up room. With
  Track, put the mouse on (15, 30), and take two seconds to drag it level across the screen to (225, 30).
- *Right answer.* A level track of 211 m at 30 m, which the same drag gives at 960 by 950. README.md says
  that tracks follow the stroke.
- *What it did.* A scrollbar appeared while the button was down, and the plate shrank from 686 to 671
  pixels. The track sinks to 27.65 m, and is 225 m long, running on to the plate's edge.
- *Elsewhere.* On "Through the peaks", the same drag at 25 m gets a hump of 2.4 m at 960 by 1,080, and
  one of 1.6 m at 1,280 by 1,240. Unlike in the earlier bug 1, the page never scrolls.

### For the owner to decide

- **A pinch draws, unless Look is in hand.** On a phone, pinching the first screen doesn't zoom, and
  replaced the sample's line with a track of 41 m. With Cut, it took 41 m out of the line. A second
  finger is ignored on purpose. Should one that lands at once drop the stroke?
- **Ground that's drawn in a river shows nothing, and says nothing.** On "The estuary", draw Ground from
  (106, 19) by (119, 70) to (132, 19), as an island for a pier. No island appears, and the girder stays.
  But a hill of 67 m is saved, and when the river is rubbed out, the line tunnels through it. Should
  that stroke be explained?
- **Space draws after a stroke by the mouse.** Draw Ground by mouse, and press Space twice to scroll to
  the report. The page stays put, and a spire 100 m high is built at 20 m, where the keyboard's brush
  waits. Should Space scroll until that brush has been shown?
- **One bad entry hides all the earlier drawings, with no notice.** With two listed, one rail of one was
  made too steep by hand. Both left the menu, and the next new plate set the list aside. No brush was
  seen to make such a save. Should this get a notice, as an unreadable drawing does?
