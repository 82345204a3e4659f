# Reviews

## 2027-01-08, of b72bada

Two bugs were found, both in how a drag becomes a stroke. No proved rule was seen to fail. A point is
meters along and up.

### What was tried

The built page was driven in Chromium, by mouse and by touch, in windows from 320 to 1,920 pixels wide.

- The ticket's eight cases, a join made twice, and a cut on a magnified plate.
- 1,459 random strokes, of which 109 were joins. After each, the report's first page of stretches, the
  piers' places, the slopes and the rails that must stay were compared with a separate model, and the
  keystones with the caption. Nothing differed, and nothing panicked.
- In throwaway tests, 30,000 cuts mended along a slope, and ramps drawn to a line's end in both
  directions. Each cut was mended to about the stroke's own accuracy, and no ramp made a hook.
- Undo and Redo, earlier drawings, two tabs, a damaged save, a full store, a ride, dark mode, a report
  of three pages, and a stroke that crosses the plate 150 times.

### Bugs

**1. On a page that's scrolled down, the plate jumps during a stroke. So a level drag builds a hump,
and Rub out takes a line that was never aimed at.**

- *Input.* Open the page for the first time on a tablet of 820 by 1,180, and scroll to the bottom, where
  nine tenths of the plate still shows. With Track, put a finger on (15, 60), and take two seconds to
  drag it level across the screen to (225, 60).
- *Right answer.* A level track at 60 m, which the same drag gives when the page isn't scrolled.
  README.md says that tracks follow the stroke.
- *What it did.* The page scrolled by itself, from 226 pixels to 64 and then to 172, while the finger
  was down. The saved track is a hump from 78 to 109 m high. With a mouse at 1,280 by 800, on "Through
  the peaks" scrolled 300 pixels, a level drag at 40 m gave rails from 40 to 57 m.
- *With Rub out.* At 1,920 by 1,080, open "Through the peaks", and draw tracks from (0, 30) to
  (239, 30) and from (100, 50) to (150, 50). Choose Rub out, scroll to the bottom, and drag level from
  (110, 30) to (140, 30). Only line 1 should go, as it does when the page isn't scrolled. Both went,
  though line 2 is 20 m away. Undo can take such a stroke back, until a reload.

**2. A stroke that runs off the side of the plate bends what was drawn on it.**

- *Input.* On a blank plate, drag Track in a straight line from (200, 100) through the left edge at
  (0, 50), and let go at (-30, 42.5), which is over the tools.
- *Right answer.* A straight track that leaves the plate at 50 m, as it does if the brush is lifted at
  the edge. The stroke was straight, and README.md says that ground and tracks follow it.
- *What it did.* The last 20 m or so bend down to one in two, and leave the plate at 44.9 m. A stroke
  that's level at 60 m all across the plate, and drifts down to 40 m only once it's outside, gives rails
  that sag over their last 40 m, to 47.1 m.
- *With other tools.* Ground from (100, 20) straight to (-30, 85) gets a spike at the edge, 85 m high
  where the stroke crossed at 70. On a line at 60 m, Alter from (100, 60) straight to (-30, 86) ends in
  a hook, at 84.3 m where the stroke crossed at 80.

### For the owner to decide

- **Looking at an earlier drawing can lose another for good.** Make six drawings, A to F, each on a new
  plate, so that F is on the plate and the other five are listed. Open "5 drawings ago", which is A, and
  go back by "Your last drawing". B has left the list, with no warning, and after a reload it's gone. F
  is both on the plate and in the list. That fits "the last five that another plate replaced", but
  nothing new was drawn. Should the drawing on the plate use up one of the five places?
- **Lines that overlap may not join, and nothing says why.** This is README.md's "A join never costs
  rails that must stay", which departs from the ticket. Draw tracks from (0, 60) to (130, 60) and from
  (100, 61) to (239, 61), and Alter from (120, 60) to (180, 61). The stroke finishes on line 2, but
  leaves two lines and a girder, much as the ticket complained. A near miss leads there too: after
  case 2's stroke to (180, 71), a second try from (170, 70) to (200, 60) leaves two lines, two girders
  and a balloon. Should these join, or be explained?
