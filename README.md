# Viaducts Above the Clouds

This is a web page for anyone who loves old railways. You draw a valley and a line across the sky, and
the page builds the stone arches that carry a tram along it. It chooses where the piers stand, tunnels
through hills, and draws every stone in the manner of an engraving.

The page is HTML and SVG, written in Stet. Stet's pages are experimental, and this one has been tried
only in Chromium.

## Starting it

You need Stet, and Node 22.15 or later. Run this in the project's folder, and then open the address
that it prints.

    stet run --watch

## Building a viaduct

The picture is called the plate. It's 240 m wide and 135 m high, and you draw on it by choosing a tool
and dragging. The works are built as you go, and the caption and the report below say what they are.

1. Choose **New plate**, and then **A blank plate**. That menu also has four samples.
2. With **Ground**, drag a deep valley across the plate.
3. With **River**, drag from one bank to the other at the bottom of the valley.
4. With **Track**, drag from one hilltop to the other. The viaduct rises, and a tram sets off along it.

No two hands draw alike, so here is an example for the keyboard, which always comes out the same.

1. Reload the page. Choose **New plate**, **A blank plate** and **Track**.
2. Press Tab six times. A small red ring appears on the plate, and that's the brush.
3. Press Space to lower it, the right arrow 12 times, and Space to lift it. The caption reads
   "61 meters of tramway, with 12 arches in 4 tiers".
4. Press R for River. Then press Space, the left arrow five times, and Space. No pier can stand in the
   water, so the caption now reads "61 meters of tramway, with 8 arches in 4 tiers and 1 iron girder".

**Alter** reshapes, lengthens or joins a line that's built, and **Cut** takes a part out of one.
**Rub out** takes away a track or a river. **Look** pans and zooms, and **Ride along** follows the tram
of the line with the highest number. **Save a print** downloads the picture as an SVG file. Each change
can be undone, and your drawings are kept in the browser. The keys are listed at the foot of the page.

## What is proved, and what is only tested

It's **proved** that every scene gets a plan, with no panic or endless loop. In that plan, every meter
of track is exactly one of tunnel, embankment or span. No pier stands in water or blocks a lower tram,
a gap that's too wide for stone gets iron, and each arch has an odd number of stones. It's also proved
that drawing ground or a river moves no track, and that Alter and Cut change no rails more than 10 m
to either side of the stroke.

The proofs begin with a pointer's moves and a frame that have already been measured on the plate. They
end before anything is drawn: at the plan, where a pier is a position and an arch is four numbers, and
at the choice of a tunnel's materials and a ring's stones. They don't say that the prices make a
handsome bridge.

What comes before and after is **only tested**. That includes measuring the plate and holding it still,
the keys, the shape that a stroke gives to ground or rails, the picture, the tram, zooming, Undo and
saving. So is that neither the brushes nor the engraver panics.

The sections below give the rules by subject, and say which are proved and which are only tested.

## The brushes

These are **proved**.

- **Tracks.** There are at most six lines. Each is at least 10 m long, and no steeper than one in two.
- **Refusals.** Ground and River are never refused, and Track only if the line would be too short or a
  seventh. A refused stroke changes nothing, with any brush.
- **Your work stays.** Ground, River and Track each leave alone what the other two drew. A new track
  keeps the earlier ones, unless they're a sample's, which would leave no place for its piers.
- **Samples.** A stroke of Track, Alter or Cut that's allowed makes the drawing yours, even if it leaves
  the rails where they were. No stroke turns it back into a sample.
- **River** floods every meter that its stroke crosses, and dries none.
- **Rub out** leaves the ground, and takes just the tracks that it touches. It reaches 3 m above and
  below the rails, and 3 m past each end.

These are **only tested**.

- Ground and tracks follow the stroke. A track is smoothed, and an end within 10 m of a hill or of the
  edge is carried on to it.
- Ground is never drawn lower than 6 m. If it's drawn in a river, it shows only once the river is gone.
- A river is no wider than its stroke, or than 5 m for a dab.
- If Rub out touches no track, it takes just the rivers that are engraved within 3 m of it.
- The page says why a stroke was refused.
- Track's hint mentions Alter once a line is your own, and not on a sample.

## Altering and cutting

Rails *must stay* if they're more than 10 m to the left or right of the stroke. These are **proved**.

- **What stays.** Neither tool moves or removes rails that must stay. Both leave alone the ground, the
  rivers and every line that's neither taken nor joined.
- **Taking a line.** Both tools take the line whose rails are nearest, in a straight line, to where the
  stroke begins. Of two as near, that's the higher number.
- **Cut** removes the meters that the stroke crosses, at any height. It leaves each side that's at least
  10 m long, at its old height, and nothing else of that line. So a cut end is never carried on.
- **Alter** leaves one unbroken line, which covers the stroke, the taken line and any that it joins. An
  end grows, across any gap, only if the stroke went past it, and then to at most 10 m beyond the stroke.
- **Joining.** If Alter finishes past an end of its line, it joins the line whose facing end is nearest
  to the finish, within 10 m. If there's none, it joins the line whose rails are nearest, within 10 m,
  of those that reach further that way than its own. Of two as near, that's the higher number. Where
  the two had the very same rails, one set is left.
- **A join never costs rails that must stay.** If the other line runs back more than 10 m behind the
  stroke, other than along the taken line's very rails, a join would remove that part of it. So the
  stroke only lengthens its line, and no other is joined instead. There's no message. To join such
  overlapping lines, start further back, or cut that part away first.
- **Numbers** run from 1 with no gap. A joined line takes the smaller number, the right piece of a split
  line takes the next one, and the other lines keep their order. In every rule, the smaller number is
  the earlier line.
- **Refusals.** A stroke goes ahead unless one of these applies, and the first that does is given: no
  line is within 10 m; the stroke crosses under 5 m, or a cut would take nothing; no slope of one in two
  could link the rails that must stay on the two sides of a join; a split would make a seventh line.

A model that shares no code with the two tools checks those rules again, on 200 crowded plates. Within
10 m of Alter's stroke, the proofs say only that a tram can climb the rails. So these are **only
tested**, by examples.

- **Following.** The rails follow the stroke, smoothed as a new track is, and an end that grows is
  carried on as a new track's is. They give way only where the stroke is too steep, or ends too far
  above or below the rails that must stay. They go no higher or lower than the stroke and the old rails.
- **Easing.** They're eased into the old rails within 10 m on either side, and where the two meet at an
  angle, the corner is rounded on both sides. A join eases into the taken line behind the stroke, and
  the other line beyond it. Where the other line runs on a little behind the taken one, the joined line
  covers that at the taken line's slope.
- **The last meters.** Where a line ends within 10 m of the stroke, its last meters keep their old
  slope, raised or lowered with that end of the stroke, as far as the other rules allow. So they level
  off where that slope would overshoot. After a stroke that's too steep, they go on toward the height of
  its end, as far as one in two allows.
- **The highlight.** The taken line is highlighted until the brush is lifted. That follows the line as
  it's changed, so it covers both pieces of a split, and all of a join.

## The frame, the pointer and the keys

The frame is the opening that the plate is seen through, magnified or not. It includes any part that's
scrolled out of the window, so Rub out works there. These are **proved** of each move of a pointer.

- **Left or right of the frame,** no brush draws. A move adds to a stroke only in columns that the frame
  shows, and one that's wholly to one side adds nothing. After any other move, Ground, River, Track,
  Alter or Cut is in the pointer's column, or at the side that it crossed, and is from 2 to 128 m up.
- **Rub out** works only inside the frame. A move that's wholly above or below it adds nothing either.

These are **only tested**.

- **A stroke lies along the pointer's path.** It runs to the very point where the pointer crossed a
  side, and goes on from where it comes back. Rub out works right up to all four edges, and touches
  nothing between where the pointer left and where it came back. Straight above or below the frame, any
  other brush is held at that edge. Letting go outside finishes the stroke, and its ends are carried on
  as usual. The tests follow 60 paths that wander in and out of the frame, at three magnifications.
- **The plate keeps its place and size** while a brush is down, in any window, however far it's
  scrolled. The works, the caption and the report follow the brush, but the page keeps its height, and
  nothing scrolls or zooms it. If the window itself changes and moves the plate, a drag is dropped. The
  tests try every brush in six windows, and the wheel, the keys and the zoom buttons.
- **The keyboard's brush** reaches everywhere. Space lowers it whenever the plate has the focus. It
  holds the plate still too, until Space, Escape or Tab ends its stroke, except that a magnified view
  moves to keep it in sight.
- **A pinch draws nothing.** If a second finger lands on the plate before the first has ever been 20
  pixels from where it landed, the stroke is dropped, and the page says "Choose Look to pinch and zoom."
  No finger draws until all of that pinch's have been lifted. A second finger that lands any later is
  ignored, so a pinch that starts that late still draws. The tests use up to three fingers.

Real scrollbars, a zoom or a scroll that's still gliding, moves that a busy page hears as one, and a
drag beyond the window's edge were only tried by hand.

## The works

The valley is planned a meter at a time. These are **proved** of every plan.

- **Ground.** It's the ground that was drawn, except that a river cuts its banks back in a fixed curve,
  for 18 m at most. Water is level, and half a meter under its lower bank, or at the bottom of the plate
  if that's nearer.
- **Lower lines.** Of two lines over the same meter, exactly one is the lower. At exactly one height,
  that's the one with the smaller number. The other's piers, arches and embankments keep out of its
  tram's way.
- **Stretches.** Every meter of track is in exactly one, and neighbors differ in kind. It's a tunnel if
  the rails are under the ground or the water, an embankment if they're at most 4 m above dry ground
  with no lower track in the way, and otherwise a span.
- **Piers.** None stands in water or within 3 m of it. For the same 3 m on each side, it's clear of
  every lower track and of the 6 m that a tram needs above that. It may stand over a deeper tunnel.
- **Bays.** Every meter of a span is in exactly one bay, and one pier stands wherever two bays meet.
  Where a track ends in a span, it has a pier if one can stand there. If not, its last girder hangs from
  a balloon, except at the edge of the plate, where it's taken to rest on something beyond. There are no
  other piers or balloons.
- **Stone or iron.** A bay is stone just when it's at most 25 m wide, has a pier or the land at each
  end, and has room above any water or lower tram for an arch to rise a quarter of its opening.
  Otherwise it's an iron girder, and no row of arches could take its place, even with a pier for every
  3 m. "The land" is any embankment or tunnel.
- **Cost.** No other set of piers is cheaper. A pier costs 36, and 4 for each meter of its height. A bay
  costs the square of its width in meters, and iron adds 3,000, and 200 a meter.
- **Arches.** Each has an odd number of stones, and rises by a quarter to a half of its opening. The
  opening is narrower than its bay, and at least 1.9 m under the rails. Every arch, in any tier, springs
  at least 90 cm above the water and above a lower tram's headroom.
- **Tiers.** A stone bay has a second tier if the 47 m under its top arch are clear of ground, water and
  trams, and another for each 20 m after that. It may gain them sooner. The second is 15 to 35 m under
  the top one, the rest are 20 m apart, and all of these are above the ground.

It's **only tested** that no row of arches could replace a girder even with piers closer than 3 m. A
model that shares no code with the planner checks that, and the cost, on 200 rough sites and 200 where
tracks share a height.

These rules allow some odd sights.

- Lines may cross and crowd, and none is refused for it. One's girder, parapet or tunnel may be in the
  other's way, and their trams pass through each other.
- A line above a long open one is all iron, since all the lines are in one plane and there's no place
  for its piers.
- A track may dive into a river, and is a tunnel there. So a girder may end at a tube in midstream.

## The picture

These rules change only how things look, on the page and in the print. Two of them are **proved**.

- **An arch's ring** is divided into just the planned number of stones. That counts the whole ring,
  though a hillside may hide its foot.
- **A tunnel** is iron in a river's columns, and stone elsewhere, or bare rock if it's under 4 m long. A
  mouth gets an iron collar if a portal, which is 3 m wide, would reach a river's columns. Otherwise it
  gets a stone portal, unless the tunnel is under 4 m long.

The rest are **only tested**, mostly by reading the print back. The page is tested to have the print's
layers in the same order.

- **It shows what was planned,** and so do the caption and the report. The page plans the scene that it
  shows. The stones on each side of every keystone are counted in all four samples and in 40 scribbles.
  In the scribbles, each arch, pier, girder, balloon, embankment and tunnel is also measured against the
  plan. On 200 rough sites, 200 tight ones and 200 where tracks share a height, no corner of a pier, an
  arch or an embankment touches the water or is in a lower tram's way.
- **Ironwork.** For rails up to 128 m, which is as high as a brush goes, every girder and balloon is
  whole on the plate. A bow is lowered, a tether is shortened to as little as 1 m, and then a balloon
  shrinks, each only as far as is needed. A balloon also shrinks to clear a side of the plate. One
  that's been reduced is printed in front of the mist. A girder has no bow where another line is close
  above it, and that includes a later line at its own height.
- **Tunnels.** Each is cut open to show its tram, and no fir, hatching or ripple shows through it. Its
  iron part is a riveted tube, and its stone part is lined.
- **Heaps.** Wherever dry ground doesn't cover a tunnel's roof, which is 5.4 m above its rails, about a
  meter of earth does. The heap runs into the hill, ends at a portal or a river, and slopes down past
  the end of a track. It's behind every line's works and tram.
- **Knolls.** A tunnel under 4 m long has no lining or heap. Its dry part is a knoll of rock with the
  bore through it. By a river, it has a tube and collars as any other does.
- **Mist.** None hides a portal or a collar. A line's own mist lies where it first comes into the open,
  so that its tram climbs out of it, and is moved clear of the mouth if there's room.
- **Signboards.** With two or more lines, each has its number on a board, on a post over its middle. A
  board moves along, or hangs below, to keep off other lines, tunnel mouths and balloons where there's
  room. Every board is whole on the plate, in front of the mist, clear of the others and readable on a
  phone. It's smaller on a wide plate. They're measured in 200 valleys, and with six lines in one corner.
- **The print** has no boards and no highlight.
- **On a phone** 390 pixels wide, all seven tools fit, and a row of the report takes three lines at most.

## Saving

The drawing is saved in the browser's local storage. A browser that's killed may lose its last minute of
strokes. Undo and saving are **only tested**, and that includes a tab that has missed another's save.

A save is **checked each time it's read**. It needs 240 columns of ground and at most six tracks, all on
the plate, with none too short or too steep. Otherwise the page opens its first sample, and says so at
each opening until the next change sets the save aside. The notice stays until then, unless it's
dismissed. Any other save is opened, and the proofs cover its plan. That includes a harmless one that no
brush could make, such as one with a river 1 m wide.

## Earlier drawings

**New plate** also lists the last drawings that other plates replaced. These are **proved** of the list.

- At most five are listed. The one on the plate isn't, and takes none of the five places.
- A drawing that gives way to another plate is listed first.
- Another is dropped only if all five places are taken and the new plate isn't from the list. So a
  sample or a blank plate may push the oldest off, but opening a listed drawing loses none.

That the page keeps and saves the list is **only tested**, with looks at earlier drawings among changes,
Undo, Redo and reloads. So are these.

- Undo and Redo of a new plate list the drawing that they take off it, as opening one does. Undoing or
  redoing a look loses none, even across a reload. But where that brings back a sample or a blank plate,
  and there are six drawings by then, the oldest is pushed off.
- A change to an earlier drawing lists the original again, which may push the oldest off too.
- If the browser has room to save an earlier drawing on the plate, but none to keep the one that's
  there, the page says so and leaves that one.
- One unreadable earlier drawing hides the whole list, with no notice.

## The code

    stet test       # many of the page's tests need Chromium
    stet prove
    stet release    # writes the site to site/dist

The code is in site/src.

| Where | What it does |
|-|-|
| rules/ | Paints a scene and plans its works. It has no vars or views, and holds the proofs. |
| engraving/ | Turns a plan into SVG paths, and asks rules/tunnel.stet what a tunnel is made of. sheets.stet has the order of the layers. |
| studio.stet | Holds the tool in hand and the stroke that's under way. |
| changes.stet | Holds the finished scene, its save and Undo. Every change goes through `make`. |
| earlier.stet | Saves the earlier drawings, as rules/earlier.stet says. |
| preview.stet | Adds the stroke to the scene, and gives the plan that the page shows. |
| surface.stet | Passes events to nib.stet, which is the keyboard's brush, and to pointer.stet. |
| drag.stet, pinch.stet | Follow one pointer, and several fingers. measuring.stet places a pixel on the plate, and rules/frame.stet turns the moves into a stroke. |
| easel.stet | Holds the page and the zoom still while a brush is down. |
| spyglass.stet, traffic.stet | Zoom or ride along, and keep the trams' time. |
| app.stet, plate.stet, pencil.stet, toolbar.stet, report.stet | Draw the page. keys.stet has its shortcuts. |

In rules/, start with `Scene.plan` in scene.stet, whose claims lead to `is_worn_from` in valley.stet,
and the `is_sound` functions in line.stet and bridge.stet. thrift.stet says what the cheapest bridge is,
and reworking.stet what Alter and Cut must do, which taking.stet, altering.stet and cutting.stet carry
out. The spec functions and the models in spacing.tests and rework_model.tests repeat the program's
numbers on purpose, so that one slip can't change both.

Each subject's page tests are in one file, such as earlier.tests, pinch.tests, print.tests or
phone.tests. They draw with hand.tests, and read the page with readback.tests. Tests that need no page
are beside their modules, and share rules/sketches.tests, rules/sites.tests and engraving/picture.tests.

The page uses Stet's look, icons, menus, toasts, shortcuts, data table, zoomable frame and undo. It
leaves out tooltips, since each of its own buttons has a label, and the tool's hint has to show on a
touch screen too. It doesn't use extra/gestures for the brush, since that gives pans and pinches, and a
stroke needs one pointer's whole path. On a phone, style.css packs the data table's cards into fewer
lines.
