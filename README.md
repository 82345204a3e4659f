# Viaducts Above the Clouds

Draw a valley and a line across the sky, and the brush builds the stone arches that carry a tram
along it. The page is HTML and SVG, written in Stet. Stet's pages are experimental, and this one has
been tried only in Chromium.

    stet run --watch    # serves the page, and needs Node 22.15 or later
    stet test           # many of the page's tests need Chromium
    stet prove
    stet release        # writes the site to site/dist

## Using it

Drag across the plate with **Ground**, **River** or **Track**, and the works are built as you go.
**Alter** reshapes, lengthens or joins a line that's built, and **Cut** takes a part out of one.
**Rub out** takes away a track or a river. **Look** pans and zooms, and **Ride along** follows the
tram of the line with the highest number. **New plate** has four samples and a blank, and **Save a
print** downloads the picture as an SVG file. Each change can be undone, and the drawing is kept in
the browser. So are the last five that another plate replaced, which **New plate** lists too. The keys
are listed at the foot of the page.

Opening an earlier drawing, or undoing or redoing that, loses none of them, even across a reload. The
one on the plate isn't listed, and takes none of the five places. The one that left it last is listed
first. A sample or a blank plate may push the oldest off. So may a change to an earlier drawing, since
the original is then listed again. If the browser has room to save an earlier drawing on the plate, but
none to keep the one that's there, the page says so and leaves that one.

## Drawing

- **The plate keeps its place and size** while a brush is down, in any window, however far it's
  scrolled. The works, the caption and the report follow the brush, but the page keeps its height, and
  nothing scrolls or zooms it. Only the keyboard's brush moves a magnified view, to stay in sight. If
  the window itself changes and moves the plate, a drag is dropped.
- **Left or right of the frame,** magnified or not, Ground, River, Track, Alter and Cut draw nothing. The
  stroke runs to the very point where the pointer crossed, and goes on from where it comes back.
  Straight above or below the frame, the brush is held at that edge, and within 2 to 128 m. Letting go
  outside finishes the stroke, and its ends are carried on as usual.
- **Rub out** works only along the pointer's path inside the frame, right up to its edges. If the
  pointer leaves and comes back elsewhere, nothing between those two places is touched. The frame
  includes any part that's scrolled out of the window, so Rub out works there.
- **Ground** is never drawn lower than 6 m.
- **A pinch draws nothing.** If a second finger lands on the plate before the first has ever been 20
  pixels from where it landed, the stroke is dropped, and the page says "Choose Look to pinch and zoom."
  No finger draws until all of that pinch's have been lifted.

## Altering and cutting

- **Taking a line.** Both tools take the line whose rails are nearest, in a straight line, to where the
  stroke begins. Of two as near, that's the higher number. It's highlighted until the brush is lifted.
- **Alter.** The rails follow the stroke, smoothed as a new track is, and are eased into the old rails
  within 10 m on either side. They give way where the stroke is too steep, or ends too far above or
  below the rails that must stay. Past an end the line grows, across any gap, and that end is carried
  on to a hill or the edge as a new track's is. Where a line ends within 10 m of the stroke, its last
  meters keep their old slope, raised or lowered with that end of the stroke, as far as the other rules
  allow.
- **Joining.** If Alter finishes past an end of its line, it joins the line whose facing end is nearest
  to the finish, within 10 m. If there's none, it joins the line whose rails are nearest, within 10 m,
  of those that reach further that way than its own. Of two as near, that's the higher number. The two
  become one, with the smaller number. The rails ease into the taken line behind the stroke and the
  other line beyond it, and grow if the stroke passes the other's far end.
- **A join never costs rails that must stay.** If the other line runs back more than 10 m behind the
  stroke, other than along the taken line's very rails, a join would remove that part of it. So the
  stroke joins nothing, and only lengthens its line. To join them, start further back, or cut that
  part away first.
- **Cut** removes the meters that the stroke crosses, at any height, and any piece that's left shorter
  than 10 m. A cut end is never carried on. The right piece of a split line takes the next number.
- **Numbers** run from 1 with no gap, and the other lines keep their order. In every rule, the smaller
  number is the earlier line.
- **Refusals.** The first that applies is shown, and nothing changes: no line is within 10 m; the stroke
  crosses under 5 m, or a cut would take nothing; no slope of one in two could link the rails that must
  stay on the two sides of a join; a split would make a seventh line.
- Changing a sample's line makes the drawing yours, so your next track keeps its lines.
- Neither tool moves or removes rails more than 10 m to the left or right of the stroke. Both leave
  alone the ground, the rivers and every line that's neither taken nor joined.
- **Signboards.** With two or more lines, each has its number on a board beside it. Every board is whole
  on the plate, in front of the mist, clear of the others and readable on a phone. The print has no
  boards and no highlight.
- On a phone 390 pixels wide, all seven tools fit, and a row of the report takes three lines at most.

"The rules" below says which of these are proved, and which are only tested.

## The rules

The valley is 240 m wide and is planned a meter at a time. It's **proved** that every scene gets a
plan, with no panic or endless loop, and that the plan keeps these rules.

- **Ground.** It's the ground that was drawn, except that a river cuts its banks back in a fixed
  curve, for 18 m at most. Water is level, and half a meter under its lower bank, or at the bottom of
  the plate if that's nearer.
- **Lower lines.** Of two lines over the same meter, exactly one is the lower. At exactly one height,
  that's the one with the smaller number. The other's piers, arches and embankments keep out of its
  tram's way.
- **Stretches.** Every meter of track is in exactly one, and neighbors differ in kind. It's a tunnel
  if the rails are under the ground or the water, an embankment if they're at most 4 m above dry
  ground with no lower track in the way, and otherwise a span.
- **Piers.** None stands in water or within 3 m of it. For the same 3 m on each side, it's clear of
  every lower track and of the 6 m that a tram needs above that. It may stand over a deeper tunnel.
- **Bays.** Every meter of a span is in exactly one bay, and one pier stands wherever two bays meet.
  Where a track ends in a span, it has a pier if one can stand there. If not, it has a balloon, except
  at the edge of the plate. There are no other piers or balloons.
- **Stone or iron.** A bay is stone just when it's at most 25 m wide, has a pier or the land at each
  end, and has room above any water or lower tram for an arch to rise a quarter of its opening.
  Otherwise it's an iron girder, and no row of arches could take its place, even with a pier for every
  3 m.
- **Cost.** No other set of piers is cheaper. A pier costs 36, and 4 for each meter of its height. A
  bay costs the square of its width in meters, and iron adds 3,000, and 200 a meter.
- **Arches.** Each has an odd number of stones, and rises by a quarter to a half of its opening. The
  opening is narrower than its bay, and at least 1.9 m under the rails. Every arch, in any tier,
  springs at least 90 cm above the water and above a lower tram's headroom.
- **Tiers.** A stone bay has a second tier if the 47 m under its top arch are clear of ground, water
  and trams, and another for each 20 m after that. It may gain them sooner. The second is 15 to 35 m
  under the top one, the rest are 20 m apart, and all of these are above the ground.

These are **proved** too.

- **Tracks.** Every one is at least 10 m long, and no steeper than one in two.
- **Refusals.** Ground and River are never refused, and Track only if the line would be too short or a
  seventh. Alter and Cut give the first refusal that applies under "Altering and cutting", and
  otherwise go ahead. A refused stroke changes nothing.
- **Your work stays.** Ground, River and Track each leave alone what the other two drew. A new track
  keeps the earlier ones, unless they're a sample's. Track, Alter and Cut make the drawing yours, and
  no stroke turns it back into a sample.
- **River** floods every meter that its stroke crosses, and dries none.
- **Rub out** leaves the ground, and takes just the tracks that it touches. It reaches 3 m above and
  below the rails, and 3 m past each end.
- **Which line.** Alter and Cut take the nearest line, and Alter chooses the line to join, just as
  "Altering and cutting" says.
- **Cut** leaves each side of the cut that's at least 10 m long, at its old height, and nothing else of
  that line.
- **Alter** leaves one unbroken line, which covers the stroke, the taken line and any that it joins. An
  end grows only if the stroke went past it, and then to at most 10 m beyond the stroke.
- **What Alter and Cut leave alone.** The ground, the rivers and the other lines stay as they were, and
  the lines are numbered as above. Rails more than 10 m to the left or right of the stroke stay too.
  Where two joined lines had the very same rails, one set is left.
- **Tunnels** are iron in a river's columns, and stone elsewhere, or bare rock if they're under 4 m
  long. A mouth gets an iron collar if a portal would reach a river's columns. Otherwise it gets a
  portal, unless the tunnel is under 4 m long.
- **An arch's ring** is divided into just the planned number of stones.
- **The frame.** A pointer's move adds to a stroke only in columns that the frame shows. For Rub out
  that's inside the frame, and for the other brushes from 2 to 128 m up. A move that's wholly to one
  side of the frame adds nothing, and nor does one of Rub out's that's wholly above or below it. After
  any other move, a brush that draws is in the pointer's column, or at the side that it crossed.
- **Earlier drawings.** At most five are listed, and never the one on the plate. A drawing that gives
  way to another plate is listed first. Another is dropped only if all five places are taken and the
  new plate isn't from the list, so opening a listed one drops none.

### Where the proofs stop

They begin with a frame and a pointer's moves that have already been measured on the plate. Measuring
them, holding the plate still and turning the keys into a stroke are only tested. So is that a stroke
lies along the pointer's path, and meets a side at the height where that crossed. The proofs about
earlier drawings are about the list alone, and that the page keeps and saves it is only tested.

They end before anything is drawn: at the plan, where a pier is a position and an arch is four numbers,
and at the choice of a tunnel's materials and a ring's stones. They don't say that the prices make a
handsome bridge. Only piers, arches and embankments are kept out of a lower tram's way. "The land" at
the end of a bay is any embankment or tunnel, so a girder may end at a tube in midstream. "Limits" below
says what else that allows.

These are **only tested**.

- The picture shows what was planned. The stones on each side of every keystone are counted in all
  four samples and in 40 scribbles. In the scribbles, each arch, pier, girder, balloon, embankment
  and tunnel is also measured against the plan. On 200 rough sites, 200 tight ones and 200 where
  tracks share a height, no corner of a pier, an arch or an embankment touches the water or is in a
  lower tram's way.
- No row of arches could replace a girder even with piers closer than 3 m. A model that shares no
  code with the planner checks that, and the cost, on the rough sites and the shared ones.
- The caption, the report and the print agree with the plan, and the page plans the scene it shows.
- The plate stays still, with every brush in six windows, and through the wheel, the keys and the zoom
  buttons. A stroke is the pointer's path as "Drawing" says, on 60 paths that wander in and out of the
  frame, at three magnifications. A pinch changes nothing, with up to three fingers. Real scrollbars, a
  zoom or a scroll that's still gliding, and moves that a busy page hears as one were only tried by hand.
- Ground and tracks follow the stroke, and a river is no wider than its stroke, or than 5 m for a dab.
- Within 10 m of Alter's stroke, the proofs say only that a tram can climb the rails. That they follow
  the stroke, ease into the old rails, keep their slope in a line's last meters and are carried on to a
  hill or the edge is tested by examples. A model that shares no code with the two tools checks the rest
  again, on 200 crowded plates.
- The highlight, the signboards and the page's fit on a phone. The boards are measured in 200 valleys,
  and with six lines in one corner.
- An eraser that touches no track takes just the rivers that are engraved within 3 m of it.
- Neither the brushes nor the engraver panics.
- The tram, zooming, the keys, Undo and saving. That includes looks at earlier drawings among changes,
  Undo, Redo and reloads, the notice of an unreadable save, a tab that has missed another's save, and
  that the keyboard's brush reaches everywhere and stays in view.

These are **checked at run time**.

- A save is checked as it's read. It needs 240 columns of ground and at most six tracks, all on the
  plate, with none too short or too steep. Otherwise the page opens its first sample, and says so at
  each opening until the next change sets the save aside. Any other save is opened, and the proofs
  cover its plan.

## The picture

These rules change only the picture, on the page and in the print. They're **only tested**, by reading
the print back, and the page is tested to have the print's layers in the same order.

- **Ironwork.** For rails up to 128 m, which is as high as a brush goes, every girder and balloon is
  whole on the plate. A bow is lowered, a tether is shortened to as little as 1 m, and then a balloon
  shrinks, each only as far as is needed. A balloon also shrinks to clear a side of the plate. One
  that's been reduced is printed in front of the mist. A girder has no bow where another line is close
  above it, and that includes a later line at its own height.
- **Tunnels.** Each is cut open to show its tram, and no fir, hatching or ripple shows through it. In a
  river's columns it's a riveted iron tube, and elsewhere it's lined with stone. A mouth has a stone
  portal, which is 3 m wide, or an iron collar if that would reach a river's columns.
- **Heaps.** Wherever dry ground doesn't cover a tunnel's roof, which is 5.4 m above its rails, about
  a meter of earth does. The heap runs into the hill, ends at a portal or a river, and slopes down past
  the end of a track. It's behind every line's works and tram.
- **Knolls.** A tunnel under 4 m long has no portals, lining or heap. Its dry part is a knoll of rock
  with the bore through it. By a river, it has a tube and collars as any other does.
- **Mist.** None hides a portal or a collar. A line's own mist lies where it first comes into the
  open, so that its tram climbs out of it, and is moved clear of the mouth if there's room.

## Limits

The owner has settled these.

- Lines may cross and crowd, and none is refused for it. One's girder, parapet or tunnel may be in
  the other's way, and their trams pass through each other.
- A line above a long open one is all iron, since all the lines are in one plane and there's no place
  for its piers.
- A track may dive into a river, and is a tunnel there.
- A hillside may hide an arch's foot. The odd number of stones counts the whole ring.
- A browser that's killed may lose its last minute of strokes. Saves stay where they are, in its local
  storage.
- A harmless save that no brush could make still opens, such as one with a river 1 m wide.
- A second finger is ignored if it lands once the first has been 20 pixels from where it landed. So a
  pinch that starts that late still draws.
- Overlapping lines may fail to join, with no message.
- Ground that's drawn in a river shows only once the river is gone.
- Space lowers the brush whenever the plate has the focus.
- One unreadable earlier drawing hides the whole list, with no notice.

## What the brief left open

- Your first track replaces a sample's tracks, which would leave no place for its piers.
- Undo and Redo of a new plate list the drawing that they take off it, as opening one does. Where that
  brings back a sample or a blank plate, and there are six drawings by then, the oldest is pushed off.
- Nothing scrolls or zooms while the keyboard's brush is down, either. Space, Escape or Tab ends that.
- The notice of an unreadable save stays until it's dismissed, or the save is set aside.
- Where a track stops and no pier can stand, its last girder hangs from a balloon. At the edge of
  the plate, it's taken to rest on something beyond. A gap that's too low for an arch gets a girder
  too.
- A stroke is smoothed, and an end within 10 m of a hill or of the edge is carried on to it.
- Alter gives way only to rails that must stay, and to its own steepness.
- Altered rails go no higher or lower than the stroke and the old rails did. Where the stroke meets the
  old rails at an angle, the corner is rounded on both sides.
- So a line's last meters level off where their old slope would overshoot. After a stroke that's too
  steep, they go on toward the height of its end, as far as one in two allows.
- If the nearest line can't be joined without losing rails that must stay, no other is joined instead.
- Where the other line runs on a little behind the taken one, the joined line covers that too, at the
  taken line's slope.
- A stroke of Alter that's allowed makes a sample yours, even if it leaves the rails where they were.
- The highlight follows the line as it's changed, so it covers both pieces of a split, and all of a join.
- A signboard stands on a post over the middle of its line. It moves along, or hangs below, to keep off
  other lines, tunnel mouths and balloons where there's room. It's smaller on a wide plate.
- Track's hint mentions Alter once a line is your own. A sample's hint is as it was.
- There are at most six lines, each at least 10 m long.

## The code

In site/src, rules/ plans the works and has no vars or views. Start with `Scene.plan` in scene.stet,
whose claims lead to `is_worn_from` in valley.stet, and the `is_sound` functions in line.stet and
bridge.stet. thrift.stet says what the cheapest bridge is, and reworking.stet what Alter and Cut
must do, which taking.stet, altering.stet and cutting.stet carry out. The spec functions and the models
in spacing.tests and rework_model.tests repeat the program's numbers on purpose, so that one slip can't
change both.
engraving/ turns a plan into SVG paths, and asks rules/tunnel.stet what a tunnel is made of.
rules/frame.stet turns a pointer's moves into a stroke, and rules/earlier.stet lists the earlier drawings.
studio.stet and traffic.stet have the state, easel.stet holds the page still, and the other files have
the views.

The page uses Stet's look, icons, menus, toasts, shortcuts, data table, zoomable frame and undo. It
leaves out tooltips, since each of its own buttons has a label, and the tool's hint has to show on a
touch screen too. It doesn't use extra/gestures for the brush, since that gives pans and pinches,
and a stroke needs one pointer's whole path. On a phone, style.css packs the data table's cards into
fewer lines.
