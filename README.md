# Viaducts Above the Clouds

Draw a valley and a line across the sky, and the brush builds the stone arches that carry a tram
along it. The page is HTML and SVG, written in Stet. Stet's pages are experimental, and this one has
been tried only in Chromium.

    stet run --watch    # serves the page, and needs Node 22.15 or later
    stet test           # many of the page's tests need Chromium
    stet prove
    stet release        # writes the site to site/dist

## Using it

Drag across the plate with **Ground**, **River** or **Track**, and the works are built as you go.
**Rub out** takes away a track or a river. **Look** pans and zooms, and **Ride along** follows the
newest line's tram. **New plate** has four samples and a blank, and **Save a print** downloads the
picture as an SVG file. Each change can be undone, and the drawing is kept in the browser. The keys
are listed at the foot of the page.

## The rules

The valley is 240 m wide and is planned a meter at a time. These are **proved** of the plan for every
scene, provided that planning doesn't panic, which is only tested.

- Every meter of track is in exactly one stretch. It's a tunnel if the rails are under the ground or
  the water, an embankment if they're at most 4 m above dry ground with no other track in the way,
  and otherwise a span.
- No pier stands in water or within 3 m of it. For the same 3 m on each side, it's clear of every
  lower track and of the 6 m that a tram needs above that. It may stand over a deeper tunnel.
- Every meter of a span is in exactly one bay, and a pier stands wherever two bays meet. A span that
  stops in mid-air has a pier or a balloon at that end.
- A bay that's wider than 25 m is an iron girder.
- No arch, in any tier, springs from under the water or from within a lower tram's headroom.
- Every arch has an odd number of stones, and the engraver cuts just that many for its ring.

It's also proved that the brush lays no track steeper than one in two, that a refused stroke changes
nothing, and that the function that stacks arches adds a tier by 47 m of clear height, and another
for each 20 m after that. Measuring that height is only tested.

These are **only tested**.

- The piers are the cheapest set, where a pier costs more with its height and an arch with the
  square of its width. A search of every set agrees on a few small spans.
- Stone is preferred to iron. The proofs alone would let every bay be a girder.
- A river is level and no higher than its banks, and a track's height is looked up in the right
  column. The proofs use those heights as they're given.
- The picture, the caption, the report and the print show what was planned. The page tests read
  stones, piers, girders and tunnels back from the SVG.
- The brushes, the tram, zooming, the keys, Undo and saving.

## What the brief left open

- All the lines are in one plane, so a long open line leaves no place for the piers of one above it,
  which becomes one long girder. For that reason, your first track replaces a sample's tracks.
- Where a track stops and no pier can stand, its last girder hangs from a balloon. At the edge of
  the plate, it's taken to rest on something beyond. A gap that's too low for an arch gets a girder
  too.
- A stroke is smoothed, and an end within 10 m of a hill or of the edge is carried on to it.
- There are at most six lines, each at least 10 m long. Lines may cross, and their trams pass
  through each other.

## The code

In site/src, rules/ plans the works and has no vars or views. Start with `Scene.plan` in scene.stet,
whose claim leads to the `is_sound` functions in line.stet and bridge.stet. engraving/ turns a plan
into SVG paths. studio.stet and traffic.stet have the state, and the other files have the views.

The page uses Stet's look, icons, menus, toasts, shortcuts, data table, zoomable frame and undo. It
leaves out tooltips, since each of its own buttons has a label, and the tool's hint has to show on a
touch screen too. It doesn't use extra/gestures for the brush, since that gives pans and pinches,
and a stroke needs one pointer's whole path.
