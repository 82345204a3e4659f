// What's drawn over the picture to guide the hand. None of it is in the print.
import ./engraving/pen { Point, coordinates, meters }
import ./nib
import ./preview
import ./rules/grid { Spot }
import ./rules/track { Track }
import ./studio

pub view Guides() {
  for i, track in preview.tracks_in_hand key i { <Highlight track={track}/> }
  if studio.gesture is some(gesture) {
    for i, piece in gesture.stroke.pieces() key i {
      <polyline class="pencil" points={points(piece)}/>
    }
  }
  <circle class="nib" r="130" transform="translate({coordinates(middle_of(nib.spot))})"/>
}

view Highlight(track: Track) {
  spots = List.filled_by(track.rails.size, at => Spot {
    column: track.from + at,
    height: track.rails[at],
  })

  <polyline class="highlight" points={points(spots)}/>
}

fn points(spots: [Spot]) -> Text { spots.map(spot => coordinates(middle_of(spot))).join(" ") }

// A spot is drawn in the middle of its column.
fn middle_of(spot: Spot) -> Point { (F64(spot.column) + 0.5, meters(spot.height)) }
