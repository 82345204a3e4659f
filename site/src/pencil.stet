// What's drawn over the picture to guide the hand. None of it is in the print.
import ./engraving/pen { svg_point }
import ./nib
import ./preview
import ./rules/grid { Spot, meter }
import ./rules/track { Track }
import ./studio

pub view Guides() {
  for i, track in preview.tracks_in_hand key i { <Highlight track={track}/> }
  if studio.gesture is some(gesture) {
    for i, piece in gesture.stroke.pieces() key i {
      <polyline class="pencil" points={points(piece)}/>
    }
  }
  <circle class="nib" r="130" transform="translate({middle_of(nib.spot)})"/>
}

view Highlight(track: Track) {
  spots = List.filled_by(track.rails.size, at => Spot {
    column: track.from + at,
    height: track.rails[at],
  })

  <polyline class="highlight" points={points(spots)}/>
}

fn points(spots: [Spot]) -> Text { spots.map(middle_of).join(" ") }

// A spot is drawn in the middle of its column.
fn middle_of(spot: Spot) -> Text { svg_point(spot.column * meter + meter / 2, spot.height) }
