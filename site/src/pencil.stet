// What's drawn over the picture to guide the hand. None of it is in the print.
import ./nib
import ./preview
import ./rules/grid { Spot, meter, sky_height }
import ./rules/track { Track }
import ./studio

pub view Guides() {
  for i, track in preview.tracks_in_hand key i { <Highlight track={track}/> }
  if studio.gesture is some(gesture) {
    for i, piece in gesture.stroke.pieces() key i {
      <polyline class="pencil" points={piece.map(coordinates).join(" ")}/>
    }
  }
  <circle class="nib" r="130" transform="translate({coordinates(nib.spot)})"/>
}

view Highlight(track: Track) {
  spots = List.filled_by(track.rails.size, at => Spot {
    column: track.from + at,
    height: track.rails[at],
  })

  <polyline class="highlight" points={spots.map(coordinates).join(" ")}/>
}

fn coordinates(spot: Spot) -> Text {
  "{spot.column * meter + meter / 2} {sky_height - spot.height}"
}
