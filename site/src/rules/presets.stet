// Scenes to start from. They're drawn with the same brushes that a visitor has.
import ./grid { meter }
import ./scene { Brush, Scene }
import ./stroke { Stroke }
import ./valley { Valley }

pub table Preset | title: Str {
  gorge          | "The great gorge"
  estuary        | "The estuary"
  rivals         | "Rival companies"
  peaks          | "Through the peaks"
  blank          | "A blank plate"
}

pub fn Preset.scene(self) -> Scene {
  var scene = Scene(Valley.flat(14 * meter))
  match self {
    :gorge => {
      draw(edit scene, :ground, [
        (0, 70), (14, 72), (26, 66), (38, 52), (50, 46), (66, 26), (84, 17), (108, 13), (128, 14),
        (146, 21), (160, 38), (174, 47), (188, 72), (198, 86), (208, 103), (217, 110), (226, 104),
        (239, 108),
      ])
      draw(edit scene, :river, [(106, 13), (119, 13)])
      draw(edit scene, :track, [(0, 73), (239, 92)])
    }
    :estuary => {
      draw(edit scene, :ground, [
        (0, 48), (16, 47), (34, 30), (60, 22), (90, 19), (150, 19), (180, 25), (204, 38), (222, 55),
        (239, 57),
      ])
      draw(edit scene, :river, [(92, 19), (146, 19)])
      draw(edit scene, :track, [(0, 51), (90, 56), (150, 56), (239, 59)])
    }
    :rivals => {
      draw(edit scene, :ground, [
        (0, 88), (18, 86), (40, 62), (62, 52), (82, 48), (96, 22), (114, 12), (128, 12), (142, 26),
        (154, 52), (180, 58), (204, 76), (224, 104), (239, 112),
      ])
      draw(edit scene, :river, [(116, 12), (124, 12)])
      draw(edit scene, :track, [(0, 30), (239, 44)])
      draw(edit scene, :track, [(0, 90), (239, 97)])
    }
    :peaks => {
      draw(edit scene, :ground, [
        (0, 34), (20, 22), (44, 16), (62, 34), (74, 72), (84, 92), (92, 80), (104, 42), (120, 18),
        (140, 15), (156, 40), (168, 88), (178, 114), (188, 98), (200, 60), (220, 36), (239, 30),
      ])
      draw(edit scene, :river, [(126, 15), (135, 15)])
      draw(edit scene, :track, [(0, 48), (239, 102)])
    }
    :blank => {}
  }

  scene.is_sample = true
  scene
}

fn draw(edit scene: Scene, brush: Brush, points: [(Int, Int)]) {
  scene.paint(brush, Stroke.through(points)) catch _ { panic("a preset's strokes are all allowed") }
}
