import ../rules/figures { entries }
import ./picture { Picture, drawn }

test "a girder at 128 m and its balloon are both on the plate" {
  plan = drawn([(:river, [(60, 14), (150, 14)]), (:track, [(20, 128), (100, 128)])])
  expect entries(plan).map(entry => entry.notes)
    == ["Up to 115 m high, with 3 piers, 12 arches, 1 iron girder and 1 balloon"]

  picture = Picture(plan)
  [chord] = picture.marks_of(:chord) else panic("there's one girder")
  gores = picture.marks_of(:crimson)
  expect chord.top + 0.3 <= 135.0
  expect gores.size == 4 and gores.all(gore => 128.5 < gore.bottom and gore.top < 135.0)
  expect chord.right == 101.0 and (gores[0].left + gores[3].right).is_near(202.0, 0.02)
}
