// Looks for weeds and rice in a report's pictures of a terrace.
import test_tabs { BrowserTab, TestColor, role }
import ../art/camera { bend }
import ../art/plants { plant_places }
import ../art/snapshots { view_of }
import ../rules/crop { Crop }
import ../rules/hillside { Plot }
import ../rules/vector { Vector }

// The colors at these places in the picture of a terrace, either "before" or "after".
pub fn colors_in(tab: BrowserTab, terrace: Plot, time: Str, places: [Vector]) -> List<TestColor> {
  (picture, view) = (role(:img, "{terrace.name} {time}"), view_of(terrace))
  zoom = tab.bounding_box(picture).width / view.width()
  places.map(place => {
    point = (bend(place) - view.at(0.0, 0.0)) * zoom
    tab.color_at(picture, point.x, point.y)
  })
}

// The colors all over the first patch in a terrace's lower row.
pub fn colors_of_a_patch(tab: BrowserTab, terrace: Plot, time: Str) -> List<TestColor> {
  corner = terrace.water().at(0.0, 0.76) + Vector { x: 4.0, y: -26.0 }
  places =
    List.filled_by(400, step => corner + Vector { x: F64(step % 20), y: F64(step / 20) } * 2.0)
  colors_in(tab, terrace, time, places)
}

pub fn flowers_of(crop: Crop) -> List<Vector> {
  crop.weeds.map(weed => weed.at - Vector { y: 1.0 })
}

pub fn roots_of(crop: Crop) -> List<Vector> {
  crop.rice.flat_map(plant_places).map(place => place + Vector { x: -7.0, y: 3.0 })
}

pub fn is_purple(color: TestColor) -> Bool { color.b > color.g + 15 and color.r > color.g }

// This is the mud and straw of a flattened plant, and not a snail's orange or cream.
pub fn is_straw(color: TestColor) -> Bool { 20 <= color.r - color.g <= 30 and 60 <= color.b <= 110 }

// The water is about as blue as it's green.
pub fn is_leaf(color: TestColor) -> Bool { color.g > color.b + 30 }

pub fn is_gold(color: TestColor) -> Bool { color.r > 240 and color.g > 190 and color.b < 90 }
