// The tests of each part of this module are beside that part, and share these helpers.
import ./samples { spot }
import ./view { Flame }

// Where the attendant is at moment 10, which the samples are hung for.
const flame_at_10: Spot = spot("M2")

fn view_from(mosaic: Wall, eye: Spot, flame: Spot) -> View {
  View(mosaic, eye, [Flame { bearer: :attendant, spot: flame }])
}

test "there's room to save every guest's find of every picture" {
  expect Finds().finds.max_rows >= guests.max_guests * wall.max_pictures
}
