// A small rental house for the scenes to use. It's laid out so that the likely mistakes in a match
// would each give a different answer.
import server/scenarios { TestClient }
import ./lenses { add_lens }
import ./people { technician }
import ./workshop { rating }

// These are the ids of the lenses that scenes do something to.
pub data House { tess: TestClient, favorite: Text, even_25: Text, new_135: Text }

// The favorite is a 50 mm whose warmth is 6, whose contrast is 4 and whose softness is 5.
pub fn open_house() -> House {
  (tess, tom) = (technician("tess"), technician("tom"))
  house = House {
    tess: copy tess,
    favorite: add_lens(tess, 50, "FAV"),
    even_25: add_lens(tess, 25, "EVEN"),
    new_135: add_lens(tess, 135, "NEW"),
  }

  _ = tess.send(rating(house.favorite, 6, 4, 5))
  _ = tess.send(rating(house.even_25, 8, 6, 3))
  _ = tess.send(rating(add_lens(tess, 25, "SPIKY"), 6, 4, 8))
  _ = tess.send(rating(add_lens(tess, 35, "TWIN"), 6, 4, 5))
  _ = add_lens(tess, 85, "UNRATED")
  cold = add_lens(tess, 85, "COLD")
  _ = (tess.send(rating(cold, 2, 5, 5)), tom.send(rating(cold, 3, 5, 4)))
  house
}
