// Two small rental houses for a scene to start from.
import calls { ExportCall }
import server/scenarios { TestClient }
import ../sets
import ../state { SetName }
import ./accounts { joined, technician }
import ./bookings { hold_call, move_to, seen_picks }
import ./calendar { june }
import ./stock { add_lens, rate_call }

// It's laid out so that the likely mistakes in a match would each give a different answer. These
// are the ids of the lenses that scenes do something to.
pub data House { tess: TestClient, favorite: Text, even_25: Text, new_135: Text }

// The favorite is a 50 mm whose warmth is 6, whose contrast is 4 and whose softness is 5.
pub fn open_house() -> House {
  (tess, tom) = (technician("tess"), technician("tom"))
  house = House {
    tess: copy tess,
    favorite: add_lens(tess, 50, "FAV"),
    even_25: add_lens(tess, 25, "EVEN"),
    new_135: add_lens(tess, 135, "NEW"),
  }

  _ = tess.send(rate_call(house.favorite, 6, 4, 5))
  _ = tess.send(rate_call(house.even_25, 8, 6, 3))
  _ = tess.send(rate_call(add_lens(tess, 25, "SPIKY"), 6, 4, 8))
  _ = tess.send(rate_call(add_lens(tess, 35, "TWIN"), 6, 4, 5))
  _ = add_lens(tess, 85, "UNRATED")
  cold = add_lens(tess, 85, "COLD")
  _ = (tess.send(rate_call(cold, 2, 5, 5)), tom.send(rate_call(cold, 3, 5, 4)))
  house
}

// The call that saves a 25 and a 135 to go with the favorite, as they are when the house opens.
pub fn save_call(house: House, name: SetName = "Night Ferry") -> ExportCall<Text> {
  Server.sets.save(
    house.favorite,
    :super_35,
    seen_picks([25, 135], [copy house.even_25, none]),
    name,
    "",
  )
}

// A smaller house, whose lenses are named by their serial numbers. Olga has saved a set in it.
pub data Shelf {
  tess: TestClient,
  olga: TestClient,
  a: Text,
  b: Text,
  c: Text,
  d: Text,
  set_id: Text,
}

// A and B are 50 mm, and C and D are 35 mm. The set is around A, with a 35 mm, so it has C and A.
pub fn open_shelf() -> Shelf {
  (tess, olga) = (technician("tess"), joined("olga"))
  (a, b) = (add_lens(tess, 50, "A"), add_lens(tess, 50, "B"))
  (c, d) = (add_lens(tess, 35, "C"), add_lens(tess, 35, "D"))
  _ = (tess.send(rate_call(a, 5, 5, 5)), tess.send(rate_call(b, 5, 6, 5)))
  _ = (tess.send(rate_call(c, 5, 5, 5)), tess.send(rate_call(d, 7, 7, 7)))
  set_id = olga.send(Server.sets.save(a, :super_35, seen_picks([35], [copy c]), "Night Ferry", ""))
  Shelf { tess, olga, a, b, c, d, set_id }
}

// The same, once Olga has held her set for 10 to 20 June.
pub fn open_held_shelf() -> Shelf {
  shelf = open_shelf()
  move_to(shelf.olga, shelf.set_id, june(10, 20))
  shelf.olga.send(hold_call(shelf.set_id, june(10, 20), shelf.c, shelf.a))
  shelf
}
