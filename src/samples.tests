// Kilns and pots for the other tests.
import random
import time { Date }
import ./batch { Batch }
import ./geometry { Length, Offset, Point }
import ./kiln { Kiln, PostStock }
import ./load { Spot }
import ./pot_list { PotList }
import ./pots { Pot, Promise }

pub const kiln_file: Str = embed "../examples/kiln.json"
pub const pots_file: Str = embed "../examples/pots.csv"

pub const columns = "name,diameter,height,temperature,promised,count"
pub const header: Text = "{columns}\n"

pub fn garage_kiln() -> Kiln {
  Kiln.parse(kiln_file) catch _ { panic("the example is valid") }
}

pub fn pots_in(list: Str) -> List<Pot> { PotList.parse(list).pots }

pub fn garage_pots() -> List<Pot> {
  pots_in(pots_file) catch _ { panic("the example is valid") }
}

pub fn date(text: Str) -> Date { Date.parse(text) else panic("that's a date") }

pub fn due(text: Str) -> Promise { :due(date(text)) }

pub fn pot(diameter: Length, height: Length, promise: Promise = :no) -> Pot {
  Pot { number: 1, name: "pot", diameter, height, temperature: "cone 6", promise }
}

pub fn at(shelf: Size, x: Offset, y: Offset) -> Spot { Spot { shelf, center: Point { x, y } } }

pub fn at_cone_6(kiln: Kiln, pots: [Pot]) -> Batch { Batch(kiln, pots, "cone 6") }

// A small kiln that may be short of shelves or posts, or have no gap at all.
pub fn random_kiln(edit rng: random.Rng) -> Kiln {
  Kiln {
    height: rng.between(60, 500),
    shelf_diameter: rng.between(150, 350),
    shelf_thickness: rng.between(1, 20),
    shelves: rng.between(1, 5),
    gap: 5 * rng.below(4),
    post_diameter: rng.between(10, 50),
    posts: List.filled_by(rng.below(6), _ => {
      PostStock { height: 40 * rng.between(1, 5), count: u32(rng.below(8)) }
    }),
  }
}

pub fn yes_or_no(edit rng: random.Rng) -> Promise {
  if rng.chance(0.3) { :yes } else { :no }
}

// Gives some of the pots one of a few dates, in no order.
pub fn with_dates(pots: [Pot], edit rng: random.Rng) -> List<Pot> {
  share = rng.float()
  pots.map(pot => {
    if rng.chance(share) {
      Pot { ..pot, promise: due("2027-02-0{rng.between(1, 4)}") }
    } else {
      pot
    }
  })
}

// Unsorted, at two temperatures, and with a few that no kiln above can hold.
pub fn random_pots(edit rng: random.Rng) -> List<Pot> {
  List.filled_by(rng.below(20), i => {
    largest = if rng.chance(0.1) { 520 } else { 150 }
    Pot {
      number: i + 1,
      name: "pot {i + 1}",
      diameter: rng.between(30, largest),
      height: rng.between(10, largest),
      temperature: if rng.chance(0.85) { "cone 6" } else { "cone 06" },
      promise: yes_or_no(edit rng),
    }
  })
}

// A kiln with shelves and posts to spare, and many low pots that could use them.
pub fn crowd_with_furniture(edit rng: random.Rng) -> (Kiln, List<Pot>) {
  (height, shelves, posts) = (rng.between(300, 900), rng.between(2, 8), garage_kiln().posts)
  kiln = Kiln { ..random_kiln(edit rng), height, shelves, posts }
  small = List.filled(rng.below(40), pot(rng.between(40, 100), rng.between(5, 60)))
  (kiln, with_dates(random_pots(edit rng) + small, edit rng))
}
