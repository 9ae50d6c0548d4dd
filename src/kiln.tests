import math { tau }
import ./samples { garage_kiln, pot }

const example: Str = embed "../examples/kiln.json"

fn refusal(old_text: Str, new_text: Str) -> Text {
  _ = Kiln.parse(example.replace(old_text, new_text)) catch e { return "{e}" }
  "accepted"
}

test "a mistake in the kiln's file is refused, with the reason" {
  expect refusal(`"gap": 10`, `"gap": -1`) == `"gap": must be 0 to 10000`
  expect refusal(`"gap"`, `"gaps"`) == "line 6: gaps isn't allowed here. Did you mean gap?"
  expect refusal(`"shelves": 4`, `"shelves": 0`) == `"shelves": must be at least 1`
  expect refusal("570", "15") == "a shelf is too thick for the kiln's height"
  expect refusal("35", "134") == "a post can't be wider than a third of a shelf"
}

test "the posts stand evenly around the edge" {
  expect Kiln.parse(example).post_circles().map(post => (post.center.x, post.center.y))
    == [(0, 182), (-157, -91), (157, -91)]
}

test "on a shelf of any size, each post is within 1.5 mm of its third of the edge" {
  example_kiln = Kiln.parse(example)
  for shelf_diameter in 3..=10_000 {
    for post_diameter in [1, shelf_diameter / 3] {
      reach = F64(shelf_diameter - post_diameter) / 2.0
      for third, post in (Kiln { ..example_kiln, shelf_diameter, post_diameter }).post_circles() {
        angle = tau / 4.0 + F64(third) * tau / 3.0
        (x, y) = (reach * angle.cos(), reach * angle.sin())
        expect (F64(post.center.x) - x).hypot(F64(post.center.y) - y) < 1.5
      }
    }
  }
}

test "the top shelf has what the shelves and posts leave" {
  kiln = Kiln.parse(example)
  expect kiln.headroom([], 0) == 555
  expect kiln.headroom([100, 150], 1) == 150
  expect kiln.headroom([100, 150], 2) == 275
}

test "a stack needs its posts, its shelves and room under the lid" {
  kiln = Kiln.parse(example)
  expect kiln.can_stack([]) and kiln.can_stack([100, 100, 250])
  expect not kiln.can_stack([150, 150])
  expect not kiln.can_stack([75])
  expect not kiln.can_stack([50, 100, 100, 125])
  expect not kiln.can_stack([100, 200, 250])
}

test "posts of one height that are listed twice add up" {
  kiln = Kiln.parse(example.replace(`"height": 50,`, `"height": 150,`))
  expect kiln.posts_owned(150) == 7 and kiln.can_stack([150, 150])
}

test "there's space for a pot that fills the kiln exactly, and for nothing more" {
  expect garage_kiln().has_space_for([pot(400, 545)])
  expect not garage_kiln().has_space_for([pot(400, 545), pot(1, 1)])
}
