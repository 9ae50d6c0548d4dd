"""Checks clearances in a round kiln, and loads it with the tallest pots first.

Lengths are whole millimetres. A circle is (x, y, diameter), from the middle of the shelf. A plan is
a list of post heights from the bottom up, and a dict from a pot's index to its (shelf, x, y).
"""

from dataclasses import dataclass
from itertools import combinations

GRID_LINES = 80  # About this many places are tried across a shelf.


@dataclass
class Kiln:
    height: int
    shelf_diameter: int
    shelf_thickness: int
    shelves: int
    gap: int
    post_circles: list
    post_counts: dict  # by height


def too_close(a, b, gap):
    return 4 * ((a[0] - b[0]) ** 2 + (a[1] - b[1]) ** 2) < (a[2] + b[2] + 2 * gap) ** 2


def overhangs(circle, shelf_diameter):
    x, y, diameter = circle
    return diameter > shelf_diameter or 4 * (x * x + y * y) > (shelf_diameter - diameter) ** 2


def room_on_top(kiln, post_heights):
    return kiln.height - sum(post_heights) - kiln.shelf_thickness * (len(post_heights) + 1)


def check_clearances(kiln, pots, post_heights, places):
    """Returns a sentence for each clearance that's too small. Pots have a name, diameter and height."""
    problems = []
    for shelf, headroom in enumerate([*post_heights, room_on_top(kiln, post_heights)]):
        is_top = shelf == len(post_heights)
        here = [(pots[i], (x, y, pots[i].diameter)) for i, (s, x, y) in places.items() if s == shelf]
        for pot, circle in here:
            if overhangs(circle, kiln.shelf_diameter):
                problems.append(f"{pot.name} hangs over the edge")
            if pot.height + kiln.gap > headroom:
                problems.append(f"{pot.name} is too close to the {'lid' if is_top else 'shelf above'}")
            if not is_top and any(too_close(circle, post, kiln.gap) for post in kiln.post_circles):
                problems.append(f"{pot.name} is too close to a post")
        for (pot, circle), (other, other_circle) in combinations(here, 2):
            if too_close(circle, other_circle, kiln.gap):
                problems.append(f"{pot.name} is too close to {other.name}")
    return problems


def grid(kiln, diameter):
    """Yields the circles to try for a pot, in rows from the back of the shelf to the front."""
    step = max(1, kiln.shelf_diameter // GRID_LINES)
    lines = range(-(kiln.shelf_diameter // 2 // step) * step, kiln.shelf_diameter // 2 + 1, step)
    for y in reversed(lines):
        for x in lines:
            if not overhangs((x, y, diameter), kiln.shelf_diameter):
                yield x, y, diameter


def fill_shelf(kiln, pots, queue, obstacles):
    """Puts each pot of the queue in the first free place, and returns the circles by pot."""
    taken, placed = list(obstacles), {}
    untried = {}  # A place that's blocked stays blocked, so each diameter's scan is resumed.
    for i in queue:
        for circle in untried.setdefault(pots[i].diameter, grid(kiln, pots[i].diameter)):
            if not any(too_close(circle, other, kiln.gap) for other in reversed(taken)):
                taken.append(circle)
                placed[i] = circle
                break
    return placed


def shortest_posts(kiln, post_heights, at_least):
    """Returns the shortest height that's tall enough and has a set of posts left, or None."""
    per_shelf = len(kiln.post_circles)
    spare = [
        height
        for height, count in kiln.post_counts.items()
        if height >= at_least and count >= per_shelf * (post_heights.count(height) + 1)
    ]
    return min(spare, default=None)


def load_tallest_first(kiln, pots, temperature):
    """Returns a plan. The tallest pot that's left sets each shelf's height, from the bottom up."""
    queue = [
        i
        for i, pot in enumerate(pots)
        if pot.temperature == temperature and pot.diameter <= kiln.shelf_diameter
    ]
    queue.sort(key=lambda i: -pots[i].height)
    post_heights, places = [], {}
    while True:
        shelf, room = len(post_heights), room_on_top(kiln, post_heights)
        queue = [i for i in queue if i not in places and pots[i].height + kiln.gap <= room]
        if not queue:
            return post_heights, places

        # Posts go in only if they leave a pot that can stand on the next shelf.
        posts = shortest_posts(kiln, post_heights, pots[queue[0]].height + kiln.gap)
        if posts is not None and shelf + 1 < kiln.shelves:
            placed = fill_shelf(kiln, pots, queue, kiln.post_circles)
            room_above = room - posts - kiln.shelf_thickness
            if placed and any(i not in placed and pots[i].height + kiln.gap <= room_above for i in queue):
                places.update({i: (shelf, x, y) for i, (x, y, _) in placed.items()})
                post_heights.append(posts)
                continue

        places.update({i: (shelf, x, y) for i, (x, y, _) in fill_shelf(kiln, pots, queue, []).items()})
        return post_heights, places
