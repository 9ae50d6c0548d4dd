"""The Python side of old_module.stet, which translates to and from the old module's own shapes."""

from collections import Counter

import kiln_loader
from stet import Plan, Point, Spot


def old_kiln(kiln, posts):
    post_counts = Counter()
    for stock in kiln.posts:
        post_counts[stock.height] += stock.count
    return kiln_loader.Kiln(
        height=kiln.height,
        shelf_diameter=kiln.shelf_diameter,
        shelf_thickness=kiln.shelf_thickness,
        shelves=kiln.shelves,
        gap=kiln.gap,
        post_circles=[(post.center.x, post.center.y, post.diameter) for post in posts],
        post_counts=post_counts,
    )


def tallest_first(kiln, posts, pots, temperature):
    post_heights, places = kiln_loader.load_tallest_first(old_kiln(kiln, posts), pots, temperature)
    spots = [None] * len(pots)
    for i, (shelf, x, y) in places.items():
        spots[i] = Spot(shelf, Point(x, y))
    return Plan(post_heights, spots)


def check_clearances(kiln, posts, pots, plan):
    places = {
        i: (spot.shelf, spot.center.x, spot.center.y)
        for i, spot in enumerate(plan.spots)
        if spot is not None
    }
    return kiln_loader.check_clearances(old_kiln(kiln, posts), pots, plan.post_heights, places)
