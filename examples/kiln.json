{
  "height": 570,
  "shelf_diameter": 400,
  "shelf_thickness": 15,
  "shelves": 4,
  "gap": 10,
  "post_diameter": 35,
  "posts": [
    { "height": 50, "count": 3 },
    { "height": 100, "count": 6 },
    { "height": 125, "count": 3 },
    { "height": 150, "count": 4 },
    { "height": 200, "count": 3 },
    { "height": 250, "count": 3 }
  ]
}
