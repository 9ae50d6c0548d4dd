Fire at cone 6: 29 pots on 4 shelves.

Shelf 1 is the lowest. Each is drawn from above, with the back at the top.
Solid circles are posts, * marks a promised pot, and lengths are in mm.

The posts' centers, from the middle of each shelf but the top one:
0 right, 182 back; 157 left, 91 front; 157 right, 91 front.

Shelf 1: 100 mm posts
                 ⣀⡠⠤⠒⠒⠚⢉⣿⣿⣿⣿⡉⠓⠒⠒⠤⢄⣀
             ⣀⡤⠒⠛⠉⠓⠒⠦⣄ ⠘⣿⣿⣿⣿⠃⢀⣀⡠⠤⠤⠤⣍⣒⠤⣀
          ⢀⢴⡿⠁       ⠈⢳⡀⠈⠉⠉⣡⠖⠉      ⠈⠙⠪⣝⠦⡀
        ⢠⠖⠁⡼           ⢳ ⢠⠞⠁           ⠈⢣⡈⠲⡄
      ⢀⡔⠁  ⡇     5     ⢸⢀⡏               ⢣ ⠈⢢⡀
     ⢠⠏    ⠹⡀         ⢀⡞⢸        6       ⢸   ⠹⡄
    ⢠⠃      ⠙⢦⡀     ⢀⣠⠎ ⢸⡀               ⢸    ⠘⡄
   ⢠⠃ ⣀⡤⠴⠒⠒⠒⠒⠦⢍⡓⠒⠒⠒⠚⠉    ⢧              ⢀⡞     ⠘⡄
   ⡎⣠⠞⠁        ⠈⠳⣄       ⠈⢧⡀           ⣠⠞       ⢱
  ⢸⡞⠁            ⠈⢦        ⠙⠢⣄⡀     ⣀⡤⠞⠁⣀⡤⠤⠤⠤⢤⣀  ⡇
  ⡾               ⠈⡇      ⣀⣠⠤⠤⠬⣍⡉⠉⠉⠉⠁ ⣰⠊⠁     ⠈⠓⣄⢳
  ⡇       6        ⣳    ⣠⠞⠁     ⠈⠳⣄  ⡼⠁         ⠈⣿
  ⣧                ⡇   ⣸⠁         ⠘⡆ ⡇     5     ⢸
  ⢿⣆              ⡼⠁   ⡇     5     ⢸ ⢧           ⡾
  ⢸⠈⠣⡀          ⣠⠞⠁    ⢧           ⡞ ⠈⢧⡀       ⢀⡜⡇
   ⢇ ⠈⠓⠤⣄⣀⣀⣀⣀⡠⠴⠚⠁      ⠈⢦⡀       ⢀⡼⠁   ⠉⠲⠤⢤⣀⡤⠤⠚⠁⡸
   ⠘⡄⣠⣶⣶⣦⡀  ⡠⠖⠊⠉⠉⠉⠒⠦⣀    ⠙⠲⠤⣀⣀⣠⠤⠖⠋        ⢀⣴⣶⣶⣄⢠⠃
    ⠘⣿⣿⣿⣿⡇⢠⠎        ⠈⢧    ⣀⠤⠖⠒⠲⠤⣄⡀        ⢸⣿⣿⣿⣿⠃
     ⠘⣟⠛⠛⠁⡏          ⠈⡇ ⣰⠋⠁      ⠙⢦⡀      ⠈⠛⠛⣻⠃
      ⠈⠣⡀ ⡇     5     ⡇⢰⠃          ⢳       ⢀⠜⠁
        ⠘⠦⣳⡀         ⣰⠃⣏     5     ⢸     ⢀⠴⠃
          ⠈⠳⣤⡀     ⣠⠴⠃ ⢸⡀          ⡼  ⢀⣠⠖⠁
             ⠉⠛⠶⣒⠚⠉⠁    ⠳⣄       ⢀⡼⣁⠤⠒⠉
                 ⠉⠑⠒⠤⠤⢤⣀⣀⣈⣙⣲⣤⡤⠤⠴⠚⠋⠉
No.  Pot          Wide  Tall  From the middle
  5  Mug           105    88  147 right, 11 front
  5  Mug           105    88  82 left, 122 front
  5  Mug           105    88  71 left, 129 back
  5  Mug           105    88  29 right, 29 front
  5  Mug           105    88  31 right, 144 front
  6  Cereal bowl   145    70  127 left, 6 back
  6  Cereal bowl   145    70  62 right, 102 back

Shelf 2: 100 mm posts
                 ⣀⡠⠤⠒⠒⠚⢉⣿⣿⣿⣿⡉⠓⠒⠒⠤⢄⣀
             ⣀⠤⠒⠉      ⠘⣿⣿⣿⣿⠃ ⣠⠴⠒⠚⠉⠛⠒⢤⣀
          ⢀⠴⠋⠁  ⢀⡤⠖⠊⠉⠉⠓⠲⢌⡉⠉⠁⢀⡞⠁       ⠈⢿⡦⡀
        ⢠⠖⠁    ⡴⠋        ⠙⣄ ⡞           ⢧⠈⠲⡄
      ⢀⡔⠁     ⢰⠁          ⠸⡄⡇     5     ⢸  ⠈⢢⡀
     ⢠⠏       ⢸     5     ⢀⡇⢳⡀         ⢀⠏⢀⣀⣀⣀⣹⡄
    ⢠⣣⠖⠋⠉⠉⠉⠙⠲⢤⡘⣆          ⡼  ⠱⣄⡀     ⢀⡴⢋⡔⠋   ⠈⠻⡄
   ⢠⡟⠁        ⠱⡌⠣⣄      ⣠⠞⠁    ⠉⠓⠒⠒⠒⠚⠉ ⢸   7*  ⢸⡄
   ⡞           ⢹ ⠈⠙⠒⠒⠒⠚⠉ ⣀⣀⣀           ⢸⡀      ⡼⢱
  ⢸⣇     5     ⢸   ⣀⠤⠒⠚⠉⠉⠁  ⠉⠉⠑⠒⠦⣄⡀     ⠙⠦⣀⣀⣀⡤⠞⠁ ⡇
  ⡞⠘⣄         ⢀⠏⣠⠴⠋               ⠉⠢⣄     ⢀⡤⠴⠒⠦⢤⡀⢳
  ⡇ ⠈⠲⣄⡀    ⣀⠴⢋⠜⠁                   ⠈⠳⣄  ⣰⠋     ⠙⣾
  ⡇    ⠉⠉⠒⠋⠉⠁⢰⠋                       ⠘⢆ ⡇  7*   ⢸
  ⢧         ⢰⠃                         ⠈⣇⠹⡄     ⣠⡿
  ⢸         ⡏                           ⠸⡄⠈⠓⠦⠤⠴⠚⠁⡇
   ⢇       ⢸                             ⡇      ⡸
   ⠘⡄⣠⣶⣶⣦⡀ ⢸              2*             ⡇⢀⣴⣶⣶⣄⢠⠃
    ⠘⣿⣿⣿⣿⡇ ⠸⡀                            ⡇⢸⣿⣿⣿⣿⠃
     ⠘⣟⠛⠛⠁  ⢇                           ⢸⠁⠈⠛⠛⣻⠃
      ⠈⠣⡀   ⠘⣆                         ⢠⠇  ⢀⠜⠁
        ⠘⠦⡀  ⠘⢦                       ⣠⠃ ⢀⠴⠃
          ⠈⠲⣄⡀⠈⠳⣄                   ⣠⠞⢁⣠⠖⠁
             ⠉⠒⠤⣈⠑⢦⣀             ⣀⡤⣚⠥⠒⠉
                 ⠉⠑⠒⠽⠶⢦⣤⣄⣀⣀⣀⣠⡤⠴⠶⠛⠋⠉
No.  Pot                       Wide  Tall  From the middle
  2  Wedding plate (promised)   250    30  5 right, 74 front
  5  Mug                        105    88  71 right, 129 back
  5  Mug                        105    88  138 left, 48 back
  5  Mug                        105    88  43 left, 113 back
  7  Espresso cup (promised)     70    60  149 right, 70 back
  7  Espresso cup (promised)     70    60  164 right, 9 front

Shelf 3: 125 mm posts
                 ⣀⡠⠤⠒⠒⠚⢉⣿⣿⣿⣿⡉⠓⠒⠒⠤⢄⣀
             ⣀⠤⠒⠉      ⠘⣿⣿⣿⣿⠃ ⣀⡠⠤⠖⠒⠻⠶⢤⣀
          ⢀⣴⡯⠥⠤⠤⠤⢤⣀     ⠈⠉⠉⢁⡴⠚⠁       ⠈⠙⢦⡀
        ⣠⠖⠋⠁      ⠈⠙⠦⡀    ⢠⠞             ⠹⡶⡄
      ⢀⡴⠃            ⠘⢆   ⡏               ⢹⡈⢢⡀
     ⢠⢿⠁              ⠘⡆ ⢰⠁       6        ⡇ ⠹⡄
    ⢠⠃⡇       6        ⢳ ⠘⡆               ⢠⠇  ⠘⡄
   ⢠⠃ ⢧                ⡞  ⢳⡀             ⢀⡞    ⠘⡄
   ⡎  ⠘⣆              ⣰⠃   ⠱⣄           ⣠⠞      ⢱
  ⢸    ⠘⢦⡀          ⢀⡴⠃     ⠈⠑⠦⣄⣀   ⣀⣠⠴⠚⣁⡤⠤⠤⠤⢤⣀  ⡇
  ⡞      ⠙⠢⣄⣀    ⣀⣠⠔⠋⢀⣠⠤⠒⠒⠒⠒⠦⢤⣀  ⠉⠉⠉⠁ ⣰⠊⠁     ⠈⠓⣄⢳
  ⡇     ⢀⣠⠤⠤⠬⣍⡉⠉⠉⠁ ⣠⠞⠉        ⠈⠓⣄    ⡼⠁         ⠈⣿
  ⡇    ⣰⠋     ⠙⢦  ⡴⠁            ⠈⢳⡀  ⡇     5     ⢸
  ⢧   ⢰⠃   9   ⠈⡇⢰⠁               ⢧  ⢧           ⡾
  ⢸   ⠘⡆       ⢀⡇⢸        6       ⢸  ⠈⢧⡀       ⢀⡜⡇
   ⢇   ⠙⢆⡀    ⣠⠞ ⢸                ⡼    ⠉⠲⠤⢤⣀⡤⠤⠚⠁⡸
   ⠘⡄⣠⣶⣶⣦⡉⠓⠒⠚⠉⠁  ⠈⢧              ⣰⠃       ⢀⣴⣶⣶⣄⢠⠃
    ⠘⣿⣿⣿⣿⡇    ⣀⣀⣀⣀⡈⠳⣄          ⢀⡴⢁⣀⣀⣀⣀    ⢸⣿⣿⣿⣿⠃
     ⠘⣟⠛⠛⠁  ⣰⠊⠁   ⠉⠳⣌⠓⠦⣄⣀⣀⣀⣀⣠⠤⠖⢡⠞⠉   ⠈⠙⢦  ⠈⠛⠛⣻⠃
      ⠈⠣⡀  ⢸⠁       ⠸⡄ ⢀⣀⡤⢤⣀⡀ ⢀⡏       ⠈⡇  ⢀⠜⠁
        ⠘⠦⡀⢸    9   ⢠⠇⡴⠋    ⠙⢦⠘⡆   9    ⡇⢀⠴⠃
          ⠈⠺⣧⡀     ⣠⠞⢰⠁  7*  ⠈⡆⠹⣄     ⢀⣼⠗⠁
             ⠉⠓⠶⣴⠒⠊⠁ ⠘⣆      ⣰⠃ ⠈⠙⠒⣦⠶⠚⠉
                 ⠉⠑⠒⠤⠤⢬⣳⣤⣀⣀⣤⣞⡥⠤⠤⠒⠊⠉
No.  Pot                      Wide  Tall  From the middle
  5  Mug                       105    88  147 right, 11 front
  6  Cereal bowl               145    70  72 right, 105 back
  6  Cereal bowl               145    70  93 left, 87 back
  6  Cereal bowl               145    70  1 right, 45 front
  7  Espresso cup (promised)    70    60  0 right, 165 front
  9  Tumbler                    80   112  121 left, 33 front
  9  Tumbler                    80   112  81 left, 137 front
  9  Tumbler                    80   112  82 right, 137 front

Shelf 4: 185 mm to the lid
                 ⣀⡠⠤⠒⠒⠚⠉⠉⠉⠉⠉⠉⢓⣒⣒⣤⣄⣀
             ⣀⠤⠒⠉         ⢀⠴⠊⠉    ⠈⠙⠲⣤⣀
          ⢀⠴⠋⠁           ⡴⠃          ⠈⢻⡙⠦⡀
        ⢠⠖⠁  ⢀⣀⡀        ⢸⠁             ⢳ ⠈⠲⡄
      ⢀⡔⣡⠴⠒⠋⠉⠉ ⠉⠉⠙⠒⠦⣄   ⡎       4      ⢸   ⠈⢢⡀
     ⢠⡿⠋             ⠑⢦⡀⢹              ⣸     ⠹⡄
    ⢠⠋                 ⠱⡌⢧⡀           ⣰⢃⡴⠚⠉⠉⠉⠓⢾⡄
   ⢠⠃                   ⠸⡄⠑⢤⡀       ⣠⠞⢁⡎       ⠹⡄
   ⡞                     ⢳  ⠉⠑⠒⠒⠒⠒⠚⠉  ⢸    9    ⣷
  ⢸⡇         1*          ⢸  ⣀⠴⠒⠉⠉⠉⠑⠲⢄⡀⠈⢧       ⣰⠃⡇
  ⡞⣇                     ⣸ ⡴⠁        ⠹⡄ ⠙⠦⣄⣀⣠⠴⠚⠁ ⢳
  ⡇⠸⡀                   ⢠⠇⢸⠁          ⢸  ⢀⡤⠖⠒⠒⠤⣄ ⢸
  ⡇ ⠱⡀                 ⢠⠎ ⢸     5     ⢸⠃⡴⠁     ⠈⢳⣸
  ⢧  ⠘⢦⡀             ⢀⡴⠃  ⠘⣆         ⢀⡞⢰⠃   9    ⡿
  ⢸    ⠉⠲⢤⣀⡀     ⢀⣀⡤⠖⣁⣀⣀⣀⣀⣀⠈⠢⣄     ⢀⡤⠞ ⠈⣆       ⢀⡇
   ⢇   ⢀⣠⠤⠤⢍⡉⠙⠒⠋⠉⢉⡠⠖⠉⠁    ⠈⠉⠲⢌⠉⠓⠒⠒⠋⠉    ⠘⠦⣀   ⣀⡴⡻
   ⠘⡄ ⡴⠋    ⠈⢣⡀ ⣠⠎            ⠱⣄    ⣀⣠⠤⢤⣀ ⠈⠉⠉⠉⠁⢠⠃
    ⠘⣴⠃  7*   ⡇⢰⠃              ⠘⡄ ⣠⠚⠁   ⠈⠙⢦   ⢠⠃
     ⠘⣇      ⣰⠃⡞                ⢣⢰⠃       ⠈⡇ ⣰⠃
      ⠈⠳⡦⣄⣠⠤⠞⠁ ⣇       6        ⡼⠸⡄   9   ⢀⣇⠜⠁
        ⠘⠦⡀    ⠸⡄              ⢠⠇ ⠳⣄     ⣠⠾⠃
          ⠈⠲⣄⡀  ⠹⣄            ⣠⠏   ⠈⠙⠒⢒⣲⠟⠁
             ⠉⠒⠤⣀⠈⠳⢄⡀      ⢀⡠⠞⠁    ⣀⠤⠒⠉
                 ⠉⠑⠒⠬⠭⢶⣒⣒⣒⣉⣁⣀⡤⠤⠤⠒⠊⠉
No.  Pot                      Wide  Tall  From the middle
  1  Ada's teapot (promised)   190   135  97 left, 40 back
  4  Storage jar               130   170  52 right, 124 back
  5  Mug                       105    88  57 right, 4 front
  6  Cereal bowl               145    70  17 left, 119 front
  7  Espresso cup (promised)    70    60  134 left, 96 front
  9  Tumbler                    80   112  106 right, 119 front
  9  Tumbler                    80   112  157 right, 30 front
  9  Tumbler                    80   112  148 right, 60 back

                       New plan  Old plan
Pots fired                   29        29
Pots waiting                  9         9
Promised pots waiting         0         1
Space filled                37%       30%
Shelves                       4         4
Posts                         9         9

Left for next time
No.  Pot                       Why                 New plan  Old plan
  2  Wedding plate (promised)  no room                    0         1
  3  Bud vase                  no room                    2         0
  6  Cereal bowl               no room                    0         5
  8  Spoon rest                no room                    4         0
 10  Platter                   wider than a shelf         1         1
 11  Planter                   fires at cone 04           2         2
