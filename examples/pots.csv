name,diameter,height,temperature,promised,count
Ada's teapot,190,135,cone 6,yes,
Wedding plate,250,30,cone 6,yes,
Bud vase,70,215,cone 6,,2
Storage jar,130,170,cone 6,,
Mug,105,88,cone 6,,10
Cereal bowl,145,70,cone 6,,6
Espresso cup,70,60,cone 6,yes,4
Spoon rest,95,25,cone 6,,4
Tumbler,80,112,cone 6,,6
Platter,430,40,cone 6,,
Planter,180,160,cone 04,,2
