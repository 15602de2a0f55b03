name,target,dark_hours,lamp_output,lamp_kw
Lettuce,13,6,0.72,12
Chrysanthemum,9,13,0.54,9
