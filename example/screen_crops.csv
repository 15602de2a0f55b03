name,target,dark_hours,lamp_output,lamp_kw,screen_from,screen_until
Mum,9,13,0.54,25,17,8
